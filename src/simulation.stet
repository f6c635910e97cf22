// Runs a schedule of pumps through the project's calendar.
part simulation_spec

import time { Date }
import ./balance { Balance, Flows, storage_change }
import ./flow { Step }
import ./licence { Throttle }
import ./project { Project }
import ./schedule { Run, Schedule }
import ./stage { Stage, Watch }

// No levels were found for the step that begins on this date.
pub data Stalled { date: Date }

pub fn step_at(project: Project, runs: [Run], setting: Throttle, tick: Int, levels: [F64]) -> Step {
  going = runs.filter(run => run.covers(tick))
  bores = going.map(run => project.sites[run.site].bore.turned_down(setting))
  prove identical(
    bores,
    runs
      .filter(run => run.start <= tick and tick < run.stop)
      .map(run => project.sites[run.site].bore.turned_down(setting)),
  )
  flow.step(project.aquifer, bores, levels, project.step_days(tick)) catch _ {
    fail Stalled { date: project.dates[tick] }
  }
}

// Steps from the start to the tick `until`, and returns a watch for each stage. `visit` is given
// each step, with the tick at which it began. Its rates are those of the runs that cover that tick.
fn simulate(
  project: Project,
  runs: [Run],
  settings: [Throttle],
  until: Int,
  visit: fn(Int, Step),
) -> List<Watch> {
  claim if succeeds {
    result.size == project.stages.size and every i, stage in project.stages {
      result[i].is_dry == stays_dry(project, runs, settings, stage, until + 1)
    }
  }

  var levels = copy project.initial_levels, watches = project.stages.map(stage => Watch(stage))
  for tick in 0..=until {
    invariant identical(levels, levels_on(project, runs, settings, tick))

    for i, edit watch in watches {
      invariant watches.size == project.stages.size
      invariant every j, stage in project.stages {
        watches[j].is_dry
          == stays_dry(project, runs, settings, stage, if j < i { tick + 1 } else { tick })
      }

      watch.observe(project.stages[i], tick, levels)
    }

    if tick == until { break }
    step = step_at(project, runs, project.setting_at(settings, tick), tick, levels)
    visit(tick, step)
    levels = take step.levels
  }

  watches
}

// How the stages fare up to the tick `until`, with no pump turned down.
pub fn watch_stages(project: Project, runs: [Run], until: Int) -> List<Watch> {
  simulate(project, runs, [], until, (_, _) => {})
}

// A schedule's results, through to the project's last date.
pub data Outcome {
  watches: List<Watch>,          // for each stage
  rates: List<List<F64>>,        // for each run, in the step that begins at each tick
  well_levels: List<List<F64>>,  // for each well, at each tick
  balance: Balance,
}

// A step has rates only for the runs that cover its tick. This gives one for every run.
pub fn rates_of_runs(runs: [Run], tick: Int, step: Step) -> List<F64> {
  List.filled_by(runs.size, i => {
    if not runs[i].covers(tick) { return 0.0 }
    step.rates[runs[..i].count(run => run.covers(tick))]
  })
}

// Adds each value to the end of its own series.
fn record(edit series: List<List<F64>>, values: [F64]) {
  claim series.size == old series.size
    and every i in 0..series.size { identical(series[i], (old series)[i] + [values[i]]) }

  for i, edit one in series { one.push(values[i]) }
}

pub fn outcome(project: Project, schedule: Schedule, settings: [Throttle] = []) -> Outcome {
  claim if succeeds { result.follows(project, schedule.runs, settings) }

  var rates = schedule.runs.map(_ => List<F64>())
  var well_levels = project.wells.map(well => List.filled(1, project.initial_levels[well.cell]))
  var flows = Flows {}, stored = 0.0
  spec var done = 0
  watches = simulate(project, schedule.runs, settings, project.last_tick(), (tick, step) => {
    invariant done == tick
    invariant has_rates(project, schedule.runs, settings, rates, done)
    invariant has_well_levels(project, schedule.runs, settings, well_levels, done)

    prove identical(step.levels, levels_on(project, schedule.runs, settings, tick + 1))
    now = rates_of_runs(schedule.runs, tick, step)
    prove every i, run in schedule.runs {
      now[i] == rate_on(project, schedule.runs, settings, run, tick)
    } by {
      if run.covers(tick) { has_its_place(schedule.runs, tick, i) }
    }

    record(edit rates, now)
    record(edit well_levels, project.wells.map(well => step.levels[well.cell]))
    flows.add(project.aquifer, step, project.step_days(tick))
    stored = storage_change(project.aquifer, project.initial_levels, step.levels)
    spec done += 1
  })

  // Without this step, only the longer search finds the proof.
  prove done == max(project.last_tick(), 0)
  Outcome { watches, rates, well_levels, balance: Balance(flows, stored) }
}
