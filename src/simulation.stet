// Runs a schedule of pumps through the project's calendar.
part simulation_spec

import time { Date }
import ./balance { Balance, Flows, storage_change }
import ./flow { Step }
import ./project { Project }
import ./schedule { Run, Schedule }
import ./stage { Stage, Watch }

// No levels were found for the step that begins on this date.
pub data Stalled { date: Date }

// Steps from the start to the tick `until`, and returns a watch for each stage. `visit` is given
// each step, with the tick at which it began. Its rates are those of the runs that cover that tick.
fn simulate(project: Project, runs: [Run], until: Int, visit: fn(Int, Step)) -> List<Watch> {
  claim if succeeds {
    result.size == project.stages.size and every i, stage in project.stages {
      result[i].is_dry == stays_dry(project, runs, stage, until + 1)
    }
  }

  var levels = copy project.initial_levels, watches = project.stages.map(stage => Watch(stage))
  for tick in 0..=until {
    invariant identical(levels, levels_on(project, runs, tick))

    for i, edit watch in watches {
      invariant watches.size == project.stages.size
      invariant every j, stage in project.stages {
        watches[j].is_dry == stays_dry(project, runs, stage, if j < i { tick + 1 } else { tick })
      }

      watch.observe(project.stages[i], tick, levels)
    }

    if tick == until { break }
    bores = runs.filter(run => run.covers(tick)).map(run => project.sites[run.site].bore)
    step = flow.step(project.aquifer, bores, levels, project.step_days(tick)) catch _ {
      fail Stalled { date: project.dates[tick] }
    }

    prove identical(
      bores,
      runs
        .filter(run => run.start <= tick and tick < run.stop)
        .map(run => project.sites[run.site].bore),
    )
    visit(tick, step)
    levels = take step.levels
  }

  watches
}

// How the stages fare up to the tick `until`.
pub fn watch_stages(project: Project, runs: [Run], until: Int) -> List<Watch> {
  simulate(project, runs, until, (_, _) => {})
}

// A schedule's results, through to the project's last date.
pub data Outcome {
  watches: List<Watch>,          // for each stage
  rates: List<List<F64>>,        // for each run, in the step that begins at each tick
  well_levels: List<List<F64>>,  // for each well, at each tick
  balance: Balance,
}

// A step has rates only for the runs that cover its tick. This gives one for every run.
fn rates_of_runs(runs: [Run], tick: Int, step: Step) -> List<F64> {
  List.filled_by(runs.size, i => {
    if not runs[i].covers(tick) { return 0.0 }
    step.rates[runs[..i].count(run => run.covers(tick))]
  })
}

// Adds each value to the end of its own series.
fn record(edit series: List<List<F64>>, values: [F64]) {
  claim series.size == old series.size
    and every i in 0..series.size { identical(series[i], (old series)[i] + [values[i]]) }

  for i, edit one in series { one.push(values[i]) }
}

pub fn outcome(project: Project, schedule: Schedule) -> Outcome {
  claim if succeeds { result.follows(project, schedule.runs) }

  var rates = schedule.runs.map(_ => List<F64>())
  var well_levels = project.wells.map(well => List.filled(1, project.initial_levels[well.cell]))
  var flows = Flows {}, stored = 0.0
  spec var done = 0
  watches = simulate(project, schedule.runs, project.last_tick(), (tick, step) => {
    invariant done == tick
    invariant has_rates(project, schedule.runs, rates, done)
    invariant has_well_levels(project, schedule.runs, well_levels, done)

    prove identical(step.levels, levels_on(project, schedule.runs, tick + 1))
    now = rates_of_runs(schedule.runs, tick, step)
    prove every i, run in schedule.runs {
      now[i] == rate_on(project, schedule.runs, run, tick)
    } by {
      if run.covers(tick) { has_its_place(schedule.runs, tick, i) }
    }

    record(edit rates, now)
    record(edit well_levels, project.wells.map(well => step.levels[well.cell]))
    flows.add(project.aquifer, step, project.step_days(tick))
    stored = storage_change(project.aquifer, project.initial_levels, step.levels)
    spec done += 1
  })

  Outcome { watches, rates, well_levels, balance: Balance(flows, stored) }
}
