// Runs a schedule of pumps through the project's calendar.
import time { Date }
import ./balance { Balance, Flows, storage_change }
import ./flow { Step }
import ./project { Project }
import ./schedule { Run, Schedule }
import ./stage { Stage, Watch }

// No levels were found for the step that begins on this date.
pub data Stalled { date: Date }

// The step that begins at `tick`, with a pump at the site of each run that's going then and at no
// other. It's none if there's no such step.
spec fn scheduled_step(project: Project, runs: [Run], tick: Int, before: [F64]) -> Step? {
  going = runs.filter(run => run.start <= tick and tick < run.stop)
  if runs.size > 1 << 48 or not going.all(run => 0 <= run.site < project.sites.size) { return none }
  if not (0 <= tick < project.last_tick()) or before.size != project.aquifer.cells.size {
    return none
  }

  (bores, days) = (going.map(run => project.sites[run.site].bore), project.step_days(tick))
  if days > 0.0 and flow.step(project.aquifer, bores, before, days) returns step {
    step
  } else {
    none
  }
}

// The levels on a date, if every step before it follows the runs. The claims below are all about
// these, so none of them could hold of a simulation that ran other pumps.
pub spec fn levels_on(project: Project, runs: [Run], tick: Int) -> [F64] {
  if tick <= 0 { return project.initial_levels }
  before = levels_on(project, runs, tick - 1)
  if scheduled_step(project, runs, tick - 1, before) is some(step) { step.levels } else { [] }
}

// Whether every cell of a stage clears the margin, on each of the stage's dates before `end`.
pub spec fn stays_dry(project: Project, runs: [Run], stage: Stage, end: Int) -> Bool {
  every tick in 0..end {
    if stage.first <= tick <= stage.last { stage.is_clear(levels_on(project, runs, tick)) }
  }
}

// Steps from the start to the tick `until`, and returns a watch for each stage. `visit` is given
// each step, with the tick at which it began. Its rates are those of the runs that cover that tick.
fn simulate(project: Project, runs: [Run], until: Int, visit: fn(Int, Step)) -> List<Watch> {
  claim if succeeds {
    result.size == project.stages.size and every i, stage in project.stages {
      result[i].is_dry == stays_dry(project, runs, stage, until + 1)
    }
  }

  var levels = copy project.initial_levels, watches = project.stages.map(stage => Watch(stage))
  for tick in 0..=until {
    invariant identical(levels, levels_on(project, runs, tick))

    for i, edit watch in watches {
      invariant watches.size == project.stages.size
      invariant every j, stage in project.stages {
        watches[j].is_dry == stays_dry(project, runs, stage, if j < i { tick + 1 } else { tick })
      }

      watch.observe(project.stages[i], tick, levels)
    }

    if tick == until { break }
    bores = runs.filter(run => run.covers(tick)).map(run => project.sites[run.site].bore)
    step = flow.step(project.aquifer, bores, levels, project.step_days(tick)) catch _ {
      fail Stalled { date: project.dates[tick] }
    }

    prove identical(
      bores,
      runs
        .filter(run => run.start <= tick and tick < run.stop)
        .map(run => project.sites[run.site].bore),
    )
    visit(tick, step)
    levels = take step.levels
  }

  watches
}

// How the stages fare up to the tick `until`.
pub fn watch_stages(project: Project, runs: [Run], until: Int) -> List<Watch> {
  simulate(project, runs, until, (_, _) => {})
}

// A schedule's results, through to the project's last date.
pub data Outcome {
  watches: List<Watch>,          // for each stage
  rates: List<List<F64>>,        // for each run, in the step that begins at each tick
  well_levels: List<List<F64>>,  // for each well, at each tick
  balance: Balance,
}

// What a run draws in the step that begins at `tick`: all that its bore gives while the run is
// going, and nothing at any other time.
pub spec fn rate_on(project: Project, runs: [Run], run: Run, tick: Int) -> F64 {
  opaque
  if not (run.start <= tick < run.stop) { return 0.0 }
  site = project.sites.get(run.site) else return 0.0
  level = levels_on(project, runs, tick + 1).get(site.bore.cell) else return 0.0
  site.bore.rate(level)
}

// Whether the pumps' rates and the wells' levels are those that come of following the runs.
pub spec fn Outcome.follows(self, project: Project, runs: [Run]) -> Bool {
  steps = max(project.last_tick(), 0)
  has_rates(project, runs, @rates, steps) and has_well_levels(project, runs, @well_levels, steps)
}

spec fn has_rates(project: Project, runs: [Run], rates: [List<F64>], steps: Int) -> Bool {
  rates.size == runs.size and every i, run in runs {
    rates[i].size == steps
      and every tick, rate in rates[i] { rate == rate_on(project, runs, run, tick) }
  }
}

spec fn has_well_levels(project: Project, runs: [Run], levels: [List<F64>], steps: Int) -> Bool {
  levels.size == project.wells.size and every i, well in project.wells {
    levels[i].size == steps + 1 and every tick, level in levels[i] {
      levels_on(project, runs, tick).get(well.cell) is some(in_cell) and identical(level, in_cell)
    }
  }
}

// A run's place among those that are going.
proof fn has_its_place(runs: [Run], tick: Int, index: Int) {
  require 0 <= index < runs.size, runs[index].covers(tick)

  spec going = runs.filter(run => run.covers(tick))
  claim going.get(runs[..index].count(run => run.covers(tick))) == runs[index]

  prove runs == runs[..index] + runs[index..]
  prove runs[index..] == [runs[index]] + runs[index + 1..]
}

// A step has rates only for the runs that cover its tick. This gives one for every run.
fn rates_of_runs(runs: [Run], tick: Int, step: Step) -> List<F64> {
  List.filled_by(runs.size, i => {
    if not runs[i].covers(tick) { return 0.0 }
    step.rates[runs[..i].count(run => run.covers(tick))]
  })
}

// Adds each value to the end of its own series.
fn record(edit series: List<List<F64>>, values: [F64]) {
  claim series.size == old series.size
    and every i in 0..series.size { identical(series[i], (old series)[i] + [values[i]]) }

  for i, edit one in series { one.push(values[i]) }
}

pub fn outcome(project: Project, schedule: Schedule) -> Outcome {
  claim if succeeds { result.follows(project, schedule.runs) }

  var rates = schedule.runs.map(_ => List<F64>())
  var well_levels = project.wells.map(well => List.filled(1, project.initial_levels[well.cell]))
  var flows = Flows {}, stored = 0.0
  spec var done = 0
  watches = simulate(project, schedule.runs, project.last_tick(), (tick, step) => {
    invariant done == tick
    invariant has_rates(project, schedule.runs, rates, done)
    invariant has_well_levels(project, schedule.runs, well_levels, done)

    prove identical(step.levels, levels_on(project, schedule.runs, tick + 1))
    now = rates_of_runs(schedule.runs, tick, step)
    prove every i, run in schedule.runs {
      now[i] == rate_on(project, schedule.runs, run, tick)
    } by {
      if run.covers(tick) { has_its_place(schedule.runs, tick, i) }
    }

    record(edit rates, now)
    record(edit well_levels, project.wells.map(well => step.levels[well.cell]))
    flows.add(project.aquifer, step, project.step_days(tick))
    stored = storage_change(project.aquifer, project.initial_levels, step.levels)
    spec done += 1
  })

  Outcome { watches, rates, well_levels, balance: Balance(flows, stored) }
}
