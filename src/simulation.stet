// Runs a schedule of pumps through the project's calendar.
import time { Date }
import ./balance { Balance, Flows, storage_change }
import ./flow { Step }
import ./project { Project }
import ./schedule { Run, Schedule }
import ./stage { Stage, Watch }

// No levels were found for the step that begins on this date.
pub data Stalled { date: Date }

// The step that begins at `tick`, with a pump at the site of each run that's going then and at no
// other. It's none if there's no such step.
spec fn scheduled_step(project: Project, runs: [Run], tick: Int, before: [F64]) -> Step? {
  going = runs.filter(run => run.start <= tick and tick < run.stop)
  if runs.size > 1 << 48 or not going.all(run => 0 <= run.site < project.sites.size) { return none }
  if not (0 <= tick < project.last_tick()) or before.size != project.aquifer.cells.size {
    return none
  }

  (bores, days) = (going.map(run => project.sites[run.site].bore), project.step_days(tick))
  if days > 0.0 and flow.step(project.aquifer, bores, before, days) returns step {
    step
  } else {
    none
  }
}

// The levels on a date, if every step before it follows the runs. The claims below are all about
// these, so none of them could hold of a simulation that ran other pumps.
pub spec fn levels_on(project: Project, runs: [Run], tick: Int) -> [F64] {
  if tick <= 0 { return project.initial_levels }
  before = levels_on(project, runs, tick - 1)
  if scheduled_step(project, runs, tick - 1, before) is some(step) { step.levels } else { [] }
}

// Whether every cell of a stage clears the margin, on each of the stage's dates before `end`.
pub spec fn stays_dry(project: Project, runs: [Run], stage: Stage, end: Int) -> Bool {
  every tick in 0..end {
    if stage.first <= tick <= stage.last { stage.is_clear(levels_on(project, runs, tick)) }
  }
}

// Steps from the start to the tick `until`, and returns a watch for each stage. `visit` is given
// each step, with the tick at which it began. Its rates are those of the runs that cover that tick.
fn simulate(project: Project, runs: [Run], until: Int, visit: fn(Int, Step)) -> List<Watch> {
  claim if succeeds {
    result.size == project.stages.size and every i, stage in project.stages {
      result[i].is_dry == stays_dry(project, runs, stage, until + 1)
    }
  }

  var levels = copy project.initial_levels, watches = project.stages.map(stage => Watch(stage))
  for tick in 0..=until {
    invariant identical(levels, levels_on(project, runs, tick))

    for i, edit watch in watches {
      invariant watches.size == project.stages.size
      invariant every j, stage in project.stages {
        watches[j].is_dry == stays_dry(project, runs, stage, if j < i { tick + 1 } else { tick })
      }

      watch.observe(project.stages[i], tick, levels)
    }

    if tick == until { break }
    bores = runs.filter(run => run.covers(tick)).map(run => project.sites[run.site].bore)
    step = flow.step(project.aquifer, bores, levels, project.step_days(tick)) catch _ {
      fail Stalled { date: project.dates[tick] }
    }

    prove identical(
      bores,
      runs
        .filter(run => run.start <= tick and tick < run.stop)
        .map(run => project.sites[run.site].bore),
    )
    visit(tick, step)
    levels = take step.levels
  }

  watches
}

// How the stages fare up to the tick `until`.
pub fn watch_stages(project: Project, runs: [Run], until: Int) -> List<Watch> {
  simulate(project, runs, until, (_, _) => {})
}

// A schedule's results, through to the project's last date.
pub data Outcome {
  watches: List<Watch>,          // for each stage
  rates: List<List<F64>>,        // for each run, in the step that begins at each tick
  well_levels: List<List<F64>>,  // for each well, at each tick
  balance: Balance,
}

pub fn outcome(project: Project, schedule: Schedule) -> Outcome {
  var rates = schedule.runs.map(_ => List.filled(project.last_tick(), 0.0))
  var well_levels = project.wells.map(well => List.filled(1, project.initial_levels[well.cell]))
  var flows = Flows {}, stored = 0.0
  watches = simulate(project, schedule.runs, project.last_tick(), (tick, step) => {
    var running = 0
    for i, run in schedule.runs {
      if not run.covers(tick) { continue }
      rates[i][tick] = step.rates[running]
      running += 1
    }

    for i, well in project.wells { well_levels[i].push(step.levels[well.cell]) }
    flows.add(project.aquifer, step, project.step_days(tick))
    stored = storage_change(project.aquifer, project.initial_levels, step.levels)
  })

  Outcome { watches, rates, well_levels, balance: Balance(flows, stored) }
}
