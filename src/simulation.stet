// Runs a schedule of pumps through the project's calendar.
import time { Date }
import ./balance { Balance, Flows, storage_change }
import ./flow { Step }
import ./project { Project }
import ./schedule { Run, Schedule }
import ./stage { Watch }

// No levels were found for the step that begins on this date.
pub data Stalled { date: Date }

// Steps from the start to the tick `until`, and returns a watch for each stage. `visit` is given
// each step, with the tick at which it began. Its rates are those of the runs that cover that tick.
fn simulate(project: Project, runs: [Run], until: Int, visit: fn(Int, Step)) -> List<Watch> {
  var levels = copy project.initial_levels, watches = project.stages.map(stage => Watch(stage))
  for tick in 0..=until {
    for i, edit watch in watches { watch.observe(project.stages[i], tick, levels) }
    if tick == until { break }
    bores = runs.filter(run => run.covers(tick)).map(run => project.sites[run.site].bore)
    step = flow.step(project.aquifer, bores, levels, project.step_days(tick)) catch _ {
      fail Stalled { date: project.dates[tick] }
    }

    visit(tick, step)
    levels = take step.levels
  }

  watches
}

// How the stages fare up to the tick `until`.
pub fn watch_stages(project: Project, runs: [Run], until: Int) -> List<Watch> {
  simulate(project, runs, until, (_, _) => {})
}

// A schedule's results, through to the project's last date.
pub data Outcome {
  watches: List<Watch>,          // for each stage
  rates: List<List<F64>>,        // for each run, in the step that begins at each tick
  well_levels: List<List<F64>>,  // for each well, at each tick
  balance: Balance,
}

pub fn outcome(project: Project, schedule: Schedule) -> Outcome {
  var rates = schedule.runs.map(_ => List.filled(project.last_tick(), 0.0))
  var well_levels = project.wells.map(well => List.filled(1, project.initial_levels[well.cell]))
  var flows = Flows {}, stored = 0.0
  watches = simulate(project, schedule.runs, project.last_tick(), (tick, step) => {
    var running = 0
    for i, run in schedule.runs {
      if not run.covers(tick) { continue }
      rates[i][tick] = step.rates[running]
      running += 1
    }

    for i, well in project.wells { well_levels[i].push(step.levels[well.cell]) }
    flows.add(project.aquifer, step, project.step_days(tick))
    stored = storage_change(project.aquifer, project.initial_levels, step.levels)
  })

  Outcome { watches, rates, well_levels, balance: Balance(flows, stored) }
}
