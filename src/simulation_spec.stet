// What a simulation has to work out, date by date, in the terms that its claims use. None of this
// is built into the program.
part of simulation

// The step that begins at `tick`, with a pump at the site of each run that's going then and at no
// other, each turned down to that water year's setting. It's none if there's no such step.
spec fn scheduled_step(
  project: Project,
  runs: [Run],
  settings: [Throttle],
  tick: Int,
  before: [F64],
) -> Step? {
  going = runs.filter(run => run.start <= tick and tick < run.stop)
  if runs.size > 1 << 48 or not going.all(run => 0 <= run.site < project.sites.size) { return none }
  if not (0 <= tick < project.last_tick()) or before.size != project.aquifer.cells.size {
    return none
  }

  setting = project.setting_at(settings, tick)
  bores = going.map(run => project.sites[run.site].bore.turned_down(setting))
  days = project.step_days(tick)
  if days > 0.0 and flow.step(project.aquifer, bores, before, days) returns step {
    step
  } else {
    none
  }
}

// The levels on a date, if every step before it follows the runs. The simulation's claims are all
// about these.
pub spec fn levels_on(project: Project, runs: [Run], settings: [Throttle], tick: Int) -> [F64] {
  if tick <= 0 { return project.initial_levels }
  before = levels_on(project, runs, settings, tick - 1)
  if scheduled_step(project, runs, settings, tick - 1, before) is some(step) {
    step.levels
  } else {
    []
  }
}

// Whether every cell of a stage clears the margin, on each of the stage's dates before `end`.
pub spec fn stays_dry(
  project: Project,
  runs: [Run],
  settings: [Throttle],
  stage: Stage,
  end: Int,
) -> Bool {
  every tick in 0..end {
    if stage.first <= tick <= stage.last {
      stage.is_clear(levels_on(project, runs, settings, tick))
    }
  }
}

// Whether a run that's going draws at least its least rate, or else all that its bore would give to
// a pump that isn't turned down.
pub spec fn keeps_least_rate(
  project: Project,
  runs: [Run],
  settings: [Throttle],
  run: Run,
  tick: Int,
  rate: F64,
) -> Bool {
  if not (run.start <= tick < run.stop) { return true }
  site = project.sites.get(run.site) else return true
  level = levels_on(project, runs, settings, tick + 1).get(site.bore.cell) else return true
  if 0.0 <= site.bore.least_rate and site.bore.capacity.is_finite() {
    rate >= site.bore.least_rate or rate == site.bore.rate(level)
  }
}

// What a run draws in the step that begins at `tick`: all that its bore gives at that year's
// setting while the run is going, and nothing at any other time.
pub spec fn rate_on(
  project: Project,
  runs: [Run],
  settings: [Throttle],
  run: Run,
  tick: Int,
) -> F64 {
  opaque

  claim if result != 0.0 {
    run.start <= tick < run.stop
      and project.sites.get(run.site) is some(site)
      and levels_on(project, runs, settings, tick + 1).get(site.bore.cell) is some(level)
      and level > site.bore.intake
      and if site.bore.capacity >= 0.0 { 0.0 < result <= site.bore.capacity }
  }

  claim keeps_least_rate(project, runs, settings, run, tick, result)

  if not (run.start <= tick < run.stop) { return 0.0 }
  site = project.sites.get(run.site) else return 0.0
  level = levels_on(project, runs, settings, tick + 1).get(site.bore.cell) else return 0.0
  site.bore.turned_down(project.setting_at(settings, tick)).rate(level)
}

// Whether the pumps' rates and the wells' levels are those that come of following the runs.
pub spec fn Outcome.follows(self, project: Project, runs: [Run], settings: [Throttle]) -> Bool {
  steps = max(project.last_tick(), 0)
  has_rates(project, runs, settings, @rates, steps)
    and has_well_levels(project, runs, settings, @well_levels, steps)
}

spec fn has_rates(
  project: Project,
  runs: [Run],
  settings: [Throttle],
  rates: [List<F64>],
  steps: Int,
) -> Bool {
  rates.size == runs.size and every i, run in runs {
    rates[i].size == steps
      and every tick, rate in rates[i] { rate == rate_on(project, runs, settings, run, tick) }
  }
}

spec fn has_well_levels(
  project: Project,
  runs: [Run],
  settings: [Throttle],
  levels: [List<F64>],
  steps: Int,
) -> Bool {
  levels.size == project.wells.size and every i, well in project.wells {
    levels[i].size == steps + 1 and every tick, level in levels[i] {
      levels_on(project, runs, settings, tick).get(well.cell) is some(in_cell)
        and identical(level, in_cell)
    }
  }
}

// A run's place among those that are going.
proof fn has_its_place(runs: [Run], tick: Int, index: Int) {
  require 0 <= index < runs.size, runs[index].covers(tick)

  spec going = runs.filter(run => run.covers(tick))
  claim going.get(runs[..index].count(run => run.covers(tick))) == runs[index]

  prove runs == runs[..index] + runs[index..]
  prove runs[index..] == [runs[index]] + runs[index + 1..]
}
