// Which pumps are added with no licence, and how late they start.
import random
import ../aquifer { Cell }
import ../flow
import ../samples { add_site, add_stage, grid_of, project_on, random_mine, sand, uniform }

test "a stage that's dry already gets no pump" {
  var project = tanks(1, 3)
  add_site(edit project, 0, 100.0)
  add_stage(edit project, [0], 100.0, 10, 15)
  expect plan(project).runs.is_empty()
}

test "pumps are added strongest first, until the stage is dry" {
  var project = tanks(1, 9)
  for capacity in [100.0, 300.0, 50.0, 200.0] { add_site(edit project, 0, capacity) }
  add_stage(edit project, [0], 55.0, 10, 15)
  schedule = plan(project)
  expect sites_of(schedule) == [1, 3] and verdicts(project, schedule) == [true]
}

test "a near site is chosen over a far one" {
  var project = project_on(uniform(grid_of(15, 1, 100.0), sand), 20, 3)
  for cell in [14, 2, 8] { add_site(edit project, cell, 500.0) }
  add_stage(edit project, [0], 99.0, 10, 15)
  expect sites_of(plan(project)) == [1]
}

test "a pump that can't reach the stage isn't wasted on it" {
  var project = tanks(2, 3)
  add_site(edit project, 1, 900.0)
  add_site(edit project, 0, 900.0, intake: 100.0)
  add_stage(edit project, [0], 90.0, 10, 15)
  expect plan(project).runs.is_empty()
}

test "with too few pumps the stage stays wet, and gets the best of them" {
  var project = tanks(1, 1)
  for capacity in [100.0, 300.0, 200.0] { add_site(edit project, 0, capacity) }
  add_stage(edit project, [0], 55.0, 10, 15)
  schedule = plan(project)
  expect sites_of(schedule) == [1] and verdicts(project, schedule) == [false]
}

test "a pump is added only if it cuts a wet stage's excess by a thousandth" {
  // The excess is 50 m, and these would lower the water by 0.045 m and 0.055 m.
  (capacity, runs) = each((0.45, 0), (0.55, 1))
  var project = tanks(1, 1)
  add_site(edit project, 0, capacity)
  add_stage(edit project, [0], 50.0, 10, 10)
  expect plan(project).runs.size == runs
}

test "a pump comes on during a stage that rain would flood" {
  var project = project_on(uniform(grid_of(1, 1, 100.0), Cell { ..sand, recharge: 0.01 }), 20, 1)
  add_site(edit project, 0, 100.0)
  add_stage(edit project, [0], 108.5, 2, 15)
  expect plan(project).runs == [Run { site: 0, stage: 0, start: 8, stop: 15 }]
}

test "pumps start as late as still dries their stage" {
  var project = two_benches()
  project.sites[0].opens = 4
  expect plan(project).runs == [
    Run { site: 0, stage: 0, start: 6, stop: 18 },
    Run { site: 1, stage: 1, start: 9, stop: 18 },
  ]
}

test "a stage that's wet anyway is left at most a thousandth wetter, for a later start" {
  // The excess is about 50 m, and each step's delay adds 0.02 m.
  var project = tanks(1, 1)
  add_site(edit project, 0, 2.0)
  add_stage(edit project, [0], 50.0, 10, 10)
  expect plan(project).runs == [Run { site: 0, stage: 0, start: 2, stop: 10 }]
}

test "a pump works at another site while it waits for its own to open" {
  var project = tanks(1, 1)
  for capacity in [300.0, 100.0] { add_site(edit project, 0, capacity) }
  project.sites[0].opens = 6
  add_stage(edit project, [0], 84.5, 10, 15)
  expect plan(project).runs
    == [Run { site: 0, stage: 0, start: 6, stop: 15 }, Run { site: 1, stage: 0, start: 2, stop: 6 }]
}

// Steps through the schedule afresh, checking the pumps as it goes, and says which stages were dry.
fn replay(project: Project, runs: [Run]) -> List<Bool> {
  var levels = copy project.initial_levels, is_dry = List.filled(project.stages.size, true)
  for tick in 0..=10 {
    for i, stage in project.stages {
      is_wet = stage.cells.any(cell => stage.floor - levels[cell] < stage.margin)
      if stage.first <= tick <= stage.last and is_wet { is_dry[i] = false }
    }

    sites = runs.filter(run => run.start <= tick < run.stop).map(run => project.sites[run.site])
    expect sites.size <= project.pumps_owned
    expect sites.all(site => site.opens <= tick < site.closes)
    levels = flow.step(project.aquifer, sites.map(site => site.bore), levels, 10.0).levels
  }

  is_dry
}

test "any plan keeps to the fleet and the sites' dates, and its verdicts hold" (seed: u32) {
  var rng = random.new(u64(seed))
  project = random_mine(edit rng)
  schedule = plan(project)
  expect schedule.runs.all(run => run.start < run.stop)
  expect verdicts(project, schedule) == replay(project, schedule.runs)
}

test "planning a stage never wets an earlier one, and leaves a dry one alone" (seed: u32) {
  var rng = random.new(u64(seed))
  project = random_mine(edit rng)
  var schedule = Schedule(project.pumps_owned)
  for stage in 0..project.stages.size {
    was_dry = replay(project, schedule.runs)
    old_runs = schedule.runs
    dry_stage_unlimited(project, stage, edit schedule)
    is_dry = replay(project, schedule.runs)
    expect every i in 0..=stage { is_dry[i] or not was_dry[i] }
    if was_dry[stage] { expect schedule.runs == old_runs }
  }
}

test "with a pump for every site, a stage is wet only if running them all leaves it wet" (
  seed: u32,
) {
  var rng = random.new(u64(seed))
  var project = random_mine(edit rng)
  project.pumps_owned = project.sites.size
  everything = List.filled_by(project.sites.size, site => {
    Run { site, stage: 0, start: project.sites[site].opens, stop: project.sites[site].closes }
  })

  expect verdicts(project, plan(project)) == replay(project, everything)
}

// The runs, with a pump at this site too in every step when one is idle and the site is free.
fn with_idle_pumps(project: Project, runs: [Run], site: Int) -> List<Run> {
  var more = copy runs
  for tick in project.sites[site].opens..project.sites[site].closes {
    going = runs.filter(run => run.covers(tick))
    if going.size < project.pumps_owned and not going.any(run => run.site == site) {
      more.push(Run { site, stage: 0, start: tick, stop: tick + 1 })
    }
  }

  more
}

test "a stage isn't left wet while an idle pump could help it at a free site" (seed: u32) {
  var rng = random.new(u64(seed))
  var project = random_mine(edit rng)
  project.pumps_owned = rng.between(1, 2)
  for edit site in project.sites { site.opens = rng.below(5) }
  var schedule = Schedule(project.pumps_owned)
  for stage in 0..project.stages.size {
    dry_stage_unlimited(project, stage, edit schedule)
    excess = watch_stages(project, schedule.runs, 10)[stage].excess
    for site in 0..project.sites.size {
      // The planner may pass over a few changes of a thousandth each.
      more = with_idle_pumps(project, schedule.runs, site)
      expect watch_stages(project, more, 10)[stage].excess >= 0.99 * excess
    }
  }
}
