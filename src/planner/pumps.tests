// Starting pumps sooner, moving them, and doing with fewer.
import random
import ../samples { add_site, add_stage, random_mine }

test "with no pump to add, one that's planned starts sooner" {
  var project = tanks(1, 1)
  add_site(edit project, 0, 100.0)
  add_stage(edit project, [0], 98.5, 10, 14)
  add_stage(edit project, [0], 89.5, 14, 18)
  expect plan(project).runs == [Run { site: 0, stage: 0, start: 3, stop: 18 }]
}

test "a pump goes on to another site when its own closes" {
  var project = tanks(1, 1)
  for capacity in [300.0, 100.0] { add_site(edit project, 0, capacity) }
  project.sites[0].closes = 5
  add_stage(edit project, [0], 85.5, 5, 6)
  add_stage(edit project, [0], 80.5, 10, 15)
  expect plan(project).runs
    == [Run { site: 0, stage: 0, start: 0, stop: 5 }, Run { site: 1, stage: 1, start: 5, stop: 15 }]
}

test "the only pump moves to the next pit once the first can spare it" {
  var project = tanks(2, 1)
  for cell in 0..2 { add_site(edit project, cell, 100.0) }
  add_stage(edit project, [0], 96.5, 8, 12)
  add_stage(edit project, [1], 90.5, 15, 18)
  expect plan(project).runs
    == [Run { site: 0, stage: 0, start: 0, stop: 4 }, Run { site: 1, stage: 1, start: 5, stop: 18 }]
}

test "a pump isn't taken from an earlier stage that needs it" {
  var project = tanks(2, 1)
  for cell in 0..2 { add_site(edit project, cell, 100.0) }
  add_stage(edit project, [0], 90.5, 10, 18)
  add_stage(edit project, [1], 90.5, 12, 18)
  expect verdicts(project, plan(project)) == [true, false]
}

test "a pump isn't moved at the cost of a stage that's wet anyway" {
  var project = tanks(2, 1)
  add_site(edit project, 0, 10.0)
  add_site(edit project, 1, 100.0)
  add_stage(edit project, [0], 50.0, 10, 10)
  add_stage(edit project, [1], 97.5, 12, 12)
  expect plan(project).runs == [
    Run { site: 0, stage: 0, start: 0, stop: 10 },
    Run { site: 1, stage: 1, start: 10, stop: 12 },
  ]
}

test "one pump that starts early comes before two that start late" {
  expect plan(two_benches()).runs == [Run { site: 0, stage: 0, start: 3, stop: 18 }]
}

test "a pump starts sooner if it can then go on from a site that closes to the next" {
  var project = tanks(2, 2)
  for cell in 0..2 { add_site(edit project, cell, 100.0) }
  (closing, open) = each((0, 1), (1, 0))
  project.sites[closing].closes = 8
  add_stage(edit project, [0, 1], 95.5, 13, 15)
  schedule = plan(project)
  expect schedule.most_running() == 1 and verdicts(project, schedule) == [true]
  expect schedule.runs.has(Run { site: open, stage: 0, start: 8, stop: 15 })
}

test "a pump isn't held back from a stage that it could dry once a weaker run is canceled" {
  var project = tanks(1, 1)
  for capacity in [100.0, 50.0] { add_site(edit project, 0, capacity) }
  project.sites[1].closes = 6
  add_stage(edit project, [0], 99.5, 8, 8)
  add_stage(edit project, [0], 91.5, 9, 9)
  expect plan(project).runs == [Run { site: 0, stage: 0, start: 0, stop: 9 }]
}

test "of two pumps that could each do it all, the more helpful stays" {
  var project = two_benches()
  project.sites[1].bore.capacity = 90.0
  expect sites_of(plan(project)) == [0]
}

test "only the pump that has to make up for a canceled one starts sooner" {
  var project = tanks(2, 3)
  for (cell, capacity) in [(0, 100.0), (1, 100.0), (1, 50.0)] {
    add_site(edit project, cell, capacity)
  }

  add_stage(edit project, [0], 96.5, 10, 18)
  add_stage(edit project, [1], 96.5, 14, 18)
  add_stage(edit project, [1], 88.5, 18, 18)
  expect plan(project).runs == [
    Run { site: 0, stage: 0, start: 6, stop: 18 },
    Run { site: 1, stage: 1, start: 6, stop: 18 },
  ]
}

test "a run isn't canceled if making up for it would take another pump" {
  var project = tanks(3, 3)
  for (cell, capacity) in [(0, 100.0), (1, 100.0), (2, 100.0), (2, 50.0)] {
    add_site(edit project, cell, capacity)
  }

  for site in 0..2 { project.sites[site].closes = 5 }
  project.sites[3].opens = 6
  add_stage(edit project, [0, 1], 95.5, 5, 5)
  add_stage(edit project, [2], 96.5, 10, 10)
  add_stage(edit project, [2], 88.75, 14, 14)
  schedule = plan(project)
  expect schedule.most_running() == 2 and verdicts(project, schedule) == [true, true, true]
}

// Whether each stage is dry under `runs`, or else no wetter than under `goal`.
fn does_as_well(project: Project, runs: [Run], goal: [Run]) -> Bool {
  theirs = watch_stages(project, goal, project.last_tick())
  every i, watch in watch_stages(project, runs, project.last_tick()) {
    watch.excess <= theirs[i].excess
  }
}

fn expect_each_run_to_help(project: Project) {
  schedule = plan(project)
  rates = simulation.outcome(project, schedule).rates
  for i in 0..schedule.runs.size {
    var others = copy schedule.runs
    _ = others.remove(i)
    expect not does_as_well(project, others, schedule.runs)
    expect rates[i].sum() > 0.0
  }
}

test "some stage would be wetter without any one of a plan's runs" (seed: u32) {
  var rng = random.new(u64(seed))
  var project = random_mine(edit rng)
  expect_each_run_to_help(project)
  project.pumps_owned = project.sites.size
  expect_each_run_to_help(project)
}

test "in a plan with no moves, no pump could go if the others started as soon as they can" (
  seed: u32,
) {
  var rng = random.new(u64(seed))
  var project = random_mine(edit rng)
  project.pumps_owned = project.sites.size
  for edit site in project.sites { site.closes = 10 }
  schedule = plan(project)
  if schedule.most_running() < schedule.runs.size { return }
  for i in 0..schedule.runs.size {
    var others = schedule.runs.map(run => Run { ..run, start: project.sites[run.site].opens })
    _ = others.remove(i)
    expect not does_as_well(project, others, schedule.runs)
  }
}

type Tens = Int where 1 <= it <= 30
type Capacities = List<Tens> where it.size <= 5
type Tick = Int where 1 <= it <= 12
type Fall = Int where 0 <= it <= 40

// In a sealed tank, a pump of ten lowers the water by a tenth of a metre in each step. So the best
// that some number of pumps can do is to run at the strongest sites from the first day.
test "a tank gets the fewest pumps that could dry it, and none could start later" (
  capacities: Capacities,
  benches: [(Tick, Fall); 3],
) {
  var project = tanks(1, 5)
  for tens in capacities { add_site(edit project, 0, 10.0 * F64(tens)) }
  for (tick, fall) in benches.sorted() {
    add_stage(edit project, [0], 100.05 - F64(fall), tick, tick + 1)
  }

  strongest = capacities.sorted().reversed()
  schedule = plan(project)
  for count in 0..=strongest.size {
    tens = strongest[..count].sum(each_site => Int(each_site))
    if not benches.all(((tick, fall)) => tens * tick >= 10 * fall) { continue }
    expect verdicts(project, schedule) == [true, true, true] and schedule.runs.size == count
    later = schedule.runs.map(run => Run { ..run, start: run.start + 1 })
    expect count == 0 or not does_as_well(project, later, schedule.runs)
    return
  }

  expect verdicts(project, schedule).has(false)
}
