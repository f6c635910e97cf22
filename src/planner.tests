import random
import ./aquifer { Cell, Fault }
import ./flow
import ./forecast { Forecast }
import ./grid { Face }
import ./mines { Mine, date_after, two_pits }
import ./project { Well }
import ./samples {
  add_licence, add_random_least_rates, add_random_licence, add_site, add_stage, grid_of, project_on,
  random_mine, sand, spread, uniform,
}

// A row of sealed cells, over 20 steps. A pump of 100 lowers its own cell by a metre in each step.
fn tanks(count: Int, pumps_owned: Size) -> Project {
  walls = Fault { faces: List.filled_by(count - 1, i => Face.east_of(i)), barrier: :leakage(0.0) }
  project_on(uniform(grid_of(count, 1, 100.0), sand, faults: [walls]), 20, pumps_owned)
}

fn sites_of(schedule: Schedule) -> List<Int> { schedule.runs.map(run => run.site) }

fn verdicts(project: Project, schedule: Schedule) -> List<Bool> {
  watches = watch_stages(project, schedule.runs, project.last_tick())
  watches.map(watch => watch.is_dry)
}

test "a stage that's dry already gets no pump" {
  var project = tanks(1, 3)
  add_site(edit project, 0, 100.0)
  add_stage(edit project, [0], 100.0, 10, 15)
  expect plan(project).runs.is_empty()
}

test "pumps are added strongest first, until the stage is dry" {
  var project = tanks(1, 9)
  for capacity in [100.0, 300.0, 50.0, 200.0] { add_site(edit project, 0, capacity) }
  add_stage(edit project, [0], 55.0, 10, 15)
  schedule = plan(project)
  expect sites_of(schedule) == [1, 3] and verdicts(project, schedule) == [true]
}

test "a near site is chosen over a far one" {
  var project = project_on(uniform(grid_of(15, 1, 100.0), sand), 20, 3)
  for cell in [14, 2, 8] { add_site(edit project, cell, 500.0) }
  add_stage(edit project, [0], 99.0, 10, 15)
  expect sites_of(plan(project)) == [1]
}

test "a pump that can't reach the stage isn't wasted on it" {
  var project = tanks(2, 3)
  add_site(edit project, 1, 900.0)
  add_site(edit project, 0, 900.0, intake: 100.0)
  add_stage(edit project, [0], 90.0, 10, 15)
  expect plan(project).runs.is_empty()
}

test "with too few pumps the stage stays wet, and gets the best of them" {
  var project = tanks(1, 1)
  for capacity in [100.0, 300.0, 200.0] { add_site(edit project, 0, capacity) }
  add_stage(edit project, [0], 55.0, 10, 15)
  schedule = plan(project)
  expect sites_of(schedule) == [1] and verdicts(project, schedule) == [false]
}

test "a pump goes on to another site when its own closes" {
  var project = tanks(1, 1)
  for capacity in [300.0, 100.0] { add_site(edit project, 0, capacity) }
  project.sites[0].closes = 5
  add_stage(edit project, [0], 85.5, 5, 6)
  add_stage(edit project, [0], 80.5, 10, 15)
  expect plan(project).runs
    == [Run { site: 0, stage: 0, start: 0, stop: 5 }, Run { site: 1, stage: 1, start: 5, stop: 15 }]
}

// The first pump could dry both stages by itself, from tick 3.
fn two_benches() -> Project {
  var project = tanks(1, 3)
  for capacity in [100.0, 50.0] { add_site(edit project, 0, capacity) }
  add_stage(edit project, [0], 96.5, 10, 14)
  add_stage(edit project, [0], 89.75, 14, 18)
  project
}

test "one pump that starts early comes before two that start late" {
  expect plan(two_benches()).runs == [Run { site: 0, stage: 0, start: 3, stop: 18 }]
}

test "a pump starts sooner if it can then go on from a site that closes to the next" {
  var project = tanks(2, 2)
  for cell in 0..2 { add_site(edit project, cell, 100.0) }
  (closing, open) = each((0, 1), (1, 0))
  project.sites[closing].closes = 8
  add_stage(edit project, [0, 1], 95.5, 13, 15)
  schedule = plan(project)
  expect schedule.most_running() == 1 and verdicts(project, schedule) == [true]
  expect schedule.runs.has(Run { site: open, stage: 0, start: 8, stop: 15 })
}

test "pumps start as late as still dries their stage" {
  var project = two_benches()
  project.sites[0].opens = 4
  expect plan(project).runs == [
    Run { site: 0, stage: 0, start: 6, stop: 18 },
    Run { site: 1, stage: 1, start: 9, stop: 18 },
  ]
}

test "a pump comes on during a stage that rain would flood" {
  var project = project_on(uniform(grid_of(1, 1, 100.0), Cell { ..sand, recharge: 0.01 }), 20, 1)
  add_site(edit project, 0, 100.0)
  add_stage(edit project, [0], 108.5, 2, 15)
  expect plan(project).runs == [Run { site: 0, stage: 0, start: 8, stop: 15 }]
}

test "with no pump to add, one that's planned starts sooner" {
  var project = tanks(1, 1)
  add_site(edit project, 0, 100.0)
  add_stage(edit project, [0], 98.5, 10, 14)
  add_stage(edit project, [0], 89.5, 14, 18)
  expect plan(project).runs == [Run { site: 0, stage: 0, start: 3, stop: 18 }]
}

test "the only pump moves to the next pit once the first can spare it" {
  var project = tanks(2, 1)
  for cell in 0..2 { add_site(edit project, cell, 100.0) }
  add_stage(edit project, [0], 96.5, 8, 12)
  add_stage(edit project, [1], 90.5, 15, 18)
  expect plan(project).runs
    == [Run { site: 0, stage: 0, start: 0, stop: 4 }, Run { site: 1, stage: 1, start: 5, stop: 18 }]
}

test "a pump works at another site while it waits for its own to open" {
  var project = tanks(1, 1)
  for capacity in [300.0, 100.0] { add_site(edit project, 0, capacity) }
  project.sites[0].opens = 6
  add_stage(edit project, [0], 84.5, 10, 15)
  expect plan(project).runs
    == [Run { site: 0, stage: 0, start: 6, stop: 15 }, Run { site: 1, stage: 0, start: 2, stop: 6 }]
}

test "a pump isn't held back from a stage that it could dry once a weaker run is canceled" {
  var project = tanks(1, 1)
  for capacity in [100.0, 50.0] { add_site(edit project, 0, capacity) }
  project.sites[1].closes = 6
  add_stage(edit project, [0], 99.5, 8, 8)
  add_stage(edit project, [0], 91.5, 9, 9)
  expect plan(project).runs == [Run { site: 0, stage: 0, start: 0, stop: 9 }]
}

test "a pump isn't taken from an earlier stage that needs it" {
  var project = tanks(2, 1)
  for cell in 0..2 { add_site(edit project, cell, 100.0) }
  add_stage(edit project, [0], 90.5, 10, 18)
  add_stage(edit project, [1], 90.5, 12, 18)
  expect verdicts(project, plan(project)) == [true, false]
}

test "a pump is added only if it cuts a wet stage's excess by a thousandth" {
  // The excess is 50 m, and these would lower the water by 0.045 m and 0.055 m.
  (capacity, runs) = each((0.45, 0), (0.55, 1))
  var project = tanks(1, 1)
  add_site(edit project, 0, capacity)
  add_stage(edit project, [0], 50.0, 10, 10)
  expect plan(project).runs.size == runs
}

test "a stage that's wet anyway is left at most a thousandth wetter, for a later start" {
  // The excess is about 50 m, and each step's delay adds 0.02 m.
  var project = tanks(1, 1)
  add_site(edit project, 0, 2.0)
  add_stage(edit project, [0], 50.0, 10, 10)
  expect plan(project).runs == [Run { site: 0, stage: 0, start: 2, stop: 10 }]
}

test "a pump isn't moved at the cost of a stage that's wet anyway" {
  var project = tanks(2, 1)
  add_site(edit project, 0, 10.0)
  add_site(edit project, 1, 100.0)
  add_stage(edit project, [0], 50.0, 10, 10)
  add_stage(edit project, [1], 97.5, 12, 12)
  expect plan(project).runs == [
    Run { site: 0, stage: 0, start: 0, stop: 10 },
    Run { site: 1, stage: 1, start: 10, stop: 12 },
  ]
}

test "of two pumps that could each do it all, the more helpful stays" {
  var project = two_benches()
  project.sites[1].bore.capacity = 90.0
  expect sites_of(plan(project)) == [0]
}

test "only the pump that has to make up for a canceled one starts sooner" {
  var project = tanks(2, 3)
  for (cell, capacity) in [(0, 100.0), (1, 100.0), (1, 50.0)] {
    add_site(edit project, cell, capacity)
  }

  add_stage(edit project, [0], 96.5, 10, 18)
  add_stage(edit project, [1], 96.5, 14, 18)
  add_stage(edit project, [1], 88.5, 18, 18)
  expect plan(project).runs == [
    Run { site: 0, stage: 0, start: 6, stop: 18 },
    Run { site: 1, stage: 1, start: 6, stop: 18 },
  ]
}

test "a run isn't canceled if making up for it would take another pump" {
  var project = tanks(3, 3)
  for (cell, capacity) in [(0, 100.0), (1, 100.0), (2, 100.0), (2, 50.0)] {
    add_site(edit project, cell, capacity)
  }

  for site in 0..2 { project.sites[site].closes = 5 }
  project.sites[3].opens = 6
  add_stage(edit project, [0, 1], 95.5, 5, 5)
  add_stage(edit project, [2], 96.5, 10, 10)
  add_stage(edit project, [2], 88.75, 14, 14)
  schedule = plan(project)
  expect schedule.most_running() == 2 and verdicts(project, schedule) == [true, true, true]
}

// Steps through the schedule afresh, checking the pumps as it goes, and says which stages were dry.
fn replay(project: Project, runs: [Run]) -> List<Bool> {
  var levels = copy project.initial_levels, is_dry = List.filled(project.stages.size, true)
  for tick in 0..=10 {
    for i, stage in project.stages {
      is_wet = stage.cells.any(cell => stage.floor - levels[cell] < stage.margin)
      if stage.first <= tick <= stage.last and is_wet { is_dry[i] = false }
    }

    sites = runs.filter(run => run.start <= tick < run.stop).map(run => project.sites[run.site])
    expect sites.size <= project.pumps_owned
    expect sites.all(site => site.opens <= tick < site.closes)
    levels = flow.step(project.aquifer, sites.map(site => site.bore), levels, 10.0).levels
  }

  is_dry
}

test "any plan keeps to the fleet and the sites' dates, and its verdicts hold" (seed: u32) {
  var rng = random.new(u64(seed))
  project = random_mine(edit rng)
  schedule = plan(project)
  expect schedule.runs.all(run => run.start < run.stop)
  expect verdicts(project, schedule) == replay(project, schedule.runs)
}

test "planning a stage never wets an earlier one, and leaves a dry one alone" (seed: u32) {
  var rng = random.new(u64(seed))
  project = random_mine(edit rng)
  var schedule = Schedule(project.pumps_owned)
  for stage in 0..project.stages.size {
    was_dry = replay(project, schedule.runs)
    old_runs = schedule.runs
    dry_stage_unlimited(project, stage, edit schedule)
    is_dry = replay(project, schedule.runs)
    expect every i in 0..=stage { is_dry[i] or not was_dry[i] }
    if was_dry[stage] { expect schedule.runs == old_runs }
  }
}

test "with a pump for every site, a stage is wet only if running them all leaves it wet" (
  seed: u32,
) {
  var rng = random.new(u64(seed))
  var project = random_mine(edit rng)
  project.pumps_owned = project.sites.size
  everything = List.filled_by(project.sites.size, site => {
    Run { site, stage: 0, start: project.sites[site].opens, stop: project.sites[site].closes }
  })

  expect verdicts(project, plan(project)) == replay(project, everything)
}

// The runs, with a pump at this site too in every step when one is idle and the site is free.
fn with_idle_pumps(project: Project, runs: [Run], site: Int) -> List<Run> {
  var more = copy runs
  for tick in project.sites[site].opens..project.sites[site].closes {
    going = runs.filter(run => run.covers(tick))
    if going.size < project.pumps_owned and not going.any(run => run.site == site) {
      more.push(Run { site, stage: 0, start: tick, stop: tick + 1 })
    }
  }

  more
}

test "a stage isn't left wet while an idle pump could help it at a free site" (seed: u32) {
  var rng = random.new(u64(seed))
  var project = random_mine(edit rng)
  project.pumps_owned = rng.between(1, 2)
  for edit site in project.sites { site.opens = rng.below(5) }
  var schedule = Schedule(project.pumps_owned)
  for stage in 0..project.stages.size {
    dry_stage_unlimited(project, stage, edit schedule)
    excess = watch_stages(project, schedule.runs, 10)[stage].excess
    for site in 0..project.sites.size {
      // The planner may pass over a few changes of a thousandth each.
      more = with_idle_pumps(project, schedule.runs, site)
      expect watch_stages(project, more, 10)[stage].excess >= 0.99 * excess
    }
  }
}

// Whether each stage is dry under `runs`, or else no wetter than under `goal`.
fn does_as_well(project: Project, runs: [Run], goal: [Run]) -> Bool {
  theirs = watch_stages(project, goal, project.last_tick())
  every i, watch in watch_stages(project, runs, project.last_tick()) {
    watch.excess <= theirs[i].excess
  }
}

fn expect_each_run_to_help(project: Project) {
  schedule = plan(project)
  rates = simulation.outcome(project, schedule).rates
  for i in 0..schedule.runs.size {
    var others = copy schedule.runs
    _ = others.remove(i)
    expect not does_as_well(project, others, schedule.runs)
    expect rates[i].sum() > 0.0
  }
}

test "some stage would be wetter without any one of a plan's runs" (seed: u32) {
  var rng = random.new(u64(seed))
  var project = random_mine(edit rng)
  expect_each_run_to_help(project)
  project.pumps_owned = project.sites.size
  expect_each_run_to_help(project)
}

test "in a plan with no moves, no pump could go if the others started as soon as they can" (
  seed: u32,
) {
  var rng = random.new(u64(seed))
  var project = random_mine(edit rng)
  project.pumps_owned = project.sites.size
  for edit site in project.sites { site.closes = 10 }
  schedule = plan(project)
  if schedule.most_running() < schedule.runs.size { return }
  for i in 0..schedule.runs.size {
    var others = schedule.runs.map(run => Run { ..run, start: project.sites[run.site].opens })
    _ = others.remove(i)
    expect not does_as_well(project, others, schedule.runs)
  }
}

type Tens = Int where 1 <= it <= 30
type Capacities = List<Tens> where it.size <= 5
type Tick = Int where 1 <= it <= 12
type Fall = Int where 0 <= it <= 40

// In a sealed tank, a pump of ten lowers the water by a tenth of a metre in each step. So the best
// that some number of pumps can do is to run at the strongest sites from the first day.
test "a tank gets the fewest pumps that could dry it, and none could start later" (
  capacities: Capacities,
  benches: [(Tick, Fall); 3],
) {
  var project = tanks(1, 5)
  for tens in capacities { add_site(edit project, 0, 10.0 * F64(tens)) }
  for (tick, fall) in benches.sorted() {
    add_stage(edit project, [0], 100.05 - F64(fall), tick, tick + 1)
  }

  strongest = capacities.sorted().reversed()
  schedule = plan(project)
  for count in 0..=strongest.size {
    tens = strongest[..count].sum(each_site => Int(each_site))
    if not benches.all(((tick, fall)) => tens * tick >= 10 * fall) { continue }
    expect verdicts(project, schedule) == [true, true, true] and schedule.runs.size == count
    later = schedule.runs.map(run => Run { ..run, start: run.start + 1 })
    expect count == 0 or not does_as_well(project, later, schedule.runs)
    return
  }

  expect verdicts(project, schedule).has(false)
}

test "a run that has stopped goes on for a later stage, before another is added" {
  var project = tanks(1, 3)
  for _ in 0..2 { add_site(edit project, 0, 100.0) }
  add_stage(edit project, [0], 96.5, 6, 8)
  add_stage(edit project, [0], 92.5, 15, 16)
  add_stage(edit project, [0], 99.0, 18, 20)
  add_licence(edit project, [(0, 1e6)])
  expect plan(project).runs == [Run { site: 0, stage: 0, start: 2, stop: 10 }]
}

test "a pump that has stopped is free for another site, and sooner if it starts sooner" {
  var project = tanks(2, 1)
  for cell in 0..2 { add_site(edit project, cell, 100.0) }
  add_stage(edit project, [0], 96.5, 8, 12)
  add_stage(edit project, [1], 90.5, 15, 18)
  add_licence(edit project, [(0, each(14_000.0, 1e6))])
  expect plan(project).runs
    == [Run { site: 0, stage: 0, start: 1, stop: 5 }, Run { site: 1, stage: 1, start: 5, stop: 15 }]
}

test "a site that has been left is free for a new run, when running on would waste the water" {
  // The rain raises the water by a metre in each step, and the pump takes away three.
  var project = project_on(uniform(grid_of(1, 1, 100.0), Cell { ..sand, recharge: 0.01 }), 20, 1)
  add_site(edit project, 0, 300.0)
  add_stage(edit project, [0], 96.5, 2, 2)
  add_stage(edit project, [0], 105.5, 20, 20)
  add_licence(edit project, [(0, 6000.0), (5, 0.0), (10, 9000.0)])
  expect plan(project).runs == [
    Run { site: 0, stage: 0, start: 0, stop: 2 },
    Run { site: 0, stage: 1, start: 17, stop: 20 },
  ]
}

fn licensed_mine(seed: u32, has_least_rates: Bool) -> Project {
  var rng = random.new(u64(seed))
  var project = random_mine(edit rng)
  add_random_licence(edit project, edit rng)
  if has_least_rates { add_random_least_rates(edit project, edit rng) }
  project
}

// Each stage's excess, with the pumps turned down as these runs need. Runs that no setting keeps
// within the licence are worse than any others.
fn excesses(project: Project, runs: [Run]) -> List<F64> {
  terms = project.licence else panic("it has one")
  settled = settle(project, terms, runs, project.last_tick())
  settled.watches()
    .map(watch => if settled.overdraft() > 0.0 { F64.infinity() } else { watch.excess })
}

test "with least rates, a plan keeps to the licence and turns no pump down too far" (seed: u32) {
  project = licensed_mine(seed, true)
  Forecast { schedule, pumped, accounts, .. } = Forecast(project)
  expect accounts.all(year => year.pumped <= year.allowed)
  for i, run in schedule.runs {
    bore = project.sites[run.site].bore
    watched = Project { ..project, wells: [Well { name: "bore", cell: bore.cell }] }
    levels =
      simulation.outcome(watched, schedule, accounts.map(year => year.setting)).well_levels[0]
    for tick in run.start..run.stop {
      expect pumped.rates[i][tick] >= min(bore.least_rate, bore.rate(levels[tick + 1]))
    }
  }
}

fn expect_no_run_to_be_too_long(project: Project) {
  runs = plan(project).runs
  planned = excesses(project, runs)
  for i, run in runs {
    expect project.sites[run.site].opens <= run.start < run.stop <= project.sites[run.site].closes
    for stop in [run.start, run.stop - 1] {
      var shorter = copy runs
      shorter[i].stop = stop
      expect any stage, excess in excesses(project, shorter) { excess > planned[stage] }
    }
  }
}

test "with a licence, no run could be dropped or stop a step sooner" (seed: u32) {
  expect_no_run_to_be_too_long(licensed_mine(seed, each(false, true)))
}

test "with a licence, planning a stage never costs an earlier one, and leaves a dry one alone" (
  seed: u32,
) {
  project = licensed_mine(seed, each(false, true))
  var schedule = Schedule(project.pumps_owned)
  for stage in 0..project.stages.size {
    (old_runs, before) = (schedule.runs, excesses(project, schedule.runs))
    dry_stage_within_licence(project, stage, edit schedule)
    after = excesses(project, schedule.runs)
    expect every i in 0..=stage { after[i] <= 1.001 * before[i] }
    if before[stage] == 0.0 { expect schedule.runs == old_runs }
  }
}

test "a stage isn't left wet if stopping one run sooner would dry it at no cost" (seed: u32) {
  project = licensed_mine(seed, each(false, true))
  var schedule = Schedule(project.pumps_owned)
  for stage in 0..project.stages.size {
    dry_stage_within_licence(project, stage, edit schedule)
    planned = excesses(project, schedule.runs)
    for i, run in schedule.runs {
      for stop in run.start..run.stop {
        shorter = excesses(project, schedule.stopped([i], stop).runs)
        is_free = every earlier in 0..stage { shorter[earlier] <= planned[earlier] }
        expect not (is_free and shorter[stage] == 0.0 and planned[stage] > 0.0)
      }
    }
  }
}

// A tank with one site and one stage, and up to three water years. Rain fills it, and water leaks
// in or out through its wall.
fn licensed_tank(seed: u32, is_leaky: Bool) -> Project {
  var rng = random.new(u64(seed))
  rock = Cell { ..sand, permeability: spread(edit rng, 0.001, 0.2), recharge: 0.004 * rng.float() }
  wall = Fault { faces: [Face.east_of(0)], barrier: :leakage(if is_leaky { 1.0 } else { 0.0 }) }
  var project = project_on(uniform(grid_of(2, 1, 100.0), rock, [:west], [wall]), 12, 1)
  add_site(edit project, 1, spread(edit rng, 50.0, 400.0))
  first = rng.between(1, 12)
  add_stage(edit project, [1], 100.0 - 6.0 * rng.float(), first, rng.between(first, 12))
  firsts = ticks_from(0, 12).filter(tick => tick == 0 or rng.chance(0.15))
  grants = firsts.first_items(3).map(tick => (tick, spread(edit rng, 1500.0, 15_000.0)))
  add_licence(edit project, grants, if rng.chance(0.5) { 0.0 } else { 5000.0 * rng.float() })
  project
}

// Of all the runs that dry the tank, the one with the latest start, and then the earliest stop.
fn best_run(project: Project) -> Run? {
  for start in reverse 0..12 {
    for stop in start + 1..=12 {
      run = Run { site: 0, stage: 0, start, stop }
      if excesses(project, [run]) == [0.0] { return run }
    }
  }

  none
}

// The seeds are fixed because the search is greedy. About one tank in 10,000 has a better run that
// it misses, as where a setting's rounding is all that decides between two stops.
test "if one run can dry a tank, it has the latest start of all, and then the earliest stop" {
  seed = each(0..200)
  var project = licensed_tank(u32(seed), each(false, true)), rng = random.new(u64(seed + 200))
  if each(false, true) { add_random_least_rates(edit project, edit rng) }
  if excesses(project, []) != [0.0] and best_run(project) is some(run) {
    runs = plan(project).runs
    expect excesses(project, runs) == [0.0]

    // The pump may do it in two runs, with a rest between them.
    if runs.size == 1 { expect runs == [run] }
  }
}

test "a licence that's never reached wets no stage" (seed: u32) {
  var rng = random.new(u64(seed))
  var project = random_mine(edit rng)
  project.pumps_owned = project.sites.size
  unlicensed = plan(project)
  add_licence(edit project, [(0, 1e9)])
  expect verdicts(project, plan(project)) == verdicts(project, unlicensed)
}

test "an earlier stage's pump starts sooner, so that it can spare some water for a later one" {
  // From its latest start, the first pump has to run at nearly its full rate.
  var project = tanks(2, 2)
  for cell in 0..2 { add_site(edit project, cell, 100.0) }
  add_stage(edit project, [0], 98.05, 8, 8)
  add_stage(edit project, [1], 99.7, 10, 10)
  add_licence(edit project, [(0, 2400.0)])
  expect excesses(project, plan(project).runs) == [0.0, 0.0]
}

fn with_one_speed(take project: Project) -> Project {
  for edit site in project.sites { site.bore.least_rate = site.bore.capacity }
  project
}

fn dates_of(schedule: Schedule) -> List<(Int, Int, Int)> {
  schedule.runs.map(run => (run.site, run.start, run.stop)).sorted()
}

test "a strong one-speed pump that runs briefly comes before two weak ones" {
  var project = tanks(1, 3)
  for capacity in [50.0, 50.0, 300.0] { add_site(edit project, 0, capacity) }
  add_stage(edit project, [0], 91.5, 10, 15)
  add_licence(edit project, [(0, 10_000.0)])
  expect dates_of(plan(with_one_speed(project))) == [(2, 7, 10)]
}

test "a one-speed pump rests through a year that has no water for it" {
  var project = tanks(1, 1)
  add_site(edit project, 0, 100.0)
  add_stage(edit project, [0], 95.5, 15, 18)
  add_licence(edit project, [(0, 3000.0), (5, 999.0), (10, 2000.0)])
  expect dates_of(plan(with_one_speed(project))) == [(0, 2, 5), (0, 13, 15)]
}

test "a one-speed pump gives up some of its water so that another can run" {
  // The strong pump can take 4,500 cubic metres by the stage's start, or 3,000 beside the other.
  // Pumps that are added for one stage start together, so it's the stop that differs.
  var project = tanks(1, 2)
  for capacity in [150.0, 70.0] { add_site(edit project, 0, capacity) }
  add_stage(edit project, [0], 94.95, 3, 6)
  add_licence(edit project, [(0, 5100.0)])
  expect dates_of(plan(with_one_speed(project))) == [(0, 0, 2), (1, 0, 3)]
}

test "a stage isn't dried by a one-speed pump whose every step would exceed the licence" {
  var project = tanks(1, 1)
  add_site(edit project, 0, 100.0)
  add_stage(edit project, [0], 99.5, 10, 15)
  (grant, runs) = each((999.999, 0), (1000.0, 1))
  add_licence(edit project, [(0, grant)])
  expect plan(with_one_speed(project)).runs.size == runs
}

test "a one-speed pump runs on for a later stage, as far as the licence lets it" {
  var project = tanks(1, 3)
  for _ in 0..2 { add_site(edit project, 0, 100.0) }
  add_stage(edit project, [0], 96.5, 6, 8)
  add_stage(edit project, [0], 92.5, 15, 16)
  add_licence(edit project, [(0, each(8000.0, 9500.0, 13_000.0))])
  expect plan(with_one_speed(project)).runs == [Run { site: 0, stage: 0, start: 2, stop: 10 }]
}

// One pump and some tanks, whose stages are just dried if the pump starts at site 0 and moves once,
// to site 1. Those two tanks have a stage each, or share one. Returns the tick of the move too.
fn tanks_for_a_move(edit rng: random.Rng) -> (Project, Int) {
  var project = tanks(2, 1)
  for cell in 0..2 { add_site(edit project, cell, spread(edit rng, 30.0, 300.0)) }
  move = rng.between(1, 12)
  (first, second) = (rng.between(move, 15), rng.between(16, 19))
  targets = [
    100.01 - F64(move) * project.sites[0].bore.capacity / 100.0,
    100.01 - F64(rng.between(1, second - move)) * project.sites[1].bore.capacity / 100.0,
  ]

  if rng.chance(0.3) {
    project.initial_levels[1] += targets[0] - targets[1]
    add_stage(edit project, [0, 1], targets[0], second, 20)
  } else {
    add_stage(edit project, [0], targets[0], first, rng.between(first, 20))
    add_stage(edit project, [1], targets[1], second, 20)
  }

  // These may look better than site 1, and yet be open for too short a time.
  for extra in 2..rng.between(2, 4) {
    add_site(edit project, 1, spread(edit rng, 30.0, 1000.0))
    project.sites[extra].opens = rng.below(20)
    project.sites[extra].closes = rng.between(project.sites[extra].opens + 1, 20)
  }

  (project, move)
}

fn expect_a_move_for_any_closing_date(seed: u32) {
  var rng = random.new(u64(seed))
  (drawn, move) = tanks_for_a_move(edit rng)
  var project = copy drawn
  for closes in move..=20 {
    project.sites[0].closes = closes
    expect not verdicts(project, plan(project)).has(false)
  }
}

test "if one move dries the stages, no later closing date prevents it" (seed: u32) {
  expect_a_move_for_any_closing_date(seed)
}

test "a move that only helps doesn't take the place of one that dries the stage" {
  expect_a_move_for_any_closing_date(each(663, 3374))
}

test "a closing date doesn't prevent a move that only helps a stage" {
  var project = tanks(2, 1)
  for cell in 0..2 { add_site(edit project, cell, 100.0) }
  project.sites[0].closes = each(4..21)
  add_stage(edit project, [0], 96.5, 8, 12)
  add_stage(edit project, [1], 80.0, 15, 18)
  expect (watch_stages(project, plan(project).runs, 20)[1].highest_level - 89.0).abs() < 1e-6
}

test "a pump goes first to a later stage's site, if that closes too soon to be second" {
  var project = tanks(2, 1)
  for cell in 0..2 { add_site(edit project, cell, 100.0) }
  project.sites[1].closes = each(6..21)
  add_stage(edit project, [0], 96.5, 12, 14)
  add_stage(edit project, [1], 94.5, 15, 18)
  expect verdicts(project, plan(project)) == [true, true]
}

// One or two sealed pits, with more sites than pumps, and a licence that may be tight. It's a Mine,
// because a water year can add a date to the calendar.
fn licensed_pits(seed: Int) -> Mine {
  var rng = random.new(u64(seed))
  pits = rng.between(1, 2)
  falls = [rng.between(2, 10), rng.between(4, 20)]

  // A pit falls by a metre for each 10 ML.
  needed = 10 * if pits == 1 { max(falls[0], falls[1]) } else { falls.sum() }
  var mine = copy two_pits
  grant = F64(rng.between(needed, 3 * needed / 2))
  mine.licence = mines.Licence { ml_per_year: [grant], first_month: rng.between(4, 12) }
  mine.pumps_owned = if rng.chance(0.7) { 1 } else { 2 }
  mine.recharge = :even(F64(200 * rng.below(2)))
  mine.sites = List.filled_by(3, i => {
    capacity = F64(rng.between(3, 25))
    mines.Site {
      name: "S{i}",
      at: (F64(500 * (i % pits) + 100 + 120 * i), 250.0),
      capacity_l_per_s: capacity,
      min_l_per_s: capacity * F64(rng.below(3)) / 2.0,
    }
  })

  mine.stages = List.filled_by(2, i => {
    (first, east) = (rng.between(2, 4) + 3 * i, F64(500 * (i % pits)))
    mines.Stage {
      name: "G{i}",
      start: date_after(30 * first),
      end: date_after(30 * (first + rng.below(3))),
      floor_m: F64(102 - falls[i]),
      outline: [(east + 150.0, 150.0), (east + 350.0, 150.0), (east + 350.0, 350.0)],
    }
  })

  mine
}

// The search by stages misses only about one such mine in 300, so these two tests take a stretch of
// seeds that has each kind of miss.
test "no stage is wet if the plan with no licence, or with no least rates, would dry them all" {
  mine = licensed_pits(each(1200..1900))
  project = mine.load()
  if excesses(project, plan(project).runs) == [0.0, 0.0] { return }
  sites = mine.sites.map(site => mines.Site { ..site, min_l_per_s: 0.0 })
  for easier in [Mine { ..mine, licence: none }.load(), Mine { ..mine, sites }.load()] {
    ticks =
      easier.dates.map(date => project.dates.find(date) else panic("a licence only adds dates"))
    runs =
      plan(easier).runs.map(run => Run { ..run, start: ticks[run.start], stop: ticks[run.stop] })
    expect excesses(project, runs) != [0.0, 0.0]
  }
}

test "a stage isn't left wet if an earlier run could dry it by going on" {
  project = licensed_pits(each(1200..1900)).load()
  var earlier = Schedule(project.pumps_owned)
  dry_stage_within_licence(project, 0, edit earlier)
  for i, run in earlier.runs {
    can_dry = ticks_from(run.stop, project.dates.size).any(stop => {
      var longer = copy earlier
      longer.prolong(i, stop)
      excesses(project, longer.runs) == [0.0, 0.0]
    })

    if can_dry { expect excesses(project, plan(project).runs) == [0.0, 0.0] }
  }
}

test "a borrowed plan's runs stop as soon as they can too" {
  expect_no_run_to_be_too_long(
    licensed_pits(each(1332, 2662, 2670, 2847, 7836, 9587, 10034)).load()
  )
}

test "a pump that goes first to a closing site doesn't wait for its own to open" {
  var project = tanks(2, 1)
  for cell in 0..2 { add_site(edit project, cell, 100.0) }
  (project.sites[0].opens, project.sites[1].closes) = (2, each(8..21))
  add_stage(edit project, [0], 96.5, 12, 14)
  add_stage(edit project, [1], 92.5, 15, 18)
  expect verdicts(project, plan(project)) == [true, true]
}

test "a move isn't lost because a site that closes later would take too much of the licence" {
  var project = tanks(2, 1)
  for cell in 0..2 { add_site(edit project, cell, 518.4) }
  project.sites[0].closes = each(5..9)
  add_stage(edit project, [1], 91.0, 3, 3)
  add_stage(edit project, [0], 86.0, 5, 7)
  add_licence(edit project, [(0, 25_000.0)])
  expect excesses(project, plan(project).runs) == [0.0, 0.0]
}
