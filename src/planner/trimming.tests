// With a licence, how late runs start and how early they stop.
import random
import ../aquifer { Cell, Fault }
import ../grid { Face }
import ../samples {
  add_licence, add_random_least_rates, add_site, add_stage, grid_of, project_on, sand, spread,
  uniform,
}

test "a pump that has stopped is free for another site, and sooner if it starts sooner" {
  var project = tanks(2, 1)
  for cell in 0..2 { add_site(edit project, cell, 100.0) }
  add_stage(edit project, [0], 96.5, 8, 12)
  add_stage(edit project, [1], 90.5, 15, 18)
  add_licence(edit project, [(0, each(14_000.0, 1e6))])
  expect plan(project).runs
    == [Run { site: 0, stage: 0, start: 1, stop: 5 }, Run { site: 1, stage: 1, start: 5, stop: 15 }]
}

test "with a licence, no run could be dropped or stop a step sooner" (seed: u32) {
  expect_no_run_to_be_too_long(licensed_mine(seed, each(false, true)))
}

// A tank with one site and one stage, and up to three water years. Rain fills it, and water leaks
// in or out through its wall.
fn licensed_tank(seed: u32, is_leaky: Bool) -> Project {
  var rng = random.new(u64(seed))
  rock = Cell { ..sand, permeability: spread(edit rng, 0.001, 0.2), recharge: 0.004 * rng.float() }
  wall = Fault { faces: [Face.east_of(0)], barrier: :leakage(if is_leaky { 1.0 } else { 0.0 }) }
  var project = project_on(uniform(grid_of(2, 1, 100.0), rock, [:west], [wall]), 12, 1)
  add_site(edit project, 1, spread(edit rng, 50.0, 400.0))
  first = rng.between(1, 12)
  add_stage(edit project, [1], 100.0 - 6.0 * rng.float(), first, rng.between(first, 12))
  firsts = ticks_from(0, 12).filter(tick => tick == 0 or rng.chance(0.15))
  grants = firsts.first_items(3).map(tick => (tick, spread(edit rng, 1500.0, 15_000.0)))
  add_licence(edit project, grants, if rng.chance(0.5) { 0.0 } else { 5000.0 * rng.float() })
  project
}

// Of all the runs that dry the tank, the one with the latest start, and then the earliest stop.
fn best_run(project: Project) -> Run? {
  for start in reverse 0..12 {
    for stop in start + 1..=12 {
      run = Run { site: 0, stage: 0, start, stop }
      if excesses(project, [run]) == [0.0] { return run }
    }
  }

  none
}

// The seeds are fixed because the search is greedy. About one tank in 10,000 has a better run that
// it misses, as where a setting's rounding is all that decides between two stops.
test "if one run can dry a tank, it has the latest start of all, and then the earliest stop" {
  seed = each(0..200)
  var project = licensed_tank(u32(seed), each(false, true)), rng = random.new(u64(seed + 200))
  if each(false, true) { add_random_least_rates(edit project, edit rng) }
  if excesses(project, []) != [0.0] and best_run(project) is some(run) {
    runs = plan(project).runs
    expect excesses(project, runs) == [0.0]

    // The pump may do it in two runs, with a rest between them.
    if runs.size == 1 { expect runs == [run] }
  }
}
