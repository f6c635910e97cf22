// Moves that don't depend on the day that a site closes.
import random
import ../samples { add_licence, add_site, add_stage, spread }

test "a closing date doesn't prevent a move that only helps a stage" {
  var project = tanks(2, 1)
  for cell in 0..2 { add_site(edit project, cell, 100.0) }
  project.sites[0].closes = each(4..21)
  add_stage(edit project, [0], 96.5, 8, 12)
  add_stage(edit project, [1], 80.0, 15, 18)
  expect (watch_stages(project, plan(project).runs, 20)[1].highest_level - 89.0).abs() < 1e-6
}

test "a pump goes first to a later stage's site, if that closes too soon to be second" {
  var project = tanks(2, 1)
  for cell in 0..2 { add_site(edit project, cell, 100.0) }
  project.sites[1].closes = each(6..21)
  add_stage(edit project, [0], 96.5, 12, 14)
  add_stage(edit project, [1], 94.5, 15, 18)
  expect verdicts(project, plan(project)) == [true, true]
}

test "a pump that goes first to a closing site doesn't wait for its own to open" {
  var project = tanks(2, 1)
  for cell in 0..2 { add_site(edit project, cell, 100.0) }
  (project.sites[0].opens, project.sites[1].closes) = (2, each(8..21))
  add_stage(edit project, [0], 96.5, 12, 14)
  add_stage(edit project, [1], 92.5, 15, 18)
  expect verdicts(project, plan(project)) == [true, true]
}

test "a move isn't lost because a site that closes later would take too much of the licence" {
  var project = tanks(2, 1)
  for cell in 0..2 { add_site(edit project, cell, 518.4) }
  project.sites[0].closes = each(5..9)
  add_stage(edit project, [1], 91.0, 3, 3)
  add_stage(edit project, [0], 86.0, 5, 7)
  add_licence(edit project, [(0, 25_000.0)])
  expect excesses(project, plan(project).runs) == [0.0, 0.0]
}

// One pump and some tanks, whose stages are just dried if the pump starts at site 0 and moves once,
// to site 1. Those two tanks have a stage each, or share one. Returns the tick of the move too.
fn tanks_for_a_move(edit rng: random.Rng) -> (Project, Int) {
  var project = tanks(2, 1)
  for cell in 0..2 { add_site(edit project, cell, spread(edit rng, 30.0, 300.0)) }
  move = rng.between(1, 12)
  (first, second) = (rng.between(move, 15), rng.between(16, 19))
  targets = [
    100.01 - F64(move) * project.sites[0].bore.capacity / 100.0,
    100.01 - F64(rng.between(1, second - move)) * project.sites[1].bore.capacity / 100.0,
  ]

  if rng.chance(0.3) {
    project.initial_levels[1] += targets[0] - targets[1]
    add_stage(edit project, [0, 1], targets[0], second, 20)
  } else {
    add_stage(edit project, [0], targets[0], first, rng.between(first, 20))
    add_stage(edit project, [1], targets[1], second, 20)
  }

  // These may look better than site 1, and yet be open for too short a time.
  for extra in 2..rng.between(2, 4) {
    add_site(edit project, 1, spread(edit rng, 30.0, 1000.0))
    project.sites[extra].opens = rng.below(20)
    project.sites[extra].closes = rng.between(project.sites[extra].opens + 1, 20)
  }

  (project, move)
}

fn expect_a_move_for_any_closing_date(take project: Project, move: Int) {
  for closes in move..=20 {
    project.sites[0].closes = closes
    expect not verdicts(project, plan(project)).has(false)
  }
}

test "if one move dries the stages, no later closing date prevents it" (seed: u32) {
  var rng = random.new(u64(seed))
  (project, move) = tanks_for_a_move(edit rng)
  expect_a_move_for_any_closing_date(project, move)
}

// Two tanks that share a stage, which is just dried by 12 steps at site 0 and then a move to
// site 1. The other two sites are in the second tank too, but are weaker and open only for a while.
data NearMiss {
  second_level: F64,
  floor: F64,
  sites: List<(F64, Int, Int)>,  // Each has a capacity, and opens and closes.
}

// `tanks_for_a_move` drew both of these.
const near_misses: List<NearMiss> = [
  NearMiss {
    second_level: 97.11956155839593,
    floor: 96.22725541033493,
    sites: [
      (48.189538247208894, 0, 20),
      (96.74353826870016, 0, 20),
      (66.93934859872427, 12, 15),
      (49.0410569423089, 9, 18),
    ],
  },
  NearMiss {
    second_level: 99.21873655227182,
    floor: 98.00862180694521,
    sites: [
      (33.34481827545658, 0, 20),
      (161.00573726633027, 0, 20),
      (44.82272138641577, 5, 17),
      (39.94058161855141, 8, 16),
    ],
  },
]

test "a move that only helps doesn't take the place of one that dries the stage" {
  drawn = each(near_misses)
  var project = tanks(2, 1)
  project.initial_levels[1] = drawn.second_level
  add_stage(edit project, [0, 1], drawn.floor - 2.0, 17, 20)
  for i, (capacity, opens, closes) in drawn.sites {
    add_site(edit project, min(i, 1), capacity)
    (project.sites[i].opens, project.sites[i].closes) = (opens, closes)
  }

  expect_a_move_for_any_closing_date(project, move: 12)
}
