// With a licence, letting an earlier stage's runs go on for a later one.
import ../aquifer { Cell }
import ../samples { add_licence, add_site, add_stage, grid_of, project_on, sand, uniform }

test "a run that has stopped goes on for a later stage, before another is added" {
  var project = tanks(1, 3)
  for _ in 0..2 { add_site(edit project, 0, 100.0) }
  add_stage(edit project, [0], 96.5, 6, 8)
  add_stage(edit project, [0], 92.5, 15, 16)
  add_stage(edit project, [0], 99.0, 18, 20)
  add_licence(edit project, [(0, 1e6)])
  expect plan(project).runs == [Run { site: 0, stage: 0, start: 2, stop: 10 }]
}

test "a site that has been left is free for a new run, when running on would waste the water" {
  // The rain raises the water by a metre in each step, and the pump takes away three.
  var project = project_on(uniform(grid_of(1, 1, 100.0), Cell { ..sand, recharge: 0.01 }), 20, 1)
  add_site(edit project, 0, 300.0)
  add_stage(edit project, [0], 96.5, 2, 2)
  add_stage(edit project, [0], 105.5, 20, 20)
  add_licence(edit project, [(0, 6000.0), (5, 0.0), (10, 9000.0)])
  expect plan(project).runs == [
    Run { site: 0, stage: 0, start: 0, stop: 2 },
    Run { site: 0, stage: 1, start: 17, stop: 20 },
  ]
}

test "a one-speed pump runs on for a later stage, as far as the licence lets it" {
  var project = tanks(1, 3)
  for _ in 0..2 { add_site(edit project, 0, 100.0) }
  add_stage(edit project, [0], 96.5, 6, 8)
  add_stage(edit project, [0], 92.5, 15, 16)
  add_licence(edit project, [(0, each(8000.0, 9500.0, 13_000.0))])
  expect plan(with_one_speed(project)).runs == [Run { site: 0, stage: 0, start: 2, stop: 10 }]
}

test "a stage isn't left wet if an earlier run could dry it by going on" {
  project = licensed_pits(each(seeds_with_misses)).load()
  var earlier = Schedule(project.pumps_owned)
  dry_stage_within_licence(project, 0, edit earlier)
  for i, run in earlier.runs {
    can_dry = ticks_from(run.stop, project.dates.size).any(stop => {
      var longer = copy earlier
      longer.prolong(i, stop)
      excesses(project, longer.runs) == [0.0, 0.0]
    })

    if can_dry { expect excesses(project, plan(project).runs) == [0.0, 0.0] }
  }
}
