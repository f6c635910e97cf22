import ./aquifer { Cell, Fault }
import ./grid { Face }
import ./samples { add_site, add_stage, grid_of, project_on, sand, uniform }

// A row of sealed cells, over 20 steps. A pump of 100 lowers its own cell by a metre in each step.
fn tanks(count: Int, pumps_owned: Size) -> Project {
  walls = Fault { faces: List.filled_by(count - 1, i => Face.east_of(i)), leakage: 0.0 }
  project_on(uniform(grid_of(count, 1, 100.0), sand, faults: [walls]), 20, pumps_owned)
}

fn sites_of(schedule: Schedule) -> List<Int> { schedule.runs.map(run => run.site) }

fn verdicts(project: Project, schedule: Schedule) -> List<Bool> {
  watches = watch_stages(project, schedule.runs, project.last_tick())
  watches.map(watch => watch.is_dry)
}

test "a stage that's dry already gets no pump" {
  var project = tanks(1, 3)
  add_site(edit project, 0, 100.0)
  add_stage(edit project, [0], 100.0, 10, 15)
  expect plan(project).runs.is_empty()
}

test "pumps are added strongest first, until the stage is dry" {
  var project = tanks(1, 9)
  for capacity in [100.0, 300.0, 50.0, 200.0] { add_site(edit project, 0, capacity) }
  add_stage(edit project, [0], 55.0, 10, 15)
  schedule = plan(project)
  expect sites_of(schedule) == [1, 3] and verdicts(project, schedule) == [true]
}

test "a near site is chosen over a far one" {
  var project = project_on(uniform(grid_of(15, 1, 100.0), sand), 20, 3)
  for cell in [14, 2, 8] { add_site(edit project, cell, 500.0) }
  add_stage(edit project, [0], 99.0, 10, 15)
  expect sites_of(plan(project)) == [1]
}

test "a pump that can't reach the stage isn't wasted on it" {
  var project = tanks(2, 3)
  add_site(edit project, 1, 900.0)
  add_site(edit project, 0, 900.0, intake: 100.0)
  add_stage(edit project, [0], 90.0, 10, 15)
  expect plan(project).runs.is_empty()
}

test "with too few pumps the stage stays wet, and gets the best of them" {
  var project = tanks(1, 1)
  for capacity in [100.0, 300.0, 200.0] { add_site(edit project, 0, capacity) }
  add_stage(edit project, [0], 55.0, 10, 15)
  schedule = plan(project)
  expect sites_of(schedule) == [1] and verdicts(project, schedule) == [false]
}

test "a pump goes on to another site when its own closes" {
  var project = tanks(1, 1)
  for capacity in [300.0, 100.0] { add_site(edit project, 0, capacity) }
  project.sites[0].closes = 5
  add_stage(edit project, [0], 85.5, 5, 6)
  add_stage(edit project, [0], 80.5, 10, 15)
  expect plan(project).runs
    == [Run { site: 0, stage: 0, start: 0, stop: 5 }, Run { site: 1, stage: 1, start: 5, stop: 15 }]
}

test "pumps start as late as still dries their stage" {
  var project = tanks(1, 3)
  for capacity in [100.0, 50.0] { add_site(edit project, 0, capacity) }
  add_stage(edit project, [0], 96.5, 10, 14)
  add_stage(edit project, [0], 89.75, 14, 18)
  expect plan(project).runs == [
    Run { site: 0, stage: 0, start: 6, stop: 18 },
    Run { site: 1, stage: 1, start: 9, stop: 18 },
  ]
}

test "a pump comes on during a stage that rain would flood" {
  var project = project_on(uniform(grid_of(1, 1, 100.0), Cell { ..sand, recharge: 0.01 }), 20, 1)
  add_site(edit project, 0, 100.0)
  add_stage(edit project, [0], 108.5, 2, 15)
  expect plan(project).runs == [Run { site: 0, stage: 0, start: 8, stop: 15 }]
}
