// With a licence, finding other dates for a stage that would be wet.
import ../samples { add_licence, add_site, add_stage }

test "an earlier stage's pump starts sooner, so that it can spare some water for a later one" {
  // From its latest start, the first pump has to run at nearly its full rate.
  var project = tanks(2, 2)
  for cell in 0..2 { add_site(edit project, cell, 100.0) }
  add_stage(edit project, [0], 98.05, 8, 8)
  add_stage(edit project, [1], 99.7, 10, 10)
  add_licence(edit project, [(0, 2400.0)])
  expect excesses(project, plan(project).runs) == [0.0, 0.0]
}

test "a stage isn't left wet if stopping one run sooner would dry it at no cost" (seed: u32) {
  project = licensed_mine(seed, each(false, true))
  var schedule = Schedule(project.pumps_owned)
  for stage in 0..project.stages.size {
    dry_stage_within_licence(project, stage, edit schedule)
    planned = excesses(project, schedule.runs)
    for i, run in schedule.runs {
      for stop in run.start..run.stop {
        shorter = excesses(project, schedule.stopped([i], stop).runs)
        is_free = every earlier in 0..stage { shorter[earlier] <= planned[earlier] }
        expect not (is_free and shorter[stage] == 0.0 and planned[stage] > 0.0)
      }
    }
  }
}
