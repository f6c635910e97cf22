// Pumps that can't be turned down to the licence.
import ../forecast { Forecast }
import ../project { Well }
import ../samples { add_licence, add_site, add_stage }

fn dates_of(schedule: Schedule) -> List<(Int, Int, Int)> {
  schedule.runs.map(run => (run.site, run.start, run.stop)).sorted()
}

test "a strong one-speed pump that runs briefly comes before two weak ones" {
  var project = tanks(1, 3)
  for capacity in [50.0, 50.0, 300.0] { add_site(edit project, 0, capacity) }
  add_stage(edit project, [0], 91.5, 10, 15)
  add_licence(edit project, [(0, 10_000.0)])
  expect dates_of(plan(with_one_speed(project))) == [(2, 7, 10)]
}

test "a one-speed pump rests through a year that has no water for it" {
  var project = tanks(1, 1)
  add_site(edit project, 0, 100.0)
  add_stage(edit project, [0], 95.5, 15, 18)
  add_licence(edit project, [(0, 3000.0), (5, 999.0), (10, 2000.0)])
  expect dates_of(plan(with_one_speed(project))) == [(0, 2, 5), (0, 13, 15)]
}

test "a one-speed pump gives up some of its water so that another can run" {
  // The strong pump can take 4,500 cubic metres by the stage's start, or 3,000 beside the other.
  // Pumps that are added for one stage start together, so it's the stop that differs.
  var project = tanks(1, 2)
  for capacity in [150.0, 70.0] { add_site(edit project, 0, capacity) }
  add_stage(edit project, [0], 94.95, 3, 6)
  add_licence(edit project, [(0, 5100.0)])
  expect dates_of(plan(with_one_speed(project))) == [(0, 0, 2), (1, 0, 3)]
}

test "a stage isn't dried by a one-speed pump whose every step would exceed the licence" {
  var project = tanks(1, 1)
  add_site(edit project, 0, 100.0)
  add_stage(edit project, [0], 99.5, 10, 15)
  (grant, runs) = each((999.999, 0), (1000.0, 1))
  add_licence(edit project, [(0, grant)])
  expect plan(with_one_speed(project)).runs.size == runs
}

test "with least rates, a plan keeps to the licence and turns no pump down too far" (seed: u32) {
  project = licensed_mine(seed, true)
  Forecast { schedule, pumped, accounts, .. } = Forecast(project)
  expect accounts.all(year => year.pumped <= year.allowed)
  for i, run in schedule.runs {
    bore = project.sites[run.site].bore
    watched = Project { ..project, wells: [Well { name: "bore", cell: bore.cell }] }
    levels =
      simulation.outcome(watched, schedule, accounts.map(year => year.setting)).well_levels[0]
    for tick in run.start..run.stop {
      expect pumped.rates[i][tick] >= min(bore.least_rate, bore.rate(levels[tick + 1]))
    }
  }
}
