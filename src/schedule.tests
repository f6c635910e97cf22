fn spans(schedule: Schedule) -> List<(Int, Int)> { schedule.runs.map(run => (run.start, run.stop)) }

test "a run waits for a pump to come free" {
  var schedule = Schedule(1)
  schedule.add(Run { site: 0, stage: 0, start: 2, stop: 5 })
  schedule.add(Run { site: 1, stage: 0, start: 0, stop: 9 })
  schedule.add(Run { site: 2, stage: 0, start: 0, stop: 9 })
  expect spans(schedule) == [(2, 5), (5, 9), (9, 9)]

  schedule.stop_by(0, 3)
  schedule.bring_forward(1, 0)
  schedule.drop_empty_runs()
  expect spans(schedule) == [(2, 3), (3, 9)]

  schedule.delay(0, 7)
  schedule.delay(1, 7)
  expect spans(schedule) == [(3, 3), (7, 9)]
}

test "a run goes on until its pump is due elsewhere, and takes in the runs that adjoin it" {
  var schedule = Schedule(1)
  for (site, start, stop) in [(0, 4, 5), (0, 0, 2), (0, 2, 4), (1, 8, 9), (0, 5, 6)] {
    schedule.add(Run { site, stage: 0, start, stop })
  }

  schedule.join_runs()
  schedule.drop_empty_runs()
  expect spans(schedule) == [(0, 6), (8, 9)]
  schedule.prolong(0, 12)
  schedule.prolong(1, 12)
  expect spans(schedule) == [(0, 8), (8, 12)]
}

type Small = Int where 0 <= it <= 5

type Change =
  | add(Small, Small, Small)
  | sooner(Small, Small)
  | later(Small, Small)
  | stop(Small, Small)
  | cancel(Small)
  | longer(Small, Small)
  | join

test "a site never has two pumps at once" (owned: Small, changes: List<Change>) {
  var schedule = Schedule(owned)
  for change in changes {
    size = schedule.runs.size
    match change {
      :add(site, start, stop) => schedule.add(Run { site: site % 2, stage: 0, start, stop })
      :sooner(index, tick) => if index < size { schedule.bring_forward(index, tick) }
      :later(index, tick) => if index < size { schedule.delay(index, tick) }
      :stop(index, tick) => if index < size { schedule.stop_by(index, tick) }
      :cancel(index) => if index < size { schedule.cancel(index) }
      :longer(index, tick) => if index < size { schedule.prolong(index, tick) }
      :join => schedule.join_runs()
    }

    for tick in 0..6 {
      sites = schedule.runs.filter(run => run.covers(tick)).map(run => run.site)
      expect Set.of(sites).size == sites.size
    }
  }
}

test "a fleet of the most that run at once holds every run, and a smaller one doesn't" (
  wanted: List<(Small, Small, Small)>,
) {
  var schedule = Schedule(6)
  for (site, start, stop) in wanted { schedule.add(Run { site, stage: 0, start, stop }) }
  most = schedule.most_running()
  expect schedule.with_fleet(most).runs == schedule.runs
  if most > 0 { expect schedule.with_fleet(most - 1).runs != schedule.runs }
}
