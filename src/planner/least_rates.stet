// Fitting runs to a licence by cutting them short. Pumps whose least rates keep them from being
// turned down far enough have to run for less time.
part of planner

// Only least rates can overdraw a year, so other projects are spared the simulation.
fn Job.overdraws(self, schedule: Schedule) -> Bool {
  @project.has_least_rates() and @attempt(schedule).is_overdrawn()
}

// Leaves these runs just what they have from `start` up to `stop`.
fn clipped(take schedule: Schedule, indexes: [Int], start: Int, stop: Int) -> Schedule {
  claim result.owned == old schedule.owned

  schedule.delayed(indexes, start).stopped(indexes, stop)
}

// Ways to cut these runs to a stretch that the licence allows. The first reaches as far back from
// `wettest` as it can, and then as far on. The others do the same from the starts of earlier years.
fn Job.cuts(self, schedule: Schedule, indexes: [Int], wettest: Int) -> List<Schedule> {
  claim if succeeds { result.all(option => option.owned == schedule.owned) }

  first = indexes.map(index => schedule.runs[index].start).min() else return []
  last = indexes.map(index => schedule.runs[index].stop).max() else return []
  var cuts = List<Schedule>(), tick = wettest.clamp(first, last)
  loop {
    start = bisect(tick, first - 1, from => not @overdraws(clipped(schedule, indexes, from, tick)))
    stop = bisect(tick, last + 1, to => not @overdraws(clipped(schedule, indexes, start, to)))
    cuts.push(clipped(schedule, indexes, start, stop))
    earlier = @project.water_years().last_where(year => first < year.first <= min(start, tick - 1))
    tick = (earlier else return cuts).first
  }
}

// Ways to add a run that's too long for the licence. It's cut, or if it may share, the runs in hand
// are, or both. Whichever isn't cut may stop at the stage's wettest tick, to leave more water.
fn Job.ways_to_fit(
  self,
  schedule: Schedule,
  run: Run,
  wettest: Int,
  may_share: Bool,
) -> List<Schedule> {
  claim if succeeds { result.all(option => option.owned == schedule.owned) }

  whole = schedule.with_run(run)
  (in_hand, new) = (@runs_in_hand(schedule), List.filled(1, schedule.runs.size))
  alone = @cuts(whole, new, wettest)
  if in_hand.is_empty() or not may_share { return alone }
  alone
    + @cuts(whole.stopped(in_hand, wettest), new, wettest)
    + @cuts(whole, in_hand + new, wettest)
    + @cuts(whole.stopped(new, wettest), in_hand, wettest)
}

// Those ways, for each free spell that would overdraw the licence. Only the most promising may
// share.
fn Job.shortened_pumps(self, schedule: Schedule, wettest: Int) -> List<Schedule> {
  claim if succeeds { result.all(option => option.owned == schedule.owned) }

  free = @free_spells(schedule)
  is_too_long = parallel.map(free, run => @overdraws(schedule.with_run(run)))
  spells = indexes_of(free).filter(i => is_too_long[i]).map(i => free[i])
  promising = @most_promising(schedule, spells)
  var options = List<Schedule>()
  for ways in parallel.map(
    spells,
    run => @ways_to_fit(schedule, run, wettest, promising.has(run)),
  ) {
    options.extend(ways)
  }

  options
}

// The ways to try a later start for some runs, in order, given the schedule with them at their
// longest. If the licence can't afford that, they've been cut to fit it, and may do as well wholly
// after the dates that they have.
fn Job.ways_to_delay(self, longest: Schedule) -> List<Change> {
  if @overdraws(longest) { [:start, :shift] } else { [:start] }
}
