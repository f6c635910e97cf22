// With a licence, looking for the dates that serve a wet stage best, for planned runs and new ones.
part of planner

// Tries each change on the runs in hand together, and then on every run alone, and keeps all those
// that help.
fn Job.retime(self, current: Trial) -> Trial {
  claim if succeeds { result.schedule.owned == current.schedule.owned }

  var best = copy current
  for group in groups_to_try(current.schedule, @runs_in_hand(current.schedule)) {
    for change in Change.all {
      if @is_dry(best) { return best }
      runs = group.map(i => best.schedule.runs[i])
      if runs.any(run => run.is_empty()) { break }
      if change is :handover and runs.all(run => best.schedule.waiting_for(run).is_empty()) {
        continue
      }

      best = @most_helpful([@tuned(best.schedule, group, change, best)], best) else continue
    }
  }

  best
}

// Tries the most promising spells in which a pump and a site are free, each from its best start,
// which may be late enough to spare an earlier stage. They run up to the stage's end, or its start.
fn Job.add_late_pump(self, schedule: Schedule, current: Trial) -> Trial? {
  claim if succeeds and result is some(trial) { trial.schedule.owned == schedule.owned }

  free = @free_spells(schedule)
  var spells = List<Run>()
  for stop in [@project.stages[@stage].last, @project.stages[@stage].first] {
    for run in @most_promising(schedule, parts_before(free, stop)) { spells.push_unique(run) }
  }

  options = parallel.map(spells, run => {
    @tuned(schedule.with_run(run), [schedule.runs.size], :start, current)
  })

  @most_helpful(options, current)
}

// The few of these spells in which a pump would help most with no licence.
fn Job.most_promising(self, schedule: Schedule, free: [Run]) -> List<Run> {
  unlimited = parallel.map(free, run => @attempt_unlimited(schedule.with_run(run)).watches[@stage])
  ranked = indexes_of(free).sorted_by(i => (unlimited[i].excess, unlimited[i].highest_level))
  ranked.first_items(shortlist_size).map(i => free[i])
}

// The runs that were added for the stage, or that go on into it.
fn Job.runs_in_hand(self, schedule: Schedule) -> List<Int> {
  schedule.live_runs().filter(i => {
    schedule.runs[i].stage == @stage or schedule.runs[i].stop > @project.stages[@stage].first
  })
}

// The groups of runs that a change is tried on: these together, and then every run alone, newest
// first.
fn groups_to_try(schedule: Schedule, together: [Int]) -> List<List<Int>> {
  var groups = schedule.live_runs().map(i => List.filled(1, i))
  if together.size > 1 { groups.push(copy together) }
  groups.reversed()
}

// A way to change the dates of some runs, given a tick.
type Change =
  | stop      // They stop then.
  | start     // They start then.
  | shift     // They start then, and keep their lengths.
  | handover  // They start as early as they could, and make way then for the runs that follow.

fn Job.changed(
  self,
  take schedule: Schedule,
  indexes: [Int],
  change: Change,
  tick: Int,
) -> Schedule {
  claim result.owned == old schedule.owned

  for index in indexes {
    run = schedule.runs[index]
    (start, stop) = match change {
      :stop => (run.start, tick)
      :start => (tick, max(run.stop, tick))
      :shift => (tick, tick + run.stop - run.start)
      :handover => (0, tick)
    }

    @set_dates(edit schedule, index, start, stop)
    if change is :handover {
      for next in schedule.waiting_for(run) {
        @set_dates(edit schedule, next, tick, schedule.runs[next].stop)
      }
    }
  }

  schedule
}

// Gives a run as much of these dates as its site and the fleet allow.
fn Job.set_dates(self, edit schedule: Schedule, index: Int, start: Int, stop: Int) {
  claim schedule.owned == old schedule.owned

  longest = @longest_run(schedule.runs[index].site)
  schedule.bring_forward(index, max(start, longest.start))
  schedule.prolong(index, min(stop, longest.stop))
  schedule.delay(index, start)
  schedule.stop_by(index, stop)
}

// Makes a change with the tick that serves the stage best, of a sample and then of those near it.
fn Job.tuned(self, schedule: Schedule, indexes: [Int], change: Change, current: Trial) -> Schedule {
  claim if succeeds { result.owned == schedule.owned }

  runs = indexes.map(index => schedule.runs[index])
  first = runs.map(run => run.start).min() else panic("there's a run to change")
  last = runs.map(run => run.stop).max() else panic("there's a run to change")
  (earliest, latest) = match change {
    :stop => (first, @until())
    :start | :handover => (0, last)
    :shift => (0, @project.stages[@stage].last)
  }

  var low = earliest, high = latest
  loop {
    stride = (high + 1 - low).ceil_div(max_probes)
    var ticks = List.filled_by((high - low) / stride + 1, i => high - i * stride)

    // Many ticks give the same runs, where there's no room to go that far.
    ticks.dedup_by(
      tick => @changed(copy schedule, indexes, change, tick).runs.filter(run => not run.is_empty())
    )
    scores = parallel.map(ticks, tick => {
      @score(@near(current).attempt(@changed(schedule, indexes, change, tick)), current)
    })

    best = ticks[scores.find_min_by(score => score) else panic("there's a tick to try")]
    if stride == 1 { return @changed(schedule, indexes, change, best) }
    (low, high) = (max(low, best - stride + 1), min(high, best + stride - 1))
  }
}
