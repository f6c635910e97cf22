// What a licence adds to the search. Runs then share the water, so more pumping isn't always better
// for a stage, and a run's dates can't be found just by halving.
part of planner

// Lets these runs go on for as long as they could, newest first.
fn Job.prolonged(self, take schedule: Schedule, indexes: [Int]) -> Schedule {
  claim result.owned == old schedule.owned

  for index in reverse indexes {
    schedule.prolong(index, @longest_run(schedule.runs[index].site).stop)
  }

  schedule
}

// The planned runs stop as soon as the earlier stages allow. They go on for this stage before any
// other is added, unless that would cost a stage.
fn Job.run_on_before_adding(self, current: Trial) -> Trial? {
  claim if succeeds and result is some(trial) { trial.schedule.owned == current.schedule.owned }

  longer = @attempt(@prolonged(current.schedule, current.schedule.live_runs()))
  if longer.is_overdrawn() { return @run_on_short_of_overdraft(current, longer.schedule) }
  if @does_as_well(longer, current) { longer } else { none }
}

// Stops a run by this tick, if the stages then do as well as in `goal`.
fn Job.stopped_by(self, schedule: Schedule, index: Int, tick: Int, goal: Trial) -> Schedule? {
  var shorter = schedule.stopped([index], tick)
  if shorter.runs[index].is_empty() { shorter.cancel(index) }
  if @works(shorter, goal) { shorter } else { none }
}

// Stops each run as soon as the stages do as well as in `goal`, newest first. That frees water for
// the others, so it goes on until none could be dropped or stop a step sooner.
fn Job.stop_early(self, edit schedule: Schedule, goal: Trial) {
  claim schedule.owned == old schedule.owned

  job = @near(@attempt(schedule))
  var unsettled = schedule.live_runs()
  while not unsettled.is_empty() {
    for index in reverse unsettled {
      run = schedule.runs[index]
      stops = ticks_from(run.start, run.stop)
      shorter =
        first_found(stops, tick => job.stopped_by(schedule, index, tick, goal)) else continue
      schedule = shorter.with_fleet(schedule.owned)
    }

    live = schedule.live_runs()
    can_stop = parallel.map(live, index => {
      run = schedule.runs[index]
      [run.stop - 1, run.start].any(tick => job.stopped_by(schedule, index, tick, goal) is not none)
    })

    unsettled = indexes_of(live).filter(i => can_stop[i]).map(i => live[i])
  }
}

// Gives a run as much of these dates as its site and the fleet allow.
fn Job.set_dates(self, edit schedule: Schedule, index: Int, start: Int, stop: Int) {
  claim schedule.owned == old schedule.owned

  longest = @longest_run(schedule.runs[index].site)
  schedule.bring_forward(index, max(start, longest.start))
  schedule.prolong(index, min(stop, longest.stop))
  schedule.delay(index, start)
  schedule.stop_by(index, stop)
}

// A way to change the dates of some runs, given a tick.
type Change =
  | stop      // They stop then.
  | start     // They start then.
  | shift     // They start then, and keep their lengths.
  | handover  // They start as early as they could, and make way then for the runs that follow.

fn Job.changed(
  self,
  take schedule: Schedule,
  indexes: [Int],
  change: Change,
  tick: Int,
) -> Schedule {
  claim result.owned == old schedule.owned

  for index in indexes {
    run = schedule.runs[index]
    (start, stop) = match change {
      :stop => (run.start, tick)
      :start => (tick, max(run.stop, tick))
      :shift => (tick, tick + run.stop - run.start)
      :handover => (0, tick)
    }

    @set_dates(edit schedule, index, start, stop)
    if change is :handover {
      for next in schedule.waiting_for(run) {
        @set_dates(edit schedule, next, tick, schedule.runs[next].stop)
      }
    }
  }

  schedule
}

// Lower is better. Until the licence is kept, all that counts is the overdraft, and then until the
// earlier stages are spared, how wet they are.
fn Job.score(self, trial: Trial, current: Trial) -> (Int, F64) {
  if @is_allowed(trial, current) { return (0, trial.watches[@stage].excess) }
  if trial.is_overdrawn() { return (2, trial.overdraft()) }
  (1, trial.watches[..@stage].sum(watch => watch.excess))
}

// Makes a change with the tick that serves the stage best, of a sample and then of those near it.
fn Job.tuned(self, schedule: Schedule, indexes: [Int], change: Change, current: Trial) -> Schedule {
  claim if succeeds { result.owned == schedule.owned }

  runs = indexes.map(index => schedule.runs[index])
  first = runs.map(run => run.start).min() else panic("there's a run to change")
  last = runs.map(run => run.stop).max() else panic("there's a run to change")
  (earliest, latest) = match change {
    :stop => (first, @until())
    :start | :handover => (0, last)
    :shift => (0, @project.stages[@stage].last)
  }

  var low = earliest, high = latest
  loop {
    stride = (high + 1 - low).ceil_div(max_probes)
    var ticks = List.filled_by((high - low) / stride + 1, i => high - i * stride)

    // Many ticks give the same runs, where there's no room to go that far.
    ticks.dedup_by(
      tick => @changed(copy schedule, indexes, change, tick).runs.filter(run => not run.is_empty())
    )
    scores = parallel.map(ticks, tick => {
      @score(@near(current).attempt(@changed(schedule, indexes, change, tick)), current)
    })

    best = ticks[scores.find_min_by(score => score) else panic("there's a tick to try")]
    if stride == 1 { return @changed(schedule, indexes, change, best) }
    (low, high) = (max(low, best - stride + 1), min(high, best + stride - 1))
  }
}

// The runs that were added for the stage, or that go on into it.
fn Job.runs_in_hand(self, schedule: Schedule) -> List<Int> {
  schedule.live_runs().filter(i => {
    schedule.runs[i].stage == @stage or schedule.runs[i].stop > @project.stages[@stage].first
  })
}

// The groups of runs that a change is tried on: these together, and then every run alone, newest
// first.
fn groups_to_try(schedule: Schedule, together: [Int]) -> List<List<Int>> {
  var groups = schedule.live_runs().map(i => List.filled(1, i))
  if together.size > 1 { groups.push(copy together) }
  groups.reversed()
}

// Tries each change on the runs in hand together, and then on every run alone, and keeps all those
// that help.
fn Job.retime(self, current: Trial) -> Trial {
  claim if succeeds { result.schedule.owned == current.schedule.owned }

  var best = copy current
  for group in groups_to_try(current.schedule, @runs_in_hand(current.schedule)) {
    for change in Change.all {
      if @is_dry(best) { return best }
      runs = group.map(i => best.schedule.runs[i])
      if runs.any(run => run.is_empty()) { break }
      if change is :handover and runs.all(run => best.schedule.waiting_for(run).is_empty()) {
        continue
      }

      best = @most_helpful([@tuned(best.schedule, group, change, best)], best) else continue
    }
  }

  best
}

// The few of these spells in which a pump would help most with no licence.
fn Job.most_promising(self, schedule: Schedule, free: [Run]) -> List<Run> {
  unlimited = parallel.map(free, run => @attempt_unlimited(schedule.with_run(run)).watches[@stage])
  ranked = indexes_of(free).sorted_by(i => (unlimited[i].excess, unlimited[i].highest_level))
  ranked.first_items(shortlist_size).map(i => free[i])
}

// Tries the most promising spells in which a pump and a site are free, each from its best start,
// which may be late enough to spare an earlier stage. They run up to the stage's end, or its start.
fn Job.add_late_pump(self, schedule: Schedule, current: Trial) -> Trial? {
  claim if succeeds and result is some(trial) { trial.schedule.owned == schedule.owned }

  free = @free_spells(schedule)
  var spells = List<Run>()
  for stop in [@project.stages[@stage].last, @project.stages[@stage].first] {
    for run in @most_promising(schedule, parts_before(free, stop)) { spells.push_unique(run) }
  }

  options = parallel.map(spells, run => {
    @tuned(schedule.with_run(run), [schedule.runs.size], :start, current)
  })

  @most_helpful(options, current)
}

// Runs that would cost a stage by going on to the end may still dry this one by going part of the
// way. The search can miss that, once it has given their pumps or their water to other sites.
fn Job.run_on_as_last_resort(self, outset: Trial) -> Trial? {
  claim if succeeds and result is some(trial) { trial.schedule.owned == outset.schedule.owned }

  for group in groups_to_try(outset.schedule, outset.schedule.live_runs()) {
    at_best = @attempt_unlimited(@prolonged(copy outset.schedule, group))
    if not @is_dry(at_best) { continue }
    longer = @attempt(@tuned(outset.schedule, group, :stop, outset))
    if @is_dry(longer) and @is_allowed(longer, outset) { return longer }
  }

  none
}

// Returns the schedule if the stages do as well as in `goal`. Otherwise it looks
// for a stop that these runs could share so that they do, without using more pumps at once.
fn Job.made_to_work(self, schedule: Schedule, indexes: [Int], goal: Trial) -> Schedule? {
  claim if succeeds and result is some(working) { working.owned == schedule.owned }

  var trial = @attempt_against(schedule, goal.watches)
  if @does_as_well(trial, goal) { return schedule }
  years = @project.water_years()
  longest = @prolonged(schedule.with_fleet(schedule.most_running()), indexes)
  var stop = try indexes.map(index => schedule.runs[index].stop).max()
  var low = 0, high = try indexes.map(index => longest.runs[index].stop).max()
  while not @does_as_well(trial, goal) {
    failed = indexes_of(@project.stages[..=@stage])
      .find_where(i => not is_no_worse(trial.watches[i], goal.watches[i]))
    wettest = trial.watches[failed else @stage].highest_tick
    if trial.is_overdrawn() {
      high = min(high, min(stop, years[trial.accounts().size - 1].stop) - 1)
    } else if wettest > stop {
      low = stop + 1
    } else {
      // Stopping sooner can only help by raising the setting of the year that leads up to that.
      year = try years.find_where(year => year.first < wettest <= year.stop)
      if trial.accounts()[year].setting == full { return none }
      (low, high) = (max(low, wettest), min(high, min(stop, years[year].stop) - 1))
    }

    if low > high { return none }
    stop = (low + high) / 2
    trial = @near(trial).attempt_against(longest.stopped(indexes, stop), goal.watches)
  }

  trial.schedule.with_fleet(schedule.owned)
}

// The search starts everything early. To spare the aquifer, the old runs go back toward their old
// starts, and the new ones start together as late as they can.
fn Job.start_late_within_licence(self, edit schedule: Schedule, old_starts: [Int], goal: Trial) {
  claim schedule.owned == old schedule.owned

  for i, start in reverse old_starts {
    if @put_back(edit schedule, i, start, goal) { continue }

    // It may still go all the way back, with another stop.
    @delay_within_licence(edit schedule, [i], start, goal)
  }

  added = added_runs(schedule, old_starts)
  @delay_within_licence(edit schedule, added, @project.stages[@stage].last, goal)
}

// Gives these runs the latest start, up to `limit`, that does as well as `goal` with some stop. If
// they can't share a start, each gets its own.
fn Job.delay_within_licence(
  self,
  edit schedule: Schedule,
  indexes: [Int],
  limit: Int,
  goal: Trial,
) {
  claim schedule.owned == old schedule.owned

  group = schedule.live_runs().filter(index => indexes.has(index))
  first = group.map(index => schedule.runs[index].start).min() else return
  if first >= limit { return }
  in_use = schedule.with_fleet(schedule.most_running())

  // A start that's too late with all the water and the longest runs is too late with less.
  longest = @prolonged(in_use, group)
  bound = bisect(first, limit + 1, tick => {
    @does_as_well(@attempt_unlimited(@changed(longest, group, :start, tick)), goal)
  })

  changes = @ways_to_delay(longest)
  latest = first_found(ticks_from(first, bound + 1).reversed(), tick => {
    for change in changes {
      later = @made_to_work(@changed(in_use, group, change, tick), group, goal)
      if later is not none { return later }
    }

    none
  })

  if latest is some(later) {
    schedule = later.with_fleet(schedule.owned)
  } else if group.size > 1 {
    for index in reverse group { @delay_within_licence(edit schedule, [index], limit, goal) }
  }
}
