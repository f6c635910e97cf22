// With a licence, starting runs later and stopping them sooner, at no cost to any stage. More
// pumping isn't always better then, so these dates can't be found just by halving.
part of planner

// The search starts everything early. To spare the aquifer, the old runs go back toward their old
// starts, and the new ones start together as late as they can.
fn Job.start_late_within_licence(self, edit schedule: Schedule, old_starts: [Int], goal: Trial) {
  claim schedule.owned == old schedule.owned

  for i, start in reverse old_starts {
    if @put_back(edit schedule, i, start, goal) { continue }

    // It may still go all the way back, with another stop.
    @delay_within_licence(edit schedule, [i], start, goal)
  }

  added = added_runs(schedule, old_starts)
  @delay_within_licence(edit schedule, added, @project.stages[@stage].last, goal)
}

// Gives these runs the latest start, up to `limit`, that does as well as `goal` with some stop. If
// they can't share a start, each gets its own.
fn Job.delay_within_licence(
  self,
  edit schedule: Schedule,
  indexes: [Int],
  limit: Int,
  goal: Trial,
) {
  claim schedule.owned == old schedule.owned

  group = schedule.live_runs().filter(index => indexes.has(index))
  first = group.map(index => schedule.runs[index].start).min() else return
  if first >= limit { return }
  in_use = schedule.with_fleet(schedule.most_running())

  // A start that's too late with all the water and the longest runs is too late with less.
  longest = @prolonged(in_use, group)
  bound = bisect(first, limit + 1, tick => {
    @does_as_well(@attempt_unlimited(@changed(longest, group, :start, tick)), goal)
  })

  changes = @ways_to_delay(longest)
  latest = first_found(ticks_from(first, bound + 1).reversed(), tick => {
    for change in changes {
      later = @made_to_work(@changed(copy in_use, group, change, tick), group, goal)
      if later is not none { return later }
    }

    none
  })

  if latest is some(later) {
    schedule = later.with_fleet(schedule.owned)
  } else if group.size > 1 {
    for index in reverse group { @delay_within_licence(edit schedule, [index], limit, goal) }
  }
}

// Returns the schedule if the stages do as well as in `goal`. Otherwise it looks
// for a stop that these runs could share so that they do, without using more pumps at once.
fn Job.made_to_work(self, schedule: Schedule, indexes: [Int], goal: Trial) -> Schedule? {
  claim if succeeds and result is some(working) { working.owned == schedule.owned }

  var trial = @attempt_against(schedule, goal.watches)
  if @does_as_well(trial, goal) { return schedule }
  years = @project.water_years()
  longest = @prolonged(schedule.with_fleet(schedule.most_running()), indexes)
  var stop = try indexes.map(index => schedule.runs[index].stop).max()
  var low = 0, high = try indexes.map(index => longest.runs[index].stop).max()
  while not @does_as_well(trial, goal) {
    failed = indexes_of(@project.stages[..=@stage])
      .find_where(i => not is_no_worse(trial.watches[i], goal.watches[i]))
    wettest = trial.watches[failed else @stage].highest_tick
    if trial.is_overdrawn() {
      high = min(high, min(stop, years[trial.accounts().size - 1].stop) - 1)
    } else if wettest > stop {
      low = stop + 1
    } else {
      // Stopping sooner can only help by raising the setting of the year that leads up to that.
      year = try years.find_where(year => year.first < wettest <= year.stop)
      if trial.accounts()[year].setting == full { return none }
      (low, high) = (max(low, wettest), min(high, min(stop, years[year].stop) - 1))
    }

    if low > high { return none }
    stop = (low + high) / 2
    trial = @near(trial).attempt_against(longest.stopped(indexes, stop), goal.watches)
  }

  trial.schedule.with_fleet(schedule.owned)
}

// Stops each run as soon as the stages do as well as in `goal`, newest first. That frees water for
// the others, so it goes on until none could be dropped or stop a step sooner.
fn Job.stop_early(self, edit schedule: Schedule, goal: Trial) {
  claim schedule.owned == old schedule.owned

  job = @near(@attempt(schedule))
  var unsettled = schedule.live_runs()
  while not unsettled.is_empty() {
    for index in reverse unsettled {
      run = schedule.runs[index]
      stops = ticks_from(run.start, run.stop)
      shorter =
        first_found(stops, tick => job.stopped_by(schedule, index, tick, goal)) else continue
      schedule = shorter.with_fleet(schedule.owned)
    }

    live = schedule.live_runs()
    can_stop = parallel.map(live, index => {
      run = schedule.runs[index]
      [run.stop - 1, run.start].any(tick => job.stopped_by(schedule, index, tick, goal) is not none)
    })

    unsettled = indexes_of(live).filter(i => can_stop[i]).map(i => live[i])
  }
}

// Stops a run by this tick, if the stages then do as well as in `goal`.
fn Job.stopped_by(self, schedule: Schedule, index: Int, tick: Int, goal: Trial) -> Schedule? {
  var shorter = schedule.stopped([index], tick)
  if shorter.runs[index].is_empty() { shorter.cancel(index) }
  if @works(shorter, goal) { shorter } else { none }
}
