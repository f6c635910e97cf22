// With a licence, the planned runs stop as soon as their own stages allow. These are the ways to
// let them go on for a later one.
part of planner

// Lets every run go on to the stage's end, unless that would cost a stage. It's a stage's first
// step.
fn Job.run_on_before_adding(self, current: Trial) -> Trial? {
  claim if succeeds and result is some(trial) { trial.schedule.owned == current.schedule.owned }

  longer = @attempt(@prolonged(current.schedule, current.schedule.live_runs()))
  if longer.is_overdrawn() { return @run_on_short_of_overdraft(current, longer.schedule) }
  if @does_as_well(longer, current) { longer } else { none }
}

// Takes the place of that where least rates would overdraw the licence. The runs go on toward
// `longest` for as long as it allows. That leaves no water for another pump, so it has to dry the
// stage.
fn Job.run_on_short_of_overdraft(self, current: Trial, longest: Schedule) -> Trial? {
  claim if succeeds and result is some(trial) { trial.schedule.owned == current.schedule.owned }

  schedule = current.schedule
  last = bisect(0, @until(), tick => not @overdraws(prolonged_like(schedule, longest, tick)))
  longer = @attempt(prolonged_like(schedule, longest, last))
  if @is_dry(longer) and @is_allowed(longer, current) { longer } else { none }
}

// Runs that would cost a stage by going on to the end may still dry this one by going part of the
// way. The search can miss that, once it has given their pumps or their water to other sites.
fn Job.run_on_as_last_resort(self, outset: Trial) -> Trial? {
  claim if succeeds and result is some(trial) { trial.schedule.owned == outset.schedule.owned }

  for group in groups_to_try(outset.schedule, outset.schedule.live_runs()) {
    at_best = @attempt_unlimited(@prolonged(copy outset.schedule, group))
    if not @is_dry(at_best) { continue }
    longer = @attempt(@tuned(outset.schedule, group, :stop, outset))
    if @is_dry(longer) and @is_allowed(longer, outset) { return longer }
  }

  none
}

// Lets these runs go on for as long as they could, newest first.
fn Job.prolonged(self, take schedule: Schedule, indexes: [Int]) -> Schedule {
  claim result.owned == old schedule.owned

  for index in reverse indexes {
    schedule.prolong(index, @longest_run(schedule.runs[index].site).stop)
  }

  schedule
}

// Lets each run go on as it does in `longest`, but not past `tick`.
fn prolonged_like(take schedule: Schedule, longest: Schedule, tick: Int) -> Schedule {
  claim result.owned == old schedule.owned

  for i, run in longest.runs { schedule.prolong(i, min(run.stop, tick)) }
  schedule
}
