// The search for a project with a licence. Runs then share the water, so more pumping isn't always
// better for a stage, and a pump stops as soon as the stages can do without it.
part of planner

// Water that's short can be shared in many ways, each a little better than the last. The search
// ends with the first round that cuts a wet stage's excess by less than this share.
const least_progress = 0.05

// A licence or a least rate can lead the search astray, even where it wouldn't bind the best plan.
// So before a stage is left wet, the project is planned with no licence, and then with no least
// rates. `known` is the plan with no licence, if that has been worked out.
fn plan_within_licence(project: Project, known: Schedule? = none) -> Schedule {
  proved require if known is some(schedule) { schedule.owned == project.pumps_owned }
  claim if succeeds { result.owned == project.pumps_owned }

  var own = Schedule(project.pumps_owned)
  for stage in 0..project.stages.size { dry_stage_within_licence(project, stage, edit own) }
  job = job_within_licence(project, project.stages.size - 1)
  if job.attempt(own).dries_all() { return own }
  unlimited = known else plan_ignoring_licence(project)
  if job.borrowed(unlimited) is some(schedule) { return schedule }
  if not project.has_least_rates() { return own }
  job.borrowed(plan_within_licence(project.without_least_rates(), unlimited)) else own
}

// Pumps take no water for a stage that isn't planned yet.
fn job_within_licence(project: Project, stage: Int) -> Job {
  Job { project, stage, horizon: last_worked(project.stages[..=stage]) }
}

fn dry_stage_within_licence(project: Project, stage: Int, edit schedule: Schedule) {
  claim schedule.owned == old schedule.owned

  fresh = job_within_licence(project, stage)
  outset = fresh.attempt(schedule)
  if fresh.is_dry(outset) { return }
  job = Job { ..fresh, at_outset: outset.watches[..stage] }

  // 1. Let the earlier stages' runs go on.
  var best = job.near(outset).run_on_before_adding(outset) else outset

  // 2. Add pumps, start them sooner and move them.
  best = job.add_and_move_within_licence(best)

  // 3. Share out the water again, for as long as that helps.
  while not job.is_dry(best) {
    next = job.near(best).share_again(best)
    (before, after) = (best.watches[stage], next.watches[stage])
    if not is_better(after, before) { break }
    best = next
    is_slow = after.excess > (1.0 - least_progress) * before.excess
    if is_slow and job.is_short_of_water(best) { break }
  }

  // 4. If the stage is still wet, go back and try the earlier stages' runs by themselves. Failing
  //    that, move a pump on any day.
  if not job.is_dry(best) {
    best = job.near(outset).run_on_as_last_resort(outset)
      else job.near(best).last_move(best, outset, may_stop_early: true)
      else best
  }

  // 5. Use as few pumps as do as well, start them late and stop them early.
  schedule = job.near(best).trimmed_within_licence(best, outset.schedule.runs.map(run => run.start))
  schedule.drop_empty_runs()
}

// Goes on until the stage is dry, or none of these helps.
fn Job.add_and_move_within_licence(self, take best: Trial) -> Trial {
  claim if succeeds { result.schedule.owned == old best.schedule.owned }

  while not @is_dry(best) {
    best = @add_pump_within_licence(best.schedule, best)
      else @start_sooner(best)
      else @move_pump(best, with_spare => @add_pump_within_licence(with_spare, best))
      else break
  }

  best
}

// Water that's pumped during the stage may be better spent before it, so each new pump is also
// tried up to the stage's start. One that would overdraw the licence is also tried for less time.
fn Job.add_pump_within_licence(self, schedule: Schedule, current: Trial) -> Trial? {
  claim if succeeds and result is some(trial) { trial.schedule.owned == schedule.owned }

  var options = @new_pumps(schedule)
  first = @project.stages[@stage].first
  shorter = options.map(option => option.stopped([schedule.runs.size], first))
  options.extend(shorter)
  options.extend(@near(current).shortened_pumps(schedule, current.watches[@stage].highest_tick))
  @most_helpful(options, current)
}

// The licence can hold pumps back in two ways. It turns them down, or where their least rates
// prevent that, it keeps their runs shorter than they could be.
fn Job.is_short_of_water(self, trial: Trial) -> Bool {
  if trial.accounts().any(year => year.setting < full) { return true }
  earliest = @brought_forward(copy trial.schedule)
  @overdraws(@prolonged(earliest, trial.schedule.live_runs()))
}

// Takes back the water and the pumps that do no good, and then tries other dates and a late pump.
fn Job.share_again(self, current: Trial) -> Trial {
  claim if succeeds { result.schedule.owned == current.schedule.owned }

  var lean = copy current.schedule
  @economize(edit lean, option => @made_to_work(option, @runs_in_hand(option), current))
  @stop_early(edit lean, current)
  retimed = @retime(@attempt(lean))
  if @is_dry(retimed) { return retimed }

  // The earlier stages may only be able to spare some water if their own pumps start sooner.
  added = @add_late_pump(retimed.schedule, retimed)
    else @add_late_pump(@brought_forward(retimed.schedule), retimed)
  @add_and_move_within_licence(added else retimed)
}

// Uses as few pumps as it can, starts them late, and then stops them early.
fn Job.trimmed_within_licence(self, goal: Trial, old_starts: [Int]) -> Schedule {
  claim if succeeds { result.owned == goal.schedule.owned }

  var schedule = copy goal.schedule
  @economize(edit schedule, option => @made_to_work(option, @runs_in_hand(option), goal))
  @start_late_within_licence(edit schedule, old_starts, goal)
  loop {
    schedule.join_runs()
    @stop_early(edit schedule, goal)

    // The water and the pumps that this frees may allow later starts.
    var later = copy schedule
    @start_late_within_licence(edit later, old_starts, goal)
    if later.runs.sum(run => run.start) <= schedule.runs.sum(run => run.start) { return schedule }
    schedule = later
  }
}

fn Trial.dries_all(self) -> Bool { not @is_overdrawn() and @watches.all(watch => watch.is_dry) }

// The plan that the project would have with no licence, in this project's ticks.
fn plan_ignoring_licence(project: Project) -> Schedule {
  claim if succeeds { result.owned == project.pumps_owned }

  unlicensed = project.without_licence()
  var schedule = Schedule(project.pumps_owned)
  for run in plan_unlimited(unlicensed).runs {
    start = tick_on(project.dates, unlicensed.dates[run.start])
    stop = tick_on(project.dates, unlicensed.dates[run.stop])
    schedule.add(Run { ..run, start, stop })
  }

  schedule
}

// Takes another plan if it dries every stage of this project, and stops its runs early.
fn Job.borrowed(self, other: Schedule) -> Schedule? {
  claim if succeeds and result is some(schedule) { schedule.owned == other.owned }

  trial = @attempt(other)
  if not trial.dries_all() { return none }
  var schedule = @near(trial).trimmed_within_licence(trial, other.runs.map(run => run.start))
  schedule.drop_empty_runs()
  schedule
}
