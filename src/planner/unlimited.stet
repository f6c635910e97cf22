// The search for a project with no licence. Water is unlimited, so more pumping never hurts a
// stage, and a pump runs until the last stage ends, its site closes or it's moved.
part of planner

fn plan_unlimited(project: Project) -> Schedule {
  claim if succeeds { result.owned == project.pumps_owned }

  var schedule = Schedule(project.pumps_owned)
  for stage in 0..project.stages.size { dry_stage_unlimited(project, stage, edit schedule) }
  schedule
}

fn dry_stage_unlimited(project: Project, stage: Int, edit schedule: Schedule) {
  claim schedule.owned == old schedule.owned

  job = Job { project, stage, horizon: last_worked(project.stages) }
  var best = job.attempt(schedule)
  if job.is_dry(best) { return }
  old_starts = schedule.runs.map(run => run.start)

  // 1. Add free pumps, most helpful first.
  while not job.is_dry(best) {
    best = job.add_pump_unlimited(best.schedule, best) else break
  }

  unmoved = copy best
  loop {
    // 2. Where none can be added, start pumps sooner or move them, which may free another.
    while not job.is_dry(best) {
      best = job.add_pump_unlimited(best.schedule, best)
        else job.start_sooner(best)
        else job.move_pump(best, with_spare => job.add_pump_unlimited(with_spare, best))
        else break
    }

    // 3. Use as few pumps as do as well, and start them late.
    schedule = job.trimmed_unlimited(best, old_starts)
    if job.is_dry(best) { break }

    // 4. For a stage that's still wet, use an idle pump, or else move one on any day, and go back
    //    to 2. This comes after the trimming, which can leave pumps idle too.
    best = job.use_idle_pump(schedule, best)
      else job.last_move(best, unmoved, may_stop_early: false)
      else break
  }

  schedule.drop_empty_runs()
}

fn Job.add_pump_unlimited(self, schedule: Schedule, current: Trial) -> Trial? {
  claim if succeeds and result is some(trial) { trial.schedule.owned == schedule.owned }

  @most_helpful(@new_pumps(schedule), current)
}

// The search starts everything early. To spare the aquifer, this does without what it can. Then the
// old runs go back toward their old starts, and the new ones start together as late as they can.
fn Job.trimmed_unlimited(self, goal: Trial, old_starts: [Int]) -> Schedule {
  claim if succeeds { result.owned == goal.schedule.owned }

  var schedule = copy goal.schedule
  @economize(edit schedule, option => if @works(option, goal) { option } else { none })
  for i, start in reverse old_starts {
    if @put_back(edit schedule, i, start, goal) { continue }

    // The old start itself has just failed, so the latest that's left to try is the tick before.
    @delay_unlimited(edit schedule, [i], start - 1, goal)
  }

  added = added_runs(schedule, old_starts)
  @delay_unlimited(edit schedule, added, @project.stages[@stage].last, goal)
  schedule
}

// Delays these runs together, up to `limit`, for as long as the stages do as well as in `goal`.
fn Job.delay_unlimited(self, edit schedule: Schedule, indexes: [Int], limit: Int, goal: Trial) {
  claim schedule.owned == old schedule.owned

  if indexes.all(index => schedule.runs[index].start >= limit) { return }
  latest = bisect(0, limit + 1, tick => @works(schedule.delayed(indexes, tick), goal))
  schedule = schedule.delayed(indexes, latest)
}

// Tries each spell in which a pump is idle, at each site that's free then. Unlike a new pump's run,
// these may stop early, when the pump is due at another site.
fn Job.use_idle_pump(self, schedule: Schedule, current: Trial) -> Trial? {
  claim if succeeds and result is some(trial) { trial.schedule.owned == schedule.owned }

  spells = @free_spells(schedule).filter(spell => spell.start < @project.stages[@stage].last)
  @most_helpful(spells.map(spell => schedule.with_run(spell)), current)
}
