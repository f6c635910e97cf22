// A licence or a least rate can lead the search astray, even where it wouldn't bind the best plan.
// So before a stage is left wet, the project is planned without them too.
part of planner

// The job of drying every stage.
fn whole_job(project: Project) -> Job { Job { project, stage: project.stages.size - 1 } }

fn Trial.dries_all(self) -> Bool { not @is_overdrawn() and @watches.all(watch => watch.is_dry) }

// The plan that the project would have with no licence, in this project's ticks.
fn unlicensed_plan(project: Project) -> Schedule {
  claim if succeeds { result.owned == project.pumps_owned }

  unlicensed = project.without_licence()
  var schedule = Schedule(project.pumps_owned)
  for run in plan_by_stages(unlicensed).runs {
    (start, stop) = (unlicensed.dates[run.start], unlicensed.dates[run.stop])
    schedule.add(Run { ..run, start: project.tick_on(start), stop: project.tick_on(stop) })
  }

  schedule
}

// Takes another plan if it dries every stage of this project, and stops its runs early.
fn Job.borrowed(self, other: Schedule) -> Schedule? {
  claim if succeeds and result is some(schedule) { schedule.owned == other.owned }

  trial = @attempt(other)
  if not trial.dries_all() { return none }
  var schedule = @near(trial).trimmed(trial, other.runs.map(run => run.start))
  schedule.drop_empty_runs()
  schedule
}

// `known` is the plan with no licence, if that has been worked out.
fn licensed_plan(project: Project, known: Schedule? = none) -> Schedule {
  proved require if known is some(schedule) { schedule.owned == project.pumps_owned }
  claim if succeeds { result.owned == project.pumps_owned }

  (job, own) = (whole_job(project), plan_by_stages(project))
  if job.attempt(own).dries_all() { return own }
  unlicensed = known else unlicensed_plan(project)
  if job.borrowed(unlicensed) is some(schedule) { return schedule }
  if not project.has_least_rates() { return own }
  job.borrowed(licensed_plan(project.without_least_rates(), unlicensed)) else own
}
