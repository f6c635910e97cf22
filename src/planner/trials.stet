// Trying a schedule for a stage, and judging how it did. Every choice is tried in a full
// simulation.
part of planner

// A change to a wet stage's excess that's smaller than this share of it counts for nothing.
const least_help = 0.001

// Where options are costly to try in full, they're ranked by a quick trial, and only this many go
// on. That limits the last moves, the late pumps, and the new pumps that other runs are cut short
// for.
const shortlist_size = 3

// The job of drying one stage.
type Job {
  project: read Project,
  stage: Int,
  horizon: Int,  // No pump runs past this tick.

  // How the earlier stages fared before the job began. Where that's given, they're held to it too,
  // so that many costs that each count for nothing can't add up.
  at_outset: [Watch] = [],
  similar: Settled? = none,  // See `near`.
}

// A schedule, and how the job's stage and those before it fare under it. `settled` has its water
// years, unless it was tried with no licence.
type Trial { schedule: Schedule, watches: List<Watch>, settled: Settled? = none }

// A trial with no licence has no accounts.
fn Trial.accounts(self) -> [Account] {
  if @settled is some(years) { years.accounts() } else { [] }
}

// How far the pumps would exceed the licence, even at their least rates.
fn Trial.overdraft(self) -> Litres { @settled?.overdraft() else 0.0 }

fn Trial.is_overdrawn(self) -> Bool { @overdraft() > 0.0 }

fn Job.attempt(self, take schedule: Schedule) -> Trial {
  claim if succeeds { result.schedule.owned == old schedule.owned }

  @attempt_against(schedule, @at_outset)
}

// With a licence, a trial is cut short once one of the first few stages is worse than in `watches`.
fn Job.attempt_against(self, take schedule: Schedule, watches: [Watch]) -> Trial {
  claim if succeeds { result.schedule.owned == old schedule.owned }

  terms = @project.licence else return @attempt_unlimited(schedule)
  most_excess = watches.first_items(@stage + 1).map(watch => (1.0 + least_help) * watch.excess)
  settled = settle(@project, terms, schedule.runs, @until(), @similar, most_excess)
  Trial { schedule, watches: settled.watches(), settled }
}

fn Job.attempt_unlimited(self, take schedule: Schedule) -> Trial {
  claim if succeeds { result.schedule.owned == old schedule.owned }

  Trial { watches: watch_stages(@project, schedule.runs, @until()), schedule }
}

// The same job, made quicker for schedules that are like this trial's.
fn Job.near(self, trial: Trial) -> Job { Job { ..self, similar: trial.settled } }

// The last tick that matters to the job.
fn Job.until(self) -> Int { last_worked(@project.stages[..=@stage]) }

fn last_worked(stages: [Stage]) -> Int {
  stages.map(stage => stage.last).max() else panic("a job has a stage")
}

fn Job.is_dry(self, trial: Trial) -> Bool { trial.watches[@stage].is_dry }

fn is_better(new: Watch, before: Watch) -> Bool {
  new.is_dry or new.excess < (1.0 - least_help) * before.excess
}

fn is_no_worse(new: Watch, before: Watch) -> Bool {
  new.is_dry or (not before.is_dry and new.excess <= (1.0 + least_help) * before.excess)
}

// Whether a trial keeps to the licence and spares the earlier stages, as any that's kept must.
fn Job.is_allowed(self, new: Trial, before: Trial) -> Bool {
  not new.is_overdrawn()
    and (every i in 0..@stage { is_no_worse(new.watches[i], before.watches[i]) })
    and every i, watch in @at_outset { is_no_worse(new.watches[i], watch) }
}

fn Job.does_as_well(self, new: Trial, goal: Trial) -> Bool {
  is_no_worse(new.watches[@stage], goal.watches[@stage]) and @is_allowed(new, goal)
}

// Whether the stages do as well under this schedule as in `goal`.
fn Job.works(self, schedule: Schedule, goal: Trial) -> Bool {
  @does_as_well(@attempt_against(schedule, goal.watches), goal)
}

// Lower is better. Until the licence is kept, all that counts is the overdraft, and then until the
// earlier stages are spared, how wet they are.
fn Job.score(self, trial: Trial, current: Trial) -> (Int, F64) {
  if @is_allowed(trial, current) { return (0, trial.watches[@stage].excess) }
  if trial.is_overdrawn() { return (2, trial.overdraft()) }
  (1, trial.watches[..@stage].sum(watch => watch.excess))
}

// Tries each option, and returns the one that helps the stage most, if any does. Of those that dry
// it, that's the one that leaves the water lowest.
fn Job.most_helpful(self, options: [Schedule], current: Trial) -> Trial? {
  claim if succeeds and result is some(trial) {
    any option in options { trial.schedule.owned == option.owned }
  }

  trials = parallel.map(options, option => @near(current).attempt_against(option, current.watches))
  helpful = indexes_of(trials).filter(i => {
    is_better(trials[i].watches[@stage], current.watches[@stage])
      and @is_allowed(trials[i], current)
  })

  best = try helpful.min_by(i => {
    (trials[i].watches[@stage].excess, trials[i].watches[@stage].highest_level)
  })

  Trial { ..trials[best], schedule: options[best] }
}
