// Chooses the pumps, one stage at a time. Every choice is tried in a full simulation.
import parallel
import ./project { Project }
import ./schedule { Run, Schedule }
import ./simulation { watch_stages }
import ./stage { Stage, Watch }

// A change to a wet stage's excess that's smaller than this share of it counts for nothing.
const least_help = 0.001

// The job of drying one stage.
type Job { project: read Project, stage: Int }

// A schedule, and how the job's stage and those before it fare under it.
type Trial { schedule: Schedule, watches: List<Watch> }

fn Job.attempt(self, take schedule: Schedule) -> Trial {
  until = last_worked(@project.stages[..=@stage])
  Trial { watches: watch_stages(@project, schedule.runs, until), schedule }
}

fn last_worked(stages: [Stage]) -> Int {
  stages.map(stage => stage.last).max() else panic("a job has a stage")
}

fn is_better(new: Watch, before: Watch) -> Bool {
  new.is_dry or new.excess < (1.0 - least_help) * before.excess
}

fn is_no_worse(new: Watch, before: Watch) -> Bool {
  new.is_dry or (not before.is_dry and new.excess <= (1.0 + least_help) * before.excess)
}

fn Job.spares_earlier_stages(self, new: Trial, before: Trial) -> Bool {
  every i in 0..@stage { is_no_worse(new.watches[i], before.watches[i]) }
}

// The trial that helps the stage most, if any does. Of those that dry it, that's the one that
// leaves the water lowest.
fn Job.most_helpful(self, trials: [Trial], current: Trial) -> Trial? {
  helpful = trials.filter(trial => {
    is_better(trial.watches[@stage], current.watches[@stage])
      and @spares_earlier_stages(trial, current)
  })

  helpful.min_by(trial => (trial.watches[@stage].excess, trial.watches[@stage].highest_level))
}

// The longest run that a site allows. Pumps stop when the last stage is finished.
fn Job.longest_run(self, site: Int) -> Run {
  stop = min(@project.sites[site].closes, last_worked(@project.stages))
  Run { site, stage: @stage, start: @project.sites[site].opens, stop }
}

// Tries a free pump at each site, as early as it could start.
fn Job.add_pump(self, schedule: Schedule, current: Trial) -> Trial? {
  var options = List<Schedule>()
  for site in 0..@project.sites.size {
    var option = copy schedule
    option.add(@longest_run(site))
    run = option.runs[option.runs.size - 1]
    if run.start < min(run.stop, @project.stages[@stage].last) { options.push(option) }
  }

  @most_helpful(parallel.map(options, option => @attempt(option)), current)
}

// Narrows down where a test begins to fail, between a tick that passes and one that fails, in
// either order. Returns the passing tick that's next to that point.
fn bisect<E>(passing: Int, failing: Int, passes: fn(Int) -> Bool fails E) -> Int {
  var good = passing, bad = failing
  while (good - bad).abs() > 1 {
    middle = (good + bad) / 2
    if passes(middle) { good = middle } else { bad = middle }
  }

  good
}

// Holds back the pumping that `schedule` has and `before` hasn't, until `tick`.
fn held_back(take schedule: Schedule, before: Schedule, tick: Int) -> Schedule {
  for i in 0..schedule.runs.size {
    schedule.delay(i, if before.runs.get(i) is some(run) { min(tick, run.start) } else { tick })
  }

  schedule.drop_empty_runs()
  schedule
}

// Starts the stage's extra pumping on the latest date that does as well, to spare the aquifer.
fn Job.start_late(self, found: Trial, before: Schedule) -> Schedule {
  latest = bisect(0, @project.stages[@stage].last, tick => {
    trial = @attempt(held_back(found.schedule, before, tick))
    is_no_worse(trial.watches[@stage], found.watches[@stage])
      and @spares_earlier_stages(trial, found)
  })

  held_back(found.schedule, before, latest)
}

fn Job.dry_stage(self, before: Schedule) -> Schedule {
  var trial = @attempt(before)
  while not trial.watches[@stage].is_dry { trial = @add_pump(trial.schedule, trial) else break }
  if trial.schedule.runs == before.runs { before } else { @start_late(trial, before) }
}

pub fn plan(project: Project) -> Schedule {
  var schedule = Schedule(project.pumps_owned)
  for stage in 0..project.stages.size { schedule = Job { project, stage }.dry_stage(schedule) }
  schedule
}
