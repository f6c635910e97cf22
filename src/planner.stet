// Chooses the pumps, one stage at a time. Every choice is tried in a full simulation.
part planner/unlimited, planner/licensed, planner_moves, planner_licence, planner_least_rates

import parallel
import ./licence { Account, full }
import ./project { Project }
import ./rationing { Settled, settle }
import ./schedule { Run, Schedule, parts_before }
import ./searching { bisect, first_found, indexes_of, max_probes, ticks_from }
import ./simulation { watch_stages }
import ./stage { Stage, Watch }

// A change to a wet stage's excess that's smaller than this share of it counts for nothing.
const least_help = 0.001

// Where options are costly to try in full, they're ranked by a quick trial, and only this many go
// on. That limits the last moves, the late pumps, and the new pumps that other runs are cut short
// for.
const shortlist_size = 3

// The job of drying one stage.
type Job {
  project: read Project,
  stage: Int,
  horizon: Int,  // No pump runs past this tick.

  // How the earlier stages fared before the job began. Where that's given, they're held to it too,
  // so that many costs that each count for nothing can't add up.
  at_outset: [Watch] = [],
  similar: Settled? = none,  // See `near`.
}

// A schedule, and how the job's stage and those before it fare under it. `settled` has its water
// years, unless it was tried with no licence.
type Trial { schedule: Schedule, watches: List<Watch>, settled: Settled? = none }

// A trial with no licence has no accounts.
fn Trial.accounts(self) -> [Account] {
  if @settled is some(years) { years.accounts() } else { [] }
}

// The litres by which the pumps would exceed the licence, even at their least rates.
fn Trial.overdraft(self) -> F64 { @settled?.overdraft() else 0.0 }

fn Trial.is_overdrawn(self) -> Bool { @overdraft() > 0.0 }

fn Job.attempt(self, take schedule: Schedule) -> Trial {
  claim if succeeds { result.schedule.owned == old schedule.owned }

  @attempt_against(schedule, @at_outset)
}

// With a licence, a trial is cut short once one of the first few stages is worse than in `watches`.
fn Job.attempt_against(self, take schedule: Schedule, watches: [Watch]) -> Trial {
  claim if succeeds { result.schedule.owned == old schedule.owned }

  terms = @project.licence else return @attempt_unlimited(schedule)
  most_excess = watches.first_items(@stage + 1).map(watch => (1.0 + least_help) * watch.excess)
  settled = settle(@project, terms, schedule.runs, @until(), @similar, most_excess)
  Trial { schedule, watches: settled.watches(), settled }
}

fn Job.attempt_unlimited(self, take schedule: Schedule) -> Trial {
  claim if succeeds { result.schedule.owned == old schedule.owned }

  Trial { watches: watch_stages(@project, schedule.runs, @until()), schedule }
}

// The same job, made quicker for schedules that are like this trial's.
fn Job.near(self, trial: Trial) -> Job { Job { ..self, similar: trial.settled } }

// The last tick that matters to the job.
fn Job.until(self) -> Int { last_worked(@project.stages[..=@stage]) }

fn last_worked(stages: [Stage]) -> Int {
  stages.map(stage => stage.last).max() else panic("a job has a stage")
}

fn Job.is_dry(self, trial: Trial) -> Bool { trial.watches[@stage].is_dry }

fn is_better(new: Watch, before: Watch) -> Bool {
  new.is_dry or new.excess < (1.0 - least_help) * before.excess
}

fn is_no_worse(new: Watch, before: Watch) -> Bool {
  new.is_dry or (not before.is_dry and new.excess <= (1.0 + least_help) * before.excess)
}

// Whether a trial keeps to the licence and spares the earlier stages, as any that's kept must.
fn Job.is_allowed(self, new: Trial, before: Trial) -> Bool {
  not new.is_overdrawn()
    and (every i in 0..@stage { is_no_worse(new.watches[i], before.watches[i]) })
    and every i, watch in @at_outset { is_no_worse(new.watches[i], watch) }
}

fn Job.does_as_well(self, new: Trial, goal: Trial) -> Bool {
  is_no_worse(new.watches[@stage], goal.watches[@stage]) and @is_allowed(new, goal)
}

// Whether the stages do as well under this schedule as in `goal`.
fn Job.works(self, schedule: Schedule, goal: Trial) -> Bool {
  @does_as_well(@attempt_against(schedule, goal.watches), goal)
}

// Tries each option, and returns the one that helps the stage most, if any does. Of those that dry
// it, that's the one that leaves the water lowest.
fn Job.most_helpful(self, options: [Schedule], current: Trial) -> Trial? {
  claim if succeeds and result is some(trial) {
    any option in options { trial.schedule.owned == option.owned }
  }

  trials = parallel.map(options, option => @near(current).attempt_against(option, current.watches))
  helpful = indexes_of(trials).filter(i => {
    is_better(trials[i].watches[@stage], current.watches[@stage])
      and @is_allowed(trials[i], current)
  })

  best = try helpful.min_by(i => {
    (trials[i].watches[@stage].excess, trials[i].watches[@stage].highest_level)
  })

  Trial { ..trials[best], schedule: options[best] }
}

// The longest run that a site allows.
fn Job.longest_run(self, site: Int) -> Run {
  stop = min(@project.sites[site].closes, @horizon)
  Run { site, stage: @stage, start: @project.sites[site].opens, stop }
}

// The spells in which both a pump and a site are free.
fn Job.free_spells(self, schedule: Schedule) -> List<Run> {
  indexes_of(@project.sites).flat_map(site => schedule.free_parts(@longest_run(site)))
}

// The schedule with one more pump, for each site where one is free in time to help. It starts as
// early as it could.
fn Job.new_pumps(self, schedule: Schedule) -> List<Schedule> {
  claim result.all(option => option.owned == schedule.owned)

  var options = List<Schedule>()
  for site in 0..@project.sites.size {
    option = (copy schedule).with_run(@longest_run(site))
    run = option.runs[schedule.runs.size]
    if not run.is_empty() and run.start < @project.stages[@stage].last { options.push(option) }
  }

  options
}

// Starts every run as early as it could.
fn Job.brought_forward(self, take schedule: Schedule) -> Schedule {
  claim result.owned == old schedule.owned

  for i in 0..schedule.runs.size {
    schedule.bring_forward(i, @project.sites[schedule.runs[i].site].opens)
  }

  schedule
}

fn Job.start_sooner(self, current: Trial) -> Trial? {
  claim if succeeds and result is some(trial) { trial.schedule.owned == current.schedule.owned }

  schedule = @brought_forward(copy current.schedule)
  if schedule.runs == current.schedule.runs { return none }
  @most_helpful([schedule], current)
}

// Asks `add_pump` where one more pump would help most, and tries moving each planned pump there.
fn Job.move_pump<E>(self, current: Trial, add_pump: fn(Schedule) -> Trial? fails E) -> Trial? {
  claim if succeeds and result is some(trial) { trial.schedule.owned == current.schedule.owned }

  schedule = @brought_forward(copy current.schedule)  // A pump that starts sooner is free sooner.
  runs = schedule.runs
  with_spare = schedule.with_fleet(schedule.owned + 1)
  wanted = (try add_pump(with_spare)).schedule.runs[runs.size]

  // Each move is made as soon as the earlier stages can do without that pump.
  ticks = parallel.filled_by(runs.size, donor => {
    first = max(runs[donor].start, wanted.start)
    bisect(max(first, @project.stages[@stage].last), first - 1, tick => {
      @is_allowed(@attempt(moved(schedule, donor, wanted, tick)), current)
    })
  })

  moves = List.filled_by(runs.size, donor => moved(schedule, donor, wanted, ticks[donor]))
  @most_helpful(moves, current)
}

fn moved(take schedule: Schedule, donor: Int, wanted: Run, tick: Int) -> Schedule {
  claim result.owned == old schedule.owned

  schedule.stop_by(donor, tick)
  schedule.add(wanted)
  schedule
}

// Cancels a run, and starts the others as early as they could without needing another pump.
fn Job.without(self, schedule: Schedule, index: Int) -> Schedule {
  claim result.owned == schedule.owned

  var others = schedule.with_fleet(schedule.most_running())
  others.cancel(index)
  @brought_forward(others).with_fleet(schedule.owned)
}

// The same sites with one pump fewer. Those that stop first get a pump first, as early as they
// could, and the others wait for one to come free.
fn Job.with_a_pump_fewer(self, schedule: Schedule) -> Schedule {
  require schedule.most_running() > 0
  claim result.owned == schedule.owned

  var fewer = Schedule(schedule.most_running() - 1)
  for run in schedule.runs { fewer.add(Run { ..run, start: run.stop }) }
  for i in indexes_of(fewer.runs).sorted_by(i => schedule.runs[i].stop) {
    fewer.bring_forward(i, @project.sites[fewer.runs[i].site].opens)
  }

  fewer.with_fleet(schedule.owned)
}

// A run that helped when it was added may be of no use beside those that came after it, or once
// the others start sooner. This does without runs, newest first, and then without pumps, for as
// long as `made_to_work` accepts what's left, perhaps with other dates.
fn Job.economize<E>(
  self,
  edit schedule: Schedule,
  made_to_work: pure fn(Schedule) -> Schedule? fails E,
) {
  claim schedule.owned == old schedule.owned

  loop {
    var options = schedule.live_runs().reversed().map(i => @without(schedule, i))
    if schedule.most_running() > 1 { options.push(@with_a_pump_fewer(schedule)) }
    passing = parallel.map(options, option => made_to_work(option))
    first = passing.find_where(option => option is not none) else return
    working = passing[first] else panic("that one passed")
    prove options[first].owned == schedule.owned
    prove working.owned == options[first].owned
    schedule = working
  }
}

// Delays a run that was brought forward to its old start, if the stages do as well as in `goal`.
// Most can go all the way back, so this is tried before any search. Returns whether it's back.
fn Job.put_back(self, edit schedule: Schedule, index: Int, start: Int, goal: Trial) -> Bool {
  claim schedule.owned == old schedule.owned

  if schedule.runs[index].start >= start { return true }
  if not @works((copy schedule).delayed([index], start), goal) { return false }
  schedule.delay(index, start)
  true
}

// The runs that were added since the others had these starts.
fn added_runs(schedule: Schedule, old_starts: [Int]) -> List<Int> {
  indexes_of(schedule.runs).filter(i => i >= old_starts.size)
}

pub fn plan(project: Project) -> Schedule {
  claim if succeeds { result.owned == project.pumps_owned }

  if project.licence is none { plan_unlimited(project) } else { plan_within_licence(project) }
}
