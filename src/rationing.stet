// Turns the pumps down, year by year, to keep a schedule within the licence.
import ./licence { Account, Licence, Throttle, full, highest_setting }
import ./project { Project }
import ./schedule { Run, parts_before }
import ./simulation { rates_of_runs, step_at }
import ./stage { Watch }
import ./units { Litres, cubic_metres_to_litres }

// How things stand when some water years have been settled. `accounts` has one for each of them.
data Progress { levels: List<F64>, watches: List<Watch>, accounts: List<Account> }

// How far the latest year went over its allowance.
fn Progress.overdraft(self) -> Litres {
  @accounts.last().map(year => max(-year.left(), 0.0)) else 0.0
}

fn Progress.observe(edit self, project: Project, tick: Int) {
  for i, edit watch in @watches { watch.observe(project.stages[i], tick, @levels) }
}

// Steps through the next year at this setting, whatever that takes, or as far as the tick `until`.
fn Progress.after_year(
  self,
  project: Project,
  terms: Licence,
  runs: [Run],
  until: Int,
  setting: Throttle,
) -> Progress {
  year = terms.years[@accounts.size]
  var next = copy self, volume = 0.0
  for tick in year.first..min(year.stop, until) {
    step = step_at(project, runs, setting, tick, next.levels)
    volume += rates_of_runs(runs, tick, step).sum() * project.step_days(tick)
    next.levels = take step.levels
    next.observe(project, tick + 1)
  }

  next.accounts.push(Account {
    allowed: terms.allowance(@accounts),
    pumped: cubic_metres_to_litres(volume),
    setting,
  })

  next
}

fn Progress.after_settled_year(
  self,
  project: Project,
  terms: Licence,
  runs: [Run],
  until: Int,
  likely: Throttle,
) -> Progress {
  var tried = Map<Throttle, Progress>()
  if runs.any(run => project.sites[run.site].bore.least_rate > 0.0) {
    // The search would take a dozen tries to find that no setting fits.
    tried[likely] = @after_year(project, terms, runs, until, likely)
    if tried[likely].overdraft() > 0.0 {
      lowest = tried.swap_remove(0) else @after_year(project, terms, runs, until, 0)
      if lowest.overdraft() > 0.0 { return lowest }
    }
  }

  highest = highest_setting(terms.allowance(@accounts), likely, setting => {
    if not tried.has(setting) {
      tried[setting] = @after_year(project, terms, runs, until, setting)
    }

    tried[setting].accounts[@accounts.size].pumped
  })

  tried.swap_remove(highest) else @after_year(project, terms, runs, until, highest)
}

// Some runs, and how things stand under them after each water year, up to the tick `until`.
pub type Settled { runs: List<Run>, until: Int, years: List<Frozen<Progress>> }

fn Settled.end(self) -> read Progress { (@years.last() else panic("a licence has a year")).value }

pub fn Settled.watches(self) -> [Watch] { @end().watches }

pub fn Settled.accounts(self) -> [Account] { @end().accounts }

// This is above 0 if the pumps' least rates take more than a year's allowance, at any setting. Such
// runs can't be used, and their watches end with that year.
pub fn Settled.overdraft(self) -> Litres { @end().overdraft() }

// Settles each water year up to the tick `until`. No run may go on past that, since all of a year's
// pumping bears on its setting. It stops after a year that's overdrawn.
//
// `similar` only saves time, and has to be for the same project. Its years are used until the runs
// differ, and after that its settings are the first to be tried. It gives up after a year in which
// one of the first few stages goes over its entry in `most_excess`.
pub fn settle(
  project: Project,
  terms: Licence,
  runs: [Run],
  until: Int,
  similar: Settled? = none,
  most_excess: [F64] = [],
) -> Settled {
  require runs.all(run => run.stop <= until)

  watches = project.stages.map(stage => Watch(stage))
  var outset = Progress { levels: project.initial_levels, watches, accounts: [] }
  outset.observe(project, 0)
  var progress = Frozen.of(outset), years = List<Frozen<Progress>>()
  for i, year in terms.years {
    if year.first > until { break }
    known = similar?.years.get(i)
    is_same = similar is some(other)
      and other.until == until
      and parts_before(runs, year.stop) == parts_before(other.runs, year.stop)
    progress = if is_same and known is some(same) {
      same
    } else {
      likely = known.map(other => other.accounts[i].setting) else full
      Frozen.of(progress.value.after_settled_year(project, terms, runs, until, likely))
    }

    years.push(progress)
    if progress.overdraft() > 0.0 { break }
    if any stage, most in most_excess { progress.watches[stage].excess > most } { break }
  }

  Settled { runs, until, years }
}
