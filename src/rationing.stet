// Turns the pumps down, year by year, to keep a schedule within the licence.
import ./licence { Account, Licence, Throttle, highest_setting, litres }
import ./project { Project }
import ./schedule { Run }
import ./simulation { rates_of_runs, step_at }
import ./stage { Watch }

// How things stand when some water years have been settled. `accounts` has one for each of them.
pub data Progress { levels: List<F64>, watches: List<Watch>, accounts: List<Account> }

fn Progress.observe(edit self, project: Project, tick: Int) {
  for i, edit watch in @watches { watch.observe(project.stages[i], tick, @levels) }
}

// Steps through the next year at this setting, whatever that takes, or as far as the tick `until`.
fn Progress.after_year(
  self,
  project: Project,
  terms: Licence,
  runs: [Run],
  until: Int,
  setting: Throttle,
) -> Progress {
  year = terms.years[@accounts.size]
  var next = copy self, volume = 0.0
  for tick in year.first..min(year.stop, until) {
    step = step_at(project, runs, setting, tick, next.levels)
    volume += rates_of_runs(runs, tick, step).sum() * project.step_days(tick)
    next.levels = take step.levels
    next.observe(project, tick + 1)
  }

  next.accounts.push(Account {
    allowed: terms.allowance(@accounts),
    pumped: litres(volume),
    setting,
  })

  next
}

fn Progress.after_settled_year(
  self,
  project: Project,
  terms: Licence,
  runs: [Run],
  until: Int,
) -> Progress {
  var tried = Map<Throttle, Progress>()
  highest = highest_setting(terms.allowance(@accounts), setting => {
    tried[setting] = @after_year(project, terms, runs, until, setting)
    tried[setting].accounts[@accounts.size].pumped
  })

  tried.swap_remove(highest) else @after_year(project, terms, runs, until, highest)
}

// Settles each water year up to the tick `until`. No run may go on past that, since all of a year's
// pumping bears on its setting.
pub fn settle(project: Project, terms: Licence, runs: [Run], until: Int) -> Progress {
  require runs.all(run => run.stop <= until)

  watches = project.stages.map(stage => Watch(stage))
  var progress = Progress { levels: project.initial_levels, watches, accounts: [] }
  progress.observe(project, 0)
  for year in terms.years {
    if year.first > until { break }
    progress = progress.after_settled_year(project, terms, runs, until)
  }

  progress
}
