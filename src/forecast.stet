// A plan and its results, beside what would have happened with no pumps.
import ./licence { Account, Licence, Throttle }
import ./planner
import ./project { Project }
import ./rationing { settle }
import ./schedule { Run, Schedule }
import ./simulation { Outcome, outcome }
import ./stage { Stage }
import ./units { CubicMetres, cubic_metres_to_litres }

pub data Forecast {
  schedule: Schedule,
  settings: List<Throttle>,  // for each water year
  accounts: List<Account>,   // the same
  pumped: Outcome,
  unpumped: Outcome,
}

// Whether, with the schedule's pumps at their settings and no others, every one of a stage's cells
// clears the margin on every one of its dates.
pub spec fn Forecast.dries(self, project: Project, stage: Stage) -> Bool {
  simulation.stays_dry(project, @schedule.runs, @settings, stage, project.dates.size)
}

pub spec fn Forecast.has_true_verdicts(self, project: Project) -> Bool {
  @pumped.watches.size == project.stages.size
    and every i, stage in project.stages { @pumped.watches[i].is_dry == @dries(project, stage) }
}

spec fn Forecast.can_draw(self, project: Project, run: Run, tick: Int, rate: F64) -> Bool {
  site = project.sites.get(run.site) else return false
  after = simulation.levels_on(project, @schedule.runs, @settings, tick + 1)
  level = after.get(site.bore.cell) else return false
  level > site.bore.intake and if site.bore.capacity >= 0.0 { 0.0 < rate <= site.bore.capacity }
}

// The cubic metres that all the runs take, in the steps from the tick `first` up to the tick
// `stop`.
spec fn taken(project: Project, rates: [List<F64>], first: Int, stop: Int) -> F64 {
  if stop <= first or not (0 < stop <= project.last_tick()) { return 0.0 }
  taken(project, rates, first, stop - 1) + total_rate(rates, stop - 1) * project.step_days(stop - 1)
}

// Whether a year's account is true, and the pumps took no more than that year's allowance.
spec fn keeps_year(
  project: Project,
  terms: Licence,
  rates: [List<F64>],
  accounts: [Account],
  i: Int,
) -> Bool {
  (some(year), some(account)) = (terms.years.get(i), accounts.get(i)) else return false
  allowance = if accounts.get(i - 1) is some(before) {
    year.grant + min(before.allowed - before.pumped, terms.carry_over)
  } else {
    year.grant
  }

  pumped = (taken(project, rates, year.first, year.stop) * 1000.0).round()
  account.allowed == allowance and account.pumped == pumped and pumped <= allowance
}

spec fn keeps_licence(project: Project, rates: [List<F64>], accounts: [Account]) -> Bool {
  terms = project.licence else return accounts.is_empty()
  every i in 0..terms.years.size { keeps_year(project, terms, rates, accounts, i) }
}

pub fn Forecast.new(project: Project) -> Forecast {
  // Running pumps never outnumber those that the project owns.
  claim if succeeds {
    every tick: Int {
      result.schedule.runs.count(run => run.covers(tick)) <= project.pumps_owned
    }
  }

  // The figures come from running just the schedule's pumps, and are compared with running none.
  claim if succeeds {
    result.pumped.follows(project, result.schedule.runs, result.settings)
      and result.unpumped.follows(project, [], [])
  }

  // No pump draws outside its run, backward, over its capacity or from below its intake.
  claim if succeeds {
    every i, run in result.schedule.runs {
      every tick, rate in result.pumped.rates[i] {
        rate == 0.0 or (run.start <= tick < run.stop and result.can_draw(project, run, tick, rate))
      }
    }
  }

  // No setting turns a running pump down below its site's least rate.
  claim if succeeds {
    every i, run in result.schedule.runs {
      every tick, rate in result.pumped.rates[i] {
        simulation.keeps_least_rate(project, result.schedule.runs, result.settings, run, tick, rate)
      }
    }
  }

  claim if succeeds { result.has_true_verdicts(project) }

  // In no water year do the pumps take more than its allowance.
  claim if succeeds { keeps_licence(project, result.pumped.rates, result.accounts) }

  schedule = planner.plan(project)
  settings = settings_for(project, schedule)
  pumped = outcome(project, schedule, settings)
  accounts = accounts_of(project, settings, pumped.rates)
  Forecast { schedule, settings, accounts, pumped, unpumped: outcome(project, Schedule(0)) }
}

fn settings_for(project: Project, schedule: Schedule) -> List<Throttle> {
  terms = project.licence else return []
  settle(project, terms, schedule.runs, project.last_tick()).accounts().map(year => year.setting)
}

fn total_rate(rates: [List<F64>], tick: Int) -> F64 { rates.map(run => run[tick]).sum() }

// These are added up afresh from the rates that are reported, so a wrong setting can't go unseen.
fn accounts_of(project: Project, settings: [Throttle], rates: [List<F64>]) -> List<Account> {
  claim keeps_licence(project, rates, result)

  terms = project.licence else return []
  var accounts = List<Account>()
  for i, year in terms.years {
    invariant accounts.size == i
      and every j in 0..i { keeps_year(project, terms, rates, accounts, j) }

    var volume = 0.0
    for tick in year.first..year.stop {
      invariant identical(volume, taken(project, rates, year.first, tick))

      volume += total_rate(rates, tick) * project.step_days(tick)
    }

    (allowed, pumped) = (terms.allowance(accounts), cubic_metres_to_litres(volume))
    if not (pumped <= allowed) {
      panic("a year's setting keeps the pumps within its allowance")
    }

    accounts.push(Account { allowed, pumped, setting: settings[i] })
  }

  accounts
}

pub fn Forecast.wet_stages(self) -> Int { @pumped.watches.count(watch => not watch.is_dry) }

// All that a run pumps.
pub fn Forecast.volume(self, project: Project, run: Int) -> CubicMetres {
  List.filled_by(project.last_tick(), i => @pumped.rates[run][i] * project.step_days(i)).sum()
}

// How far a well is below its starting level, at each tick.
pub fn Forecast.falls(self, well: Int) -> List<F64> {
  levels = @pumped.well_levels[well]
  levels.map(level => levels[0] - level)
}

// How far a well is below where it would be with no pumps, at each tick.
pub fn Forecast.drawdowns(self, well: Int) -> List<F64> {
  (pumped, unpumped) = (@pumped.well_levels[well], @unpumped.well_levels[well])
  List.filled_by(pumped.size, tick => unpumped[tick] - pumped[tick])
}
