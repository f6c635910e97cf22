// A plan and its results, beside what would have happened with no pumps.
import ./licence { Account, Throttle, litres }
import ./planner
import ./project { Project }
import ./rationing { settle }
import ./schedule { Run, Schedule }
import ./simulation { Outcome, outcome }
import ./stage { Stage }

pub data Forecast {
  schedule: Schedule,
  settings: List<Throttle>,  // for each water year
  accounts: List<Account>,   // the same
  pumped: Outcome,
  unpumped: Outcome,
}

// Whether, with the schedule's pumps at their settings and no others, every one of a stage's cells
// clears the margin on every one of its dates.
pub spec fn Forecast.dries(self, project: Project, stage: Stage) -> Bool {
  simulation.stays_dry(project, @schedule.runs, @settings, stage, project.dates.size)
}

pub spec fn Forecast.has_true_verdicts(self, project: Project) -> Bool {
  @pumped.watches.size == project.stages.size
    and every i, stage in project.stages { @pumped.watches[i].is_dry == @dries(project, stage) }
}

spec fn Forecast.can_draw(self, project: Project, run: Run, tick: Int, rate: F64) -> Bool {
  site = project.sites.get(run.site) else return false
  after = simulation.levels_on(project, @schedule.runs, @settings, tick + 1)
  level = after.get(site.bore.cell) else return false
  level > site.bore.intake and if site.bore.capacity >= 0.0 { 0.0 < rate <= site.bore.capacity }
}

pub fn Forecast.new(project: Project) -> Forecast {
  // Running pumps never outnumber those that the project owns.
  claim if succeeds {
    every tick: Int {
      result.schedule.runs.count(run => run.covers(tick)) <= project.pumps_owned
    }
  }

  // The figures come from running just the schedule's pumps, and are compared with running none.
  claim if succeeds {
    result.pumped.follows(project, result.schedule.runs, result.settings)
      and result.unpumped.follows(project, [], [])
  }

  // No pump draws outside its run, backward, over its capacity or from below its intake.
  claim if succeeds {
    every i, run in result.schedule.runs {
      every tick, rate in result.pumped.rates[i] {
        rate == 0.0 or (run.start <= tick < run.stop and result.can_draw(project, run, tick, rate))
      }
    }
  }

  claim if succeeds { result.has_true_verdicts(project) }

  schedule = planner.plan(project)
  settings = settings_for(project, schedule)
  pumped = outcome(project, schedule, settings)
  accounts = accounts_of(project, settings, pumped.rates)
  Forecast { schedule, settings, accounts, pumped, unpumped: outcome(project, Schedule(0)) }
}

fn settings_for(project: Project, schedule: Schedule) -> List<Throttle> {
  terms = project.licence else return []
  settle(project, terms, schedule.runs, project.last_tick()).accounts().map(year => year.setting)
}

// These are added up afresh from the rates that are reported, so a wrong setting can't go unseen.
fn accounts_of(project: Project, settings: [Throttle], rates: [List<F64>]) -> List<Account> {
  terms = project.licence else return []
  var accounts = List<Account>()
  for i, year in terms.years {
    var volume = 0.0
    for tick in year.first..year.stop {
      volume += rates.map(run => run[tick]).sum() * project.step_days(tick)
    }

    (allowed, pumped) = (terms.allowance(accounts), litres(volume))
    if not (pumped <= allowed) {
      panic("a year's setting keeps the pumps within its allowance")
    }

    accounts.push(Account { allowed, pumped, setting: settings[i] })
  }

  accounts
}

pub fn Forecast.wet_stages(self) -> Int { @pumped.watches.count(watch => not watch.is_dry) }

// The cubic metres that a run pumps.
pub fn Forecast.volume(self, project: Project, run: Int) -> F64 {
  List.filled_by(project.last_tick(), i => @pumped.rates[run][i] * project.step_days(i)).sum()
}

// How far a well is below its starting level, at each tick.
pub fn Forecast.falls(self, well: Int) -> List<F64> {
  levels = @pumped.well_levels[well]
  levels.map(level => levels[0] - level)
}

// How far a well is below where it would be with no pumps, at each tick.
pub fn Forecast.drawdowns(self, well: Int) -> List<F64> {
  (pumped, unpumped) = (@pumped.well_levels[well], @unpumped.well_levels[well])
  List.filled_by(pumped.size, tick => unpumped[tick] - pumped[tick])
}
