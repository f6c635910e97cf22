// A plan and its results, beside what would have happened with no pumps.
import ./planner
import ./project { Project }
import ./schedule { Run, Schedule }
import ./simulation { Outcome, outcome }
import ./stage { Stage }

pub data Forecast { schedule: Schedule, pumped: Outcome, unpumped: Outcome }

// Whether, with the schedule's pumps and no others, every one of a stage's cells clears the margin
// on every one of its dates.
pub spec fn Forecast.dries(self, project: Project, stage: Stage) -> Bool {
  simulation.stays_dry(project, @schedule.runs, [], stage, project.dates.size)
}

pub spec fn Forecast.has_true_verdicts(self, project: Project) -> Bool {
  @pumped.watches.size == project.stages.size
    and every i, stage in project.stages { @pumped.watches[i].is_dry == @dries(project, stage) }
}

spec fn Forecast.can_draw(self, project: Project, run: Run, tick: Int, rate: F64) -> Bool {
  site = project.sites.get(run.site) else return false
  after = simulation.levels_on(project, @schedule.runs, [], tick + 1)
  level = after.get(site.bore.cell) else return false
  level > site.bore.intake and if site.bore.capacity >= 0.0 { 0.0 < rate <= site.bore.capacity }
}

pub fn Forecast.new(project: Project) -> Forecast {
  // Running pumps never outnumber those that the project owns.
  claim if succeeds {
    every tick: Int {
      result.schedule.runs.count(run => run.covers(tick)) <= project.pumps_owned
    }
  }

  // The figures come from running just the schedule's pumps, and are compared with running none.
  claim if succeeds {
    result.pumped.follows(project, result.schedule.runs, [])
      and result.unpumped.follows(project, [], [])
  }

  // No pump draws outside its run, backward, over its capacity or from below its intake.
  claim if succeeds {
    every i, run in result.schedule.runs {
      every tick, rate in result.pumped.rates[i] {
        rate == 0.0 or (run.start <= tick < run.stop and result.can_draw(project, run, tick, rate))
      }
    }
  }

  claim if succeeds { result.has_true_verdicts(project) }

  schedule = planner.plan(project)
  Forecast { pumped: outcome(project, schedule), unpumped: outcome(project, Schedule(0)), schedule }
}

pub fn Forecast.wet_stages(self) -> Int { @pumped.watches.count(watch => not watch.is_dry) }

// The cubic metres that a run pumps.
pub fn Forecast.volume(self, project: Project, run: Int) -> F64 {
  List.filled_by(project.last_tick(), i => @pumped.rates[run][i] * project.step_days(i)).sum()
}

// How far a well is below its starting level, at each tick.
pub fn Forecast.falls(self, well: Int) -> List<F64> {
  levels = @pumped.well_levels[well]
  levels.map(level => levels[0] - level)
}

// How far a well is below where it would be with no pumps, at each tick.
pub fn Forecast.drawdowns(self, well: Int) -> List<F64> {
  (pumped, unpumped) = (@pumped.well_levels[well], @unpumped.well_levels[well])
  List.filled_by(pumped.size, tick => unpumped[tick] - pumped[tick])
}
