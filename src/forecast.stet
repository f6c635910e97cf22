// A plan and its results, beside what would have happened with no pumps.
import ./planner
import ./project { Project }
import ./schedule { Schedule }
import ./simulation { Outcome, outcome }

pub data Forecast { schedule: Schedule, pumped: Outcome, unpumped: Outcome }

pub fn Forecast.new(project: Project) -> Forecast {
  // Running pumps never outnumber those that the project owns.
  claim if succeeds {
    every tick: Int {
      result.schedule.runs.count(run => run.covers(tick)) <= project.pumps_owned
    }
  }

  // A stage is dry just if, with the schedule's pumps and no others, every one of its cells clears
  // the margin on every one of its dates.
  claim if succeeds {
    result.pumped.watches.size == project.stages.size and every i, stage in project.stages {
      result.pumped.watches[i].is_dry
        == simulation.stays_dry(project, result.schedule.runs, stage, project.dates.size)
    }
  }

  schedule = planner.plan(project)
  Forecast { pumped: outcome(project, schedule), unpumped: outcome(project, Schedule(0)), schedule }
}

pub fn Forecast.wet_stages(self) -> Int { @pumped.watches.count(watch => not watch.is_dry) }

// The cubic metres that a run pumps.
pub fn Forecast.volume(self, project: Project, run: Int) -> F64 {
  List.filled_by(project.last_tick(), i => @pumped.rates[run][i] * project.step_days(i)).sum()
}

// How far a well is below its starting level, at each tick.
pub fn Forecast.falls(self, well: Int) -> List<F64> {
  levels = @pumped.well_levels[well]
  levels.map(level => levels[0] - level)
}

// How far a well is below where it would be with no pumps, at each tick.
pub fn Forecast.drawdowns(self, well: Int) -> List<F64> {
  (pumped, unpumped) = (@pumped.well_levels[well], @unpumped.well_levels[well])
  List.filled_by(pumped.size, tick => unpumped[tick] - pumped[tick])
}
