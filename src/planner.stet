// Chooses the pumps and their dates, one stage at a time, in order of the stages' starts.
//
// There are two searches. Each gives its steps in order, at the top of its own file.
part planner/unlimited, planner/licensed

// Both of them use these.
part planner/trials, planner/pumps, planner/last_moves

// Only the search within a licence uses these.
part planner/running_on, planner/retiming, planner/trimming, planner/least_rates

import parallel
import ./calendar { tick_on }
import ./licence { Account, full }
import ./project { Project }
import ./rationing { Settled, settle }
import ./schedule { Run, Schedule, parts_before }
import ./searching { bisect, first_found, indexes_of, max_probes, ticks_from }
import ./simulation { watch_stages }
import ./stage { Stage, Watch }
import ./units { Litres }

pub fn plan(project: Project) -> Schedule {
  claim if succeeds { result.owned == project.pumps_owned }

  if project.licence is none { plan_unlimited(project) } else { plan_within_licence(project) }
}
