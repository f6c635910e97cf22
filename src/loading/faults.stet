// Puts each fault on the cell faces that it follows, and checks how it's said to hold back water.
import ../aquifer { Barrier, Fault }
import ../grid { Grid }
import ../project_file { FaultEntry, Mistake }

// A fault seals unless it gives a leakage or a permeability above 0.
pub spec fn is_sealing(fault: FaultEntry) -> Bool {
  (fault.leakage else 0.0) == 0.0 and (fault.permeability_m_per_day else 0.0) == 0.0
}

pub fn fault_on(grid: Grid, entry: FaultEntry) -> Fault {
  claim if succeeds {
    result.faces == grid.faces_along(entry.line) and result.barrier.seals() == is_sealing(entry)
  }

  faces = grid.faces_along(entry.line)
  if faces.is_empty() {
    fail Mistake { message: "fault {entry.name} doesn't pass between any two cells" }
  }

  Fault { faces, barrier: barrier_of(entry) }
}

fn barrier_of(entry: FaultEntry) -> Barrier {
  claim if succeeds { result.seals() == is_sealing(entry) }

  if entry.width_m is none and entry.permeability_m_per_day is none {
    return :leakage(entry.leakage else 0.0)
  }

  owner = "fault {entry.name}"
  if entry.leakage is not none {
    fail Mistake { message: "{owner} can't have leakage with width_m or permeability_m_per_day" }
  }

  (some(width), some(permeability)) = (entry.width_m, entry.permeability_m_per_day)
    else fail Mistake { message: "{owner} needs both width_m and permeability_m_per_day" }
  if not (width > 0.0) { fail Mistake { message: "{owner} needs a width_m above 0" } }
  if not (permeability >= 0.0) {
    fail Mistake { message: "{owner} needs a permeability_m_per_day of 0 or more" }
  }

  :zone(width, permeability)
}
