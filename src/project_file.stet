// What project.json may hold, in the user's units, and the range of each value.
import json { Json }
import time { Date }
import ./geometry { Point }
import ./grid { Edge, Grid }
import ./units { Megalitres }

const max_cells = 1_000_000

pub type Name = Text where not it.is_blank(), "can't be blank"
pub type Elevation = F64 where -10_000.0 <= it <= 10_000.0, "must be -10,000 to 10,000 metres"
pub type Margin = F64 where 0.0 <= it <= 10_000.0, "must be 0 to 10,000 metres"
pub type Capacity = F64 where 0.0 < it <= 100_000.0, "must be above 0, and at most 100,000 L/s"
pub type Diameter = F64 where it >= 0.01, "must be at least 0.01 metres"
pub type Share = F64 where 0.0 <= it <= 1.0, "must be 0 to 1"
pub type CarryOver = Megalitres where it >= 0.0, "must be 0 or more"
pub type StepDays = Int where it >= 1, "must be at least 1"
pub type PumpCount = Int where 0 <= it <= 1_000_000
pub type Line = List<Point> where it.size >= 2, "needs at least 2 points"
pub type Outline = List<Point> where it.size >= 3, "needs at least 3 points"
pub type Stages = List<StageEntry> where it.size >= 1, "needs at least one stage"

pub data ProjectFile is Json {
  name: Name,
  start: Date,
  end: Date?,
  step_days: StepDays = 7,
  margin_m: Margin,
  pumps_owned: PumpCount,
  grid: Grid,
  aquifer: AquiferEntry,
  faults: List<FaultEntry> = [],
  sites: List<SiteEntry>,
  stages: Stages,
  wells: List<WellEntry> = [],
  licence: LicenceEntry?,
}

// Each tree is a number for every cell, or the name of a grid file.
pub data AquiferEntry {
  permeability_m_per_day: json.Tree,
  storage: json.Tree,
  base_m: json.Tree,
  initial_level_m: json.Tree,
  recharge_mm_per_year: json.Tree,
  held_edges: List<Edge>,
}

// The width and the permeability are checked in loading, where a refusal can name the fault.
pub data FaultEntry {
  name: Name,
  line: Line,
  leakage: Share? = none,
  width_m: F64? = none,
  permeability_m_per_day: F64? = none,
}

// A fault with none of the three seals, so a null mustn't pass for a key that's left out.
pub FaultEntry is Json { null_is_none = false }

pub data SiteEntry {
  name: Name,
  at: Point,
  intake_m: Elevation,
  capacity_l_per_s: Capacity,
  min_l_per_s: F64 = 0.0,  // checked in loading, against the capacity
  diameter_m: Diameter = 0.3,
  opens: Date?,
  closes: Date?,
}

pub data StageEntry {
  name: Name,
  start: Date,
  end: Date,
  floor_m: Elevation,
  margin_m: Margin?,
  outline: Outline,
}

pub data WellEntry { name: Name, at: Point }

// The tree is a number for every water year, or a list with one for each.
pub data LicenceEntry {
  ml_per_year: json.Tree,
  first_month: time.Month = 7,
  carry_over_ml: CarryOver = 0.0,
}

// A mistake in the project, worded for the user.
pub data Mistake { message: Text }

pub fn parse(text: Str) -> ProjectFile {
  // A grid that's too large is refused here, before anything is kept for each of its cells.
  claim if succeeds { result.grid.columns * result.grid.rows <= 1_000_000 }

  file = json.decode_strict<ProjectFile>(text, accepts_non_finite: false) catch e {
    // An error's own text leaves out the name of an unknown key.
    if e.path.starts_with("licence.") { fail Mistake { message: "\"{e.path}\": {e.reason}" } }
    fail Mistake { message: "{e}" }
  }

  cells = i128(file.grid.columns) * file.grid.rows
  if cells > max_cells {
    fail Mistake {
      message: "the grid has {cells.text().with_commas()} cells, and the limit is "
        + max_cells.with_commas(),
    }
  }

  file
}
