// Turns a project file into a project: places it on the grid and the calendar, converts its units,
// and refuses parts that don't fit together.
import json
import time { Date }
import ./aquifer { Aquifer, Barrier, Cell, Fault }
import ./bore { Bore }
import ./calendar { Calendar, tick_on }
import ./footprint
import ./geometry { Point, Segment, rounding }
import ./grid { Grid }
import ./licence { Licence, WaterYear }
import ./openings
import ./placement
import ./project { Project, Site, Well }
import ./project_file { FaultEntry, LicenceEntry, Mistake, ProjectFile, SiteEntry, StageEntry }
import ./raster
import ./stage { Stage }
import ./units { Litres, litre_per_second, megalitres_to_litres }

const days_per_year = 365.25

// A property of the aquifer, and the values that it may have.
table Property           | low: F64  | high: F64 {
  permeability_m_per_day | 0.0       | 100_000.0
  storage                | 0.000001  | 1.0
  base_m                 | -10_000.0 | 10_000.0
  initial_level_m        | -10_000.0 | 10_000.0
  recharge_mm_per_year   | 0.0       | 20_000.0
}

spec fn is_stage_for(stage: Stage, entry: StageEntry, file: ProjectFile, dates: [Date]) -> Bool {
  stage.name == entry.name
    and stage.floor == entry.floor_m
    and stage.margin == (entry.margin_m else file.margin_m)
    and dates.get(stage.first) == entry.start
    and dates.get(stage.last) == entry.end
    and stage.first <= stage.last
}

// A litre a second is 86.4 cubic metres a day.
spec fn has_rates_of(bore: Bore, entry: SiteEntry) -> Bool {
  0.0 <= entry.min_l_per_s <= entry.capacity_l_per_s
    and bore.least_rate == entry.min_l_per_s * 86.4
    and bore.capacity == entry.capacity_l_per_s * 86.4
}

// A fault seals unless it gives a leakage or a permeability above 0.
spec fn is_sealing(fault: FaultEntry) -> Bool {
  (fault.leakage else 0.0) == 0.0 and (fault.permeability_m_per_day else 0.0) == 0.0
}

// Whether two sites are never open together, or else aren't under a fifth of a cell apart by more
// than a ten-thousandth of a millimetre.
spec fn keep_apart(a: SiteEntry, b: SiteEntry, cell_size: F64) -> Bool {
  (a.closes is some(a_closes) and b.opens is some(b_opens) and a_closes <= b_opens)
    or (b.closes is some(b_closes) and a.opens is some(a_opens) and b_closes <= a_opens)
    or not ((b.at.0 - a.at.0).hypot(b.at.1 - a.at.1) < 0.2 * cell_size - 1e-7)
}

// `read_file` returns the text of a grid file that the project names.
pub fn load<E>(file: ProjectFile, read_file: fn(Str) -> Text fails E) -> Project {
  // No site or well is given a cell that's across a fault from where it stands.
  claim if succeeds {
    result.sites.size == file.sites.size and every i, site in file.sites {
      placement.can_reach(file.grid, file.faults, site.at, result.sites[i].bore.cell)
    }
  }

  claim if succeeds {
    result.wells.size == file.wells.size and every i, well in file.wells {
      placement.can_reach(file.grid, file.faults, well.at, result.wells[i].cell)
    }
  }

  // Nor does one stand in a held cell, whose level can't fall.
  claim if succeeds {
    (every site in result.sites { result.aquifer.is_held.get(site.bore.cell) == false })
      and every well in result.wells { result.aquifer.is_held.get(well.cell) == false }
  }

  // No two sites that are open together are less than a fifth of a cell apart.
  claim if succeeds {
    every j, site in file.sites {
      every other in file.sites[..j] { keep_apart(other, site, file.grid.cell_size) }
    }
  }

  // No water crosses a face that a sealing fault follows.
  claim if succeeds {
    every fault in file.faults {
      not is_sealing(fault)
        or every face in file.grid.faces_along(fault.line) { result.aquifer.is_sealed(face) }
    }
  }

  // The rules are kept for the file's own fleet, intakes, floors, margins and dates.
  claim if succeeds {
    result.pumps_owned == file.pumps_owned
      and every i, site in file.sites { result.sites[i].bore.intake == site.intake_m }
  }

  claim if succeeds {
    every i, site in file.sites { has_rates_of(result.sites[i].bore, site) }
  }

  claim if succeeds {
    result.stages.size == file.stages.size and every entry in file.stages {
      any stage in result.stages { is_stage_for(stage, entry, file, result.dates) }
    }
  }

  claim if succeeds { (result.licence is none) == (file.licence is none) }

  check_names("sites", file.sites.map(site => site.name))
  check_names("stages", file.stages.map(stage => stage.name))
  check_names("wells", file.wells.map(well => well.name))

  (grid, entry) = (file.grid, file.aquifer)
  permeability = values_of(:permeability_m_per_day, entry.permeability_m_per_day, grid, read_file)
  storage = values_of(:storage, entry.storage, grid, read_file)
  base = values_of(:base_m, entry.base_m, grid, read_file)
  initial_levels = values_of(:initial_level_m, entry.initial_level_m, grid, read_file)
  recharge = values_of(:recharge_mm_per_year, entry.recharge_mm_per_year, grid, read_file)
  cells = List.filled_by(grid.cell_count(), i => Cell {
    permeability: permeability[i],
    storage: storage[i],
    base: base[i],
    recharge: recharge[i] / 1000.0 / days_per_year,
  })

  for cell, level in initial_levels {
    if level < base[cell] {
      fail Mistake { message: "initial_level_m is below base_m at {raster.place_of(grid, cell)}" }
    }
  }

  aquifer = Aquifer(grid, cells, entry.held_edges, file.faults.map(fault => fault_on(grid, fault)))
  Calendar { dates, licence_dates } = Calendar(file)
  project = Project {
    name: file.name,
    stages: file.stages.map(stage => stage_of(stage, file, dates)).sorted_by(stage => stage.first),
    sites: file.sites.map(site => site_of(site, aquifer, file.faults, dates)),
    wells: file.wells.map(well => Well {
      name: well.name,
      cell: standing_cell(aquifer, file.faults, well.at, "well {well.name}"),
    }),
    pumps_owned: file.pumps_owned,
    licence: file.licence.map(terms => licence_of(terms, dates)),
    aquifer,
    initial_levels,
    dates,
    licence_dates,
  }

  check_spacing(file.sites, grid.cell_size)
  openings.check(grid, file.faults)
  project
}

fn check_names(list: Str, names: [Text]) {
  var seen = Set<Text>()
  for name in names {
    if seen.has(name) { fail Mistake { message: "two {list} are named {name}" } }
    seen.add(name)
  }
}

fn values_of<E>(
  property: Property,
  source: json.Tree,
  grid: Grid,
  read_file: fn(Str) -> Text fails E,
) -> List<F64> {
  rule = "{property.name} must be {property.low} to {property.high}"
  if source.as_float() is some(value) {
    if not (property.low <= value <= property.high) { fail Mistake { message: rule } }
    return List.filled(grid.cell_count(), value)
  }

  name = source.as_text()
    else fail Mistake { message: "{property.name} must be a number or a file's name" }
  text = read_file(name)
  values = raster.parse(text, grid) catch e { fail Mistake { message: "{name}: {e.reason}" } }
  if values.find_where(value => not (property.low <= value <= property.high)) is some(cell) {
    fail Mistake { message: "{name}: {raster.place_of(grid, cell)} is {values[cell]}, but {rule}" }
  }

  values
}

fn cell_of(grid: Grid, point: Point, owner: Str) -> Int {
  grid.cell_at(point) else fail Mistake { message: "{owner} is off the grid, at {point}" }
}

// The cell that a site or a well counts as standing in.
fn standing_cell(aquifer: Aquifer, faults: [FaultEntry], point: Point, owner: Str) -> Int {
  claim if succeeds {
    placement.can_reach(aquifer.grid, faults, point, result)
      and aquifer.is_held.get(result) == false
  }

  grid = aquifer.grid
  own = cell_of(grid, point, owner)
  cell = placement.cell_for(grid, faults, point, own) else {
    fault = faults.first_where(each_fault => placement.is_in_way(grid, each_fault, point, own))
      else panic("a point keeps its cell unless a fault is in its way")
    fail Mistake {
      message: "{owner} is cut off from every nearby cell's center, with fault {fault.name} in its "
        + "way; move it, or use smaller cells",
    }
  }

  if aquifer.is_held[cell] {
    fail Mistake { message: "{owner} is on a held edge, where the level can't fall" }
  }

  cell
}

fn fault_on(grid: Grid, entry: FaultEntry) -> Fault {
  claim if succeeds {
    result.faces == grid.faces_along(entry.line) and result.barrier.seals() == is_sealing(entry)
  }

  faces = grid.faces_along(entry.line)
  if faces.is_empty() {
    fail Mistake { message: "fault {entry.name} doesn't pass between any two cells" }
  }

  Fault { faces, barrier: barrier_of(entry) }
}

fn barrier_of(entry: FaultEntry) -> Barrier {
  claim if succeeds { result.seals() == is_sealing(entry) }

  if entry.width_m is none and entry.permeability_m_per_day is none {
    return :leakage(entry.leakage else 0.0)
  }

  owner = "fault {entry.name}"
  if entry.leakage is not none {
    fail Mistake { message: "{owner} can't have leakage with width_m or permeability_m_per_day" }
  }

  (some(width), some(permeability)) = (entry.width_m, entry.permeability_m_per_day)
    else fail Mistake { message: "{owner} needs both width_m and permeability_m_per_day" }
  if not (width > 0.0) { fail Mistake { message: "{owner} needs a width_m above 0" } }
  if not (permeability >= 0.0) {
    fail Mistake { message: "{owner} needs a permeability_m_per_day of 0 or more" }
  }

  :zone(width, permeability)
}

fn stage_of(entry: StageEntry, file: ProjectFile, dates: [Date]) -> Stage {
  proved require dates.is_sorted() and dates.has(entry.start) and dates.has(entry.end)
  proved require entry.start <= entry.end
  claim if succeeds { is_stage_for(result, entry, file, dates) }

  for point in entry.outline { _ = cell_of(file.grid, point, "stage {entry.name}") }
  cells = footprint.cells_of(file.grid, file.faults, entry.outline)
  if cells.is_empty() {
    fail Mistake { message: "stage {entry.name} covers no cell" }
  }

  Stage {
    name: entry.name,
    cells,
    floor: entry.floor_m,
    margin: entry.margin_m else file.margin_m,
    first: tick_on(dates, entry.start),
    last: tick_on(dates, entry.end),
  }
}

fn site_of(entry: SiteEntry, aquifer: Aquifer, faults: [FaultEntry], dates: [Date]) -> Site {
  claim if succeeds {
    placement.can_reach(aquifer.grid, faults, entry.at, result.bore.cell)
      and aquifer.is_held.get(result.bore.cell) == false
      and result.bore.intake == entry.intake_m
      and has_rates_of(result.bore, entry)
  }

  owner = "site {entry.name}"
  cell = standing_cell(aquifer, faults, entry.at, owner)
  if entry.diameter_m > bore.widest_diameter(aquifer.grid.cell_size) {
    fail Mistake { message: "{owner} has a diameter_m of over a fifth of the cell size" }
  }

  if entry.opens is some(opens) and entry.closes is some(closes) and closes <= opens {
    fail Mistake { message: "{owner} has to open before it closes" }
  }

  if not (0.0 <= entry.min_l_per_s <= entry.capacity_l_per_s) {
    fail Mistake { message: "{owner} needs a min_l_per_s from 0 up to its capacity_l_per_s" }
  }

  capacity = entry.capacity_l_per_s * litre_per_second
  least_rate = entry.min_l_per_s * litre_per_second
  Site {
    name: entry.name,
    bore: Bore(aquifer, cell, entry.intake_m, capacity, entry.diameter_m, least_rate),
    opens: entry.opens.map(date => tick_on(dates, date)) else 0,
    closes: entry.closes.map(date => tick_on(dates, date)) else dates.size - 1,
  }
}

fn check_spacing(sites: [SiteEntry], cell_size: F64) {
  claim succeeds == every j, site in sites {
    every other in sites[..j] { keep_apart(other, site, cell_size) }
  }

  least = bore.least_spacing(cell_size) - rounding
  for j, site in sites {
    for other in sites[..j] {
      is_close = Segment { from: other.at, to: site.at }.length() < least
      if is_close and not makes_way(other, site) and not makes_way(site, other) {
        fail Mistake {
          message: "sites {other.name} and {site.name} are less than a fifth of a cell apart; "
            + "close one by the date that the other opens, move one, or use smaller cells",
        }
      }
    }
  }
}

fn makes_way(site: SiteEntry, next: SiteEntry) -> Bool {
  site.closes is some(closes) and next.opens is some(opens) and closes <= opens
}

fn licence_of(entry: LicenceEntry, dates: [Date]) -> Licence {
  grants = grants_of(entry.ml_per_year)
  var years = List<WaterYear>()

  // No step begins on the last date, but a forecast that has only that date still has its year.
  for tick in 0..max(dates.size - 1, 1) {
    date = dates[tick]
    begins_in: Int = if date.month >= entry.first_month { date.year } else { date.year - 1 }
    stop = min(tick + 1, dates.size - 1)
    if edit years.last() is some(year) and year.begins_in == begins_in {
      year.stop = stop
    } else {
      grant = grants[min(years.size, grants.size - 1)]
      years.push(WaterYear { begins_in, first: tick, stop, grant })
    }
  }

  Licence {
    first_month: entry.first_month,
    years,
    carry_over: megalitres_to_litres(entry.carry_over_ml),
  }
}

fn grants_of(ml_per_year: json.Tree) -> List<Litres> {
  items: List<json.Tree> = if ml_per_year is :list(list) { list } else { [ml_per_year] }
  amounts = items.filter_map(item => item.as_float()).filter(ml => ml.is_finite() and ml >= 0.0)
  if items.is_empty() or amounts.size < items.size {
    fail Mistake {
      message: "ml_per_year must be a number that's 0 or more, or a list of at least one of those",
    }
  }

  amounts.map(ml => megalitres_to_litres(ml))
}
