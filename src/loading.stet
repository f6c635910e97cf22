// Turns a project file into a project: places it on the grid and the calendar, converts its units,
// and refuses parts that don't fit together.
import time { Date }
import ./aquifer { Aquifer }
import ./calendar { Calendar, tick_on }
import ./footprint
import ./loading/faults { fault_on, is_sealing }
import ./loading/places { cell_of, standing_cell }
import ./loading/rock { Rock }
import ./loading/sites { check_spacing, has_rates_of, keep_apart, site_of }
import ./loading/water_years { licence_of }
import ./openings
import ./placement
import ./project { Project, Well }
import ./project_file { Mistake, ProjectFile, StageEntry }
import ./stage { Stage }

spec fn is_stage_for(stage: Stage, entry: StageEntry, file: ProjectFile, dates: [Date]) -> Bool {
  stage.name == entry.name
    and stage.floor == entry.floor_m
    and stage.margin == (entry.margin_m else file.margin_m)
    and dates.get(stage.first) == entry.start
    and dates.get(stage.last) == entry.end
    and stage.first <= stage.last
}

// `read_file` returns the text of a grid file that the project names.
pub fn load<E>(file: ProjectFile, read_file: fn(Str) -> Text fails E) -> Project {
  // No site or well is given a cell that's across a fault from where it stands.
  claim if succeeds {
    result.sites.size == file.sites.size and every i, site in file.sites {
      placement.can_reach(file.grid, file.faults, site.at, result.sites[i].bore.cell)
    }
  }

  claim if succeeds {
    result.wells.size == file.wells.size and every i, well in file.wells {
      placement.can_reach(file.grid, file.faults, well.at, result.wells[i].cell)
    }
  }

  // Nor does one stand in a held cell, whose level can't fall.
  claim if succeeds {
    (every site in result.sites { result.aquifer.is_held.get(site.bore.cell) == false })
      and every well in result.wells { result.aquifer.is_held.get(well.cell) == false }
  }

  // No two sites that are open together are less than a fifth of a cell apart.
  claim if succeeds {
    every j, site in file.sites {
      every other in file.sites[..j] { keep_apart(other, site, file.grid.cell_size) }
    }
  }

  // No water crosses a face that a sealing fault follows.
  claim if succeeds {
    every fault in file.faults {
      not is_sealing(fault)
        or every face in file.grid.faces_along(fault.line) { result.aquifer.is_sealed(face) }
    }
  }

  // The rules are kept for the file's own fleet, intakes, floors, margins and dates.
  claim if succeeds {
    result.pumps_owned == file.pumps_owned
      and every i, site in file.sites { result.sites[i].bore.intake == site.intake_m }
  }

  claim if succeeds {
    every i, site in file.sites { has_rates_of(result.sites[i].bore, site) }
  }

  claim if succeeds {
    result.stages.size == file.stages.size and every entry in file.stages {
      any stage in result.stages { is_stage_for(stage, entry, file, result.dates) }
    }
  }

  claim if succeeds { (result.licence is none) == (file.licence is none) }

  check_names("sites", file.sites.map(site => site.name))
  check_names("stages", file.stages.map(stage => stage.name))
  check_names("wells", file.wells.map(well => well.name))

  grid = file.grid
  Rock { cells, initial_levels } = Rock(file.aquifer, grid, read_file)
  faults = file.faults.map(fault => fault_on(grid, fault))
  aquifer = Aquifer(grid, cells, file.aquifer.held_edges, faults)
  Calendar { dates, licence_dates } = Calendar(file)
  project = Project {
    name: file.name,
    stages: file.stages.map(stage => stage_of(stage, file, dates)).sorted_by(stage => stage.first),
    sites: file.sites.map(site => site_of(site, aquifer, file.faults, dates)),
    wells: file.wells.map(well => Well {
      name: well.name,
      cell: standing_cell(aquifer, file.faults, well.at, "well {well.name}"),
    }),
    pumps_owned: file.pumps_owned,
    licence: file.licence.map(terms => licence_of(terms, dates)),
    aquifer,
    initial_levels,
    dates,
    licence_dates,
  }

  check_spacing(file.sites, grid.cell_size)
  openings.check(grid, file.faults)
  project
}

fn check_names(list: Str, names: [Text]) {
  var seen = Set<Text>()
  for name in names {
    if seen.has(name) { fail Mistake { message: "two {list} are named {name}" } }
    seen.add(name)
  }
}

fn stage_of(entry: StageEntry, file: ProjectFile, dates: [Date]) -> Stage {
  proved require dates.is_sorted() and dates.has(entry.start) and dates.has(entry.end)
  proved require entry.start <= entry.end
  claim if succeeds { is_stage_for(result, entry, file, dates) }

  for point in entry.outline { _ = cell_of(file.grid, point, "stage {entry.name}") }
  cells = footprint.cells_of(file.grid, file.faults, entry.outline)
  if cells.is_empty() {
    fail Mistake { message: "stage {entry.name} covers no cell" }
  }

  Stage {
    name: entry.name,
    cells,
    floor: entry.floor_m,
    margin: entry.margin_m else file.margin_m,
    first: tick_on(dates, entry.start),
    last: tick_on(dates, entry.end),
  }
}
