import ./aquifer { Cell }
import ./geometry { Point }
import ./mines { Mine, held_tank, tank }

test "the project is placed on its grid and calendar, in the model's units" {
  project = Mine { ..tank, recharge: :even(365.25) }.load()
  expect project.dates.map(date => "{date.month}/{date.day}").join(" ")
    == "1/1 1/5 1/11 1/21 1/31 2/5 2/10 2/20 3/1"
  expect project.stages
    == [Stage { name: "Cut", cells: [2], floor: 97.0, margin: 3.0, first: 5, last: 7 }]
  expect project.aquifer.cells[2]
    == Cell { permeability: 500.0, storage: 0.1, base: 2.0, recharge: 0.001 }
  expect held_tank.load().aquifer.is_held == [true, false, false]
  expect project.aquifer.east_links.map(link => link.conductance) == [0.0, 500.0, 0.0]
  site = project.sites[0]
  expect (site.bore.cell, site.bore.intake, site.bore.capacity) == (1, 20.0, 864.0)
  expect (site.opens, site.closes, project.pumps_owned) == (1, 8, 1)
  expect project.wells.map(well => well.cell) == [2, 0]
}

test "by default a stage has the project's margin, and the forecast ends with the digging" {
  project =
    Mine { ..tank, end: none, stages: [mines.Stage { ..tank.stages[0], margin_m: none }] }.load()
  expect project.stages[0].margin == 2.0 and "{project.dates[project.last_tick()]}" == "2027-02-20"
}

test "stages are taken in order of their starts" {
  cut = tank.stages[0]
  mine = Mine { ..tank, stages: [mines.Stage { ..cut, name: "Last", start: cut.end }, cut] }
  expect mine.load().stages.map(stage => stage.name) == ["Cut", "Last"]
}

test "two sites, two stages or two wells can't have one name" {
  expect Mine { ..tank, sites: tank.sites + tank.sites }.mistake() == "two sites are named B1"
  expect Mine { ..tank, stages: tank.stages + tank.stages }.mistake() == "two stages are named Cut"
  wells = tank.wells.map(well => mines.Well { ..well, name: "Near" })
  expect Mine { ..tank, wells }.mistake() == "two wells are named Near"
}

test "a well that's off the grid is refused" {
  well = mines.Well { name: "Near", at: (1350.0, 5050.0) }
  expect Mine { ..tank, wells: [well] }.mistake() == "well Near is off the grid, at (1350, 5050)"
}

fn tank_dug_in(outline: [Point]) -> Mine {
  Mine { ..tank, stages: [mines.Stage { ..tank.stages[0], outline }] }
}

test "a stage that's off the grid, or only a line, is refused" {
  expect tank_dug_in([(1200.0, 5000.0), (1300.0, 5000.0), (1300.0, 5101.0)]).mistake()
    == "stage Cut is off the grid, at (1300, 5101)"
  expect tank_dug_in([(1200.0, 5000.0), (1300.0, 5000.0), (1250.0, 5000.0)]).mistake()
    == "stage Cut covers no cell"
  expect tank_dug_in([(1200.0, 5000.0), (1250.0, 5050.0), (1300.0, 5100.0)]).mistake()
    == "stage Cut covers no cell"
}

test "damaged files are loaded or refused, with no panic" (position: u16, new_byte: u8?) {
  var damaged = concat([tank.json(), "|", tank.grid_files()["base.asc"]])
  index = Int(position) % damaged.size
  if new_byte is some(byte) { damaged[index] = byte } else { _ = damaged.remove(index) }
  (project_text, raster_text) = damaged.utf8_lossy().cut_last('|')
  _ = load(project_file.parse(project_text), _ => copy (raster_text else "")) catch e {
    expect not e.message.is_empty()
    return
  }
}
