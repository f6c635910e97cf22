import ./samples { base_asc, project_json }

fn load_text(text: Str, raster_text: Str = base_asc) -> Project {
  load(project_file.parse(text), _ => copy raster_text)
}

fn refusal(from: Str, to: Str) -> Text {
  _ = load_text(project_json.replace(from, to), base_asc.replace(from, to)) catch e {
    return e.message
  }

  "accepted"
}

test "the project is placed on its grid and calendar, in the model's units" {
  project = load_text(project_json.replace(`_year": 0`, `_year": 365.25`))
  expect project.dates.map(date => "{date.month}/{date.day}").join(" ")
    == "1/1 1/5 1/11 1/21 1/31 2/5 2/10 2/20 3/1"
  expect project.stages
    == [Stage { name: "Cut", cells: [2], floor: 97.0, margin: 3.0, first: 5, last: 7 }]
  expect project.aquifer.cells[2]
    == Cell { permeability: 500.0, storage: 0.1, base: 2.0, recharge: 0.001 }
  expect project.aquifer.is_held == [true, false, false]
  expect project.aquifer.east_links.map(link => link.conductance) == [0.0, 500.0, 0.0]
  site = project.sites[0]
  expect (site.bore.cell, site.bore.intake, site.bore.capacity) == (1, 20.0, 864.0)
  expect (site.opens, site.closes, project.pumps_owned) == (1, 8, 1)
  expect project.wells.map(well => well.cell) == [2, 0]
}

test "by default a stage has the project's margin, and the forecast ends with the digging" {
  project =
    load_text(project_json.replace(`"margin_m": 3,`, "").replace(`"end": "2027-03-01",`, ""))
  expect project.stages[0].margin == 2.0 and "{project.dates[project.last_tick()]}" == "2027-02-20"
}

test "stages are taken in order of their starts" {
  var file = project_file.parse(project_json)
  file.stages = [
    StageEntry { ..file.stages[0], name: "Last", start: file.stages[0].end },
    file.stages[0],
  ]
  expect load(file, _ => copy base_asc).stages.map(stage => stage.name) == ["Cut", "Last"]
}

test "rock that can't exist is refused" {
  expect refusal("0.1,", "0,") == "storage must be 0.000001 to 1"
  expect refusal("0.1,", "[],") == "storage must be a number or a file's name"
  expect refusal("0 1 2", "0 1 2e9")
    == "base.asc: row 1, column 3 is 2000000000, but base_m must be -10000 to 10000"
  expect refusal("0 1 2", "0 1") == "base.asc: it has 2 values, for 3 cells"
  expect refusal("0 1 2", "0 101 2") == "initial_level_m is below base_m at row 1, column 2"
}

test "things in impossible places are refused" {
  expect refusal("[1150, 5050]", "[5050, 1150]") == "site B1 is off the grid, at (5050, 1150)"
  expect refusal("[1150, ", "[1050, ") == "site B1 is on a held edge, where the level can't fall"
  expect refusal("0.2,", "21,") == "site B1 has a diameter_m of over a fifth of the cell size"
  expect refusal("[1250, ", "[1350, ") == "well Near is off the grid, at (1350, 5050)"
  expect refusal("[1300, 5100]", "[1300, 5101]") == "stage Cut is off the grid, at (1300, 5101)"
  expect refusal("[1300, 5100]", "[1250, 5000]") == "stage Cut covers no cell"
  expect refusal("[1100, 6000]", "[1100, 4500]") == "fault Wall doesn't pass between any two cells"
  expect refusal("Far", "Near") == "two wells are named Near"
}

test "dates out of order are refused" {
  expect refusal("2027-02-20", "2027-02-04") == "stage Cut ends before it starts"
  outside = "stage Cut is outside the forecast, 2027-01-01 to 2027-03-01"
  expect refusal("2027-02-20", "2027-03-02") == outside
  expect refusal("2027-02-05", "2026-12-31") == outside
  expect refusal("2030-01-01", "2027-01-05") == "site B1 has to open before it closes"
}

test "damaged files are loaded or refused, with no panic" (position: u16, new_byte: u8?) {
  var damaged = concat([project_json, "|", base_asc])
  index = Int(position) % damaged.size
  if new_byte is some(byte) { damaged[index] = byte } else { _ = damaged.remove(index) }
  (project_text, raster_text) = damaged.utf8_lossy().cut_last('|')
  _ = load_text(project_text, raster_text else "") catch e {
    expect not e.message.is_empty()
    return
  }
}
