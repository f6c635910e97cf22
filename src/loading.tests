import json
import random
import ./aquifer { Cell }
import ./grid { Edge, Face, Grid }
import ./licence { Licence, WaterYear }
import ./project_file { FaultEntry, SiteEntry, WellEntry }
import ./samples { base_asc, basin_json, project_json, spread }

fn load_text(text: Str, raster_text: Str = base_asc) -> Project {
  load(project_file.parse(text), _ => copy raster_text)
}

// The sample with its western cell held, and so with no well there.
const held_json =
  project_json.replace(`[]`, `["west"]`).replace(`, {"name": "Far", "at": [1050, 5050]}`, "")

fn refusal(from: Str, to: Str, text: Str = project_json) -> Text {
  _ = load_text(text.replace(from, to), base_asc.replace(from, to)) catch e { return e.message }

  "accepted"
}

test "the project is placed on its grid and calendar, in the model's units" {
  project = load_text(project_json.replace(`_year": 0`, `_year": 365.25`))
  expect project.dates.map(date => "{date.month}/{date.day}").join(" ")
    == "1/1 1/5 1/11 1/21 1/31 2/5 2/10 2/20 3/1"
  expect project.stages
    == [Stage { name: "Cut", cells: [2], floor: 97.0, margin: 3.0, first: 5, last: 7 }]
  expect project.aquifer.cells[2]
    == Cell { permeability: 500.0, storage: 0.1, base: 2.0, recharge: 0.001 }
  expect load_text(held_json).aquifer.is_held == [true, false, false]
  expect project.aquifer.east_links.map(link => link.conductance) == [0.0, 500.0, 0.0]
  site = project.sites[0]
  expect (site.bore.cell, site.bore.intake, site.bore.capacity) == (1, 20.0, 864.0)
  expect (site.opens, site.closes, project.pumps_owned) == (1, 8, 1)
  expect project.wells.map(well => well.cell) == [2, 0]
}

test "by default a stage has the project's margin, and the forecast ends with the digging" {
  project =
    load_text(project_json.replace(`"margin_m": 3,`, "").replace(`"end": "2027-03-01",`, ""))
  expect project.stages[0].margin == 2.0 and "{project.dates[project.last_tick()]}" == "2027-02-20"
}

test "stages are taken in order of their starts" {
  var file = project_file.parse(project_json)
  file.stages = [
    StageEntry { ..file.stages[0], name: "Last", start: file.stages[0].end },
    file.stages[0],
  ]
  expect load(file, _ => copy base_asc).stages.map(stage => stage.name) == ["Cut", "Last"]
}

type Day = Int where 0 <= it <= 3000
type Interval = Int where 1 <= it <= 400

test "the calendar has each step date and each stage's and site's date, and no other" (
  step_days: Interval,
  worked: (Day, Day),
  open: (Day, Day),
  days_after: Day,
) {
  var file = project_file.parse(project_json)
  start = file.start
  (first, last) = (min(worked.0, worked.1), max(worked.0, worked.1))
  (opens, closes) = (min(open.0, open.1) - 10, max(open.0, open.1))
  end = last + days_after
  (file.step_days, file.end) = (step_days, start.plus_days(end))
  file.stages[0].start = start.plus_days(first) else panic("it's in range")
  file.stages[0].end = start.plus_days(last) else panic("it's in range")
  file.sites[0].opens = start.plus_days(opens)
  file.sites[0].closes = start.plus_days(closes)

  project = load(file, _ => copy base_asc)
  days = project.dates.map(date => time.days_between(start, date))
  expect days == List.filled_by(end + 1, day => day).filter(day => {
    day % step_days == 0 or [first, last, opens, closes, end].has(day)
  })

  site = project.sites[0]
  expect (days[site.opens], days[site.closes]) == (opens.clamp(0, end), min(closes, end))
}

test "two sites or two stages can't have one name" {
  var file = project_file.parse(project_json)
  list = each("sites", "stages")
  if list == "sites" { file.sites.push(file.sites[0]) } else { file.stages.push(file.stages[0]) }
  name = if list == "sites" { "B1" } else { "Cut" }
  expect load(file, _ => copy base_asc) fails Mistake { message: "two {list} are named {name}" }
}

test "rock that can't exist is refused" {
  expect refusal("0.1,", "0,") == "storage must be 0.000001 to 1"
  expect refusal("0.1,", "[],") == "storage must be a number or a file's name"
  expect refusal("0 1 2", "0 1 2e9")
    == "base.asc: row 1, column 3 is 2000000000, but base_m must be -10000 to 10000"
  expect refusal("0 1 2", "0 1") == "base.asc: it has 2 values, for 3 cells"
  expect refusal("0 1 2", "0 101 2") == "initial_level_m is below base_m at row 1, column 2"
}

test "things in impossible places are refused" {
  expect refusal("[1150, 5050]", "[5050, 1150]") == "site B1 is off the grid, at (5050, 1150)"
  expect refusal("[1150, ", "[1050, ", held_json)
    == "site B1 is on a held edge, where the level can't fall"
  expect refusal("0.2,", "21,") == "site B1 has a diameter_m of over a fifth of the cell size"
  expect refusal("[1250, ", "[1350, ") == "well Near is off the grid, at (1350, 5050)"
  expect refusal("[1300, 5100]", "[1300, 5101]") == "stage Cut is off the grid, at (1300, 5101)"
  expect refusal("[1300, 5100]", "[1250, 5000]") == "stage Cut covers no cell"
  expect refusal("[1300, 5000]", "[1250, 5050]") == "stage Cut covers no cell"
  expect refusal("[1100, 6000]", "[1100, 4500]") == "fault Wall doesn't pass between any two cells"
  expect refusal("Far", "Near") == "two wells are named Near"
}

test "a site beside a fault has the rock and the edge of the cell that it lands in" {
  // The fault leaves the middle cell's center to its west, so a site to its east takes cell 2.
  east = held_json.replace("[1100, ", "[1160, ").replace("[1150, ", "[1180, ")
  bore = load_text(east).sites[0].bore
  expect (bore.cell, bore.base) == (2, 2.0)
  expect load_text(east.replace(`["west"]`, `["east"]`)) fails Mistake {
    message: "site B1 is on a held edge, where the level can't fall",
  }

  // This one is in the held cell, but cut off from its center.
  west = held_json.replace("[1100, ", "[1060, ").replace("[1150, ", "[1080, ")
  expect load_text(west).sites[0].bore.cell == 1
}

test "dates out of order are refused" {
  expect refusal("2027-02-20", "2027-02-04") == "stage Cut ends before it starts"
  outside = "stage Cut is outside the forecast, 2027-01-01 to 2027-03-01"
  expect refusal("2027-02-20", "2027-03-02") == outside
  expect refusal("2027-02-05", "2026-12-31") == outside
  expect refusal("2030-01-01", "2027-01-05") == "site B1 has to open before it closes"
}

test "damaged files are loaded or refused, with no panic" (position: u16, new_byte: u8?) {
  var damaged = concat([project_json, "|", base_asc])
  index = Int(position) % damaged.size
  if new_byte is some(byte) { damaged[index] = byte } else { _ = damaged.remove(index) }
  (project_text, raster_text) = damaged.utf8_lossy().cut_last('|')
  _ = load_text(project_text, raster_text else "") catch e {
    expect not e.message.is_empty()
    return
  }
}

// Two cells, side by side or one above the other, with a fault on the face between them for each
// description. A description is the keys that follow the fault's line.
fn load_pair(size: F64, rock: (F64, F64), is_turned: Bool, descriptions: [Text]) -> Aquifer {
  (columns, rows) = if is_turned { (1, 2) } else { (2, 1) }
  start = if is_turned { "[0, {size}]" } else { "[{size}, 0]" }
  lines = descriptions.map(keys => "[{start}, [{size}, {size}]]{keys}")
  var file = project_file.parse(basin_json(lines.map(line => ("F", line[..])), "[0, 0]", []))
  file.grid = Grid { ..file.grid, cell_size: size, columns, rows }
  file.stages[0].outline = [(0.0, 0.0), (size, 0.0), (0.0, size)]
  file.sites = []
  file.aquifer.permeability_m_per_day = json.from_text("rock.asc")
  header = "ncols {columns} nrows {rows} xllcorner 0 yllcorner 0 cellsize {size}"
  load(file, _ => "{header}\n{rock.0} {rock.1}").aquifer
}

fn zone(width: F64, permeability: F64) -> Text {
  ", \"width_m\": {width}, \"permeability_m_per_day\": {permeability}"
}

// Water crosses half of each cell and the fault in turn, so their resistances add up.
test "a fault's width and permeability add the same resistance on any grid" (seed: u64) {
  var rng = random.new(seed)
  (size, is_turned) = (spread(edit rng, 1.0, 1000.0), rng.chance(0.5))
  rock = (spread(edit rng, 1e-3, 1e3), spread(edit rng, 1e-3, 1e3))
  of_rock = size / 2.0 / rock.0 + size / 2.0 / rock.1
  var descriptions = List<Text>(), greatest = of_rock
  for _ in 0..rng.between(1, 3) {
    if rng.chance(0.7) {
      (width, permeability) = (spread(edit rng, 0.01, 100.0), spread(edit rng, 1e-6, 1e3))
      descriptions.push(zone(width, permeability))
      greatest = max(greatest, of_rock + width / permeability)
    } else {
      leakage = spread(edit rng, 1e-4, 1.0)
      descriptions.push(", \"leakage\": {leakage}")
      greatest = max(greatest, of_rock / leakage)
    }
  }

  ground = load_pair(size, rock, is_turned, descriptions)
  link = if is_turned { ground.north_links[0] } else { ground.east_links[0] }
  expect (size / link.conductance / greatest - 1.0).abs() < 1e-12
}

test "a sealing fault passes no water, however it's described and whatever shares its face" {
  seal = each("", `, "leakage": 0`, zone(5.0, 0.0), zone(5e-324, 0.0), zone(5.0, -0.0))
  leak = each(`, "leakage": 1`, zone(5.0, 1.0), zone(5e-324, 1e308), zone(1e308, 5e-324))
  rock = each((2.0, 3.0), (0.0, 3.0), (0.0, 0.0))
  ground = load_pair(0.1, rock, each(false, true), [leak, seal, leak])
  expect (ground.east_links[0].conductance, ground.north_links[0].conductance) == (0.0, 0.0)
}

test "a fault that's described in part, twice or out of range is refused by name" {
  (keys, problem) = each(
    (`"width_m": 5`, "needs both width_m and permeability_m_per_day"),
    (`"permeability_m_per_day": 0`, "needs both width_m and permeability_m_per_day"),
    (`"leakage": 0, "width_m": 5`, "can't have leakage with width_m or permeability_m_per_day"),
    (
      `"leakage": 0, "permeability_m_per_day": 0`,
      "can't have leakage with width_m or permeability_m_per_day",
    ),
    (`"width_m": 0, "permeability_m_per_day": 1`, "needs a width_m above 0"),
    (`"width_m": -5, "permeability_m_per_day": 0`, "needs a width_m above 0"),
    (`"width_m": 5, "permeability_m_per_day": -1`, "needs a permeability_m_per_day of 0 or more"),
  )
  expect refusal(`"leakage": 0`, keys) == "fault Wall {problem}"
}

fn licensed(terms: Str) -> Text {
  project_json.replace(`"pumps_owned": 1`, "\"pumps_owned\": 1, \"licence\": \{{terms}}")
}

test "by default a water year begins in July, and nothing is carried over" {
  year = WaterYear { begins_in: 2026, first: 0, stop: 8, grant: 41_472_000.0 }
  expect load_text(licensed(`"ml_per_year": 41.472`)).licence
    == Licence { first_month: 7, years: [year], carry_over: 0.0 }
  expect load_text(licensed(`"ml_per_year": 41.472`)).licence_dates.is_empty()
  expect load_text(project_json).licence is none
}

test "a mistake in the licence is refused, naming the key" {
  (terms, key) = each(
    (`"first_month": 7`, "ml_per_year"),
    (`"ml_per_year": []`, "ml_per_year"),
    (`"ml_per_year": -0.001`, "ml_per_year"),
    (`"ml_per_year": 1e999`, "ml_per_year"),
    (`"ml_per_year": null`, "ml_per_year"),
    (`"ml_per_year": "80"`, "ml_per_year"),
    (`"ml_per_year": [80, 70, -1]`, "ml_per_year"),
    (`"ml_per_year": [80, [70]]`, "ml_per_year"),
    (`"ml_per_year": 80, "first_month": 0`, "first_month"),
    (`"ml_per_year": 80, "first_month": 13`, "first_month"),
    (`"ml_per_year": 80, "first_month": 6.5`, "first_month"),
    (`"ml_per_year": 80, "carry_over_ml": -1`, "carry_over_ml"),
    (`"ml_per_year": 80, "carry_over_ml": null`, "carry_over_ml"),
    (`"ml_per_year": 80, "borrow_ml": 5`, "borrow_ml"),
    (`"ml_per_year": 80, "first_mnth": 5`, "first_mnth"),
    (`"ml_a_year": 80`, "ml_a_year"),
  )

  expect refusal("Tank", "Tank", licensed(terms)).contains(key)
}

test "each day is in its own water year, with that year's grant, and steps are split between years" (
  step_days: Interval,
  first_month: time.Month,
  days: (Day, Day),
) {
  var file =
    project_file.parse(licensed("\"ml_per_year\": [3, 0, 2], \"first_month\": {first_month}"))
  start = file.start.plus_days(days.0) else panic("it's in range")
  end = start.plus_days(days.1) else panic("it's in range")
  (file.start, file.end, file.step_days, file.sites) = (start, end, step_days, [])
  (file.stages[0].start, file.stages[0].end) = (start, start)

  project = load(file, _ => copy base_asc)
  years = (project.licence else panic("it has one")).years
  new_years = start.through(end).filter(date => date.day == 1 and date.month == first_month)
  expect project.dates == start.through(end).filter(date => {
    time.days_between(start, date) % step_days == 0 or date == end or new_years.has(date)
  })

  bounds = [start] + new_years.filter(date => start < date < end) + [end]
  expect years.size == bounds.size - 1
  for i, year in years {
    expect (project.dates[year.first], project.dates[year.stop]) == (bounds[i], bounds[i + 1])
    expect year.grant == [3e6, 0.0, 2e6][min(i, 2)]
    expect Date { year: year.begins_in, month: first_month, day: 1 } <= bounds[i]
    expect bounds[i] < Date { year: year.begins_in + 1, month: first_month, day: 1 }
  }
}

fn with_least_rate(value: Str, text: Str = project_json) -> Text {
  text.replace(`"diameter_m"`, "\"min_l_per_s\": {value}, \"diameter_m\"")
}

test "a site's least rate is 0 by default, and may be anything up to its capacity" {
  expect load_text(project_json).sites[0].bore.least_rate == 0.0
  (value, rate) = each(("0", 0.0), ("-0.0", 0.0), ("2.5", 216.0), ("10", 864.0))
  expect load_text(with_least_rate(value)).sites[0].bore.least_rate == rate
}

test "any other least rate is refused, naming the key, with or without a licence" {
  value =
    each("-1", "-1e-300", "10.000000000000002", "1e999", "null", `"5"`, `"NaN"`, "[5]", "true")
  text = with_least_rate(
    value,
    if each(false, true) { licensed(`"ml_per_year": 80`) } else { project_json },
  )
  expect refusal("Tank", "Tank", text).contains("min_l_per_s")
}

test "a project without its licence is the one that's loaded with none" {
  text = licensed("\"ml_per_year\": 80, \"first_month\": {each(1..5)}")
  (stripped, plain) = (load_text(text).without_licence(), load_text(project_json))
  expect stripped.licence is none and stripped.dates == plain.dates
  expect stripped.stages == plain.stages and stripped.sites == plain.sites
}
