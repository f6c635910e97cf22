// The one way that tests describe a project as a user would, and the mines that they start from.
//
// A test names what differs, as in `Mine { ..basin, pumps_owned: 0 }`. These records are written
// out as project.json, apart from the program's own, so they check its keys and can hold a user's
// mistakes. A field that's none is left out.
import json { Json }
import time { Date }
import ./geometry { Coordinate, Point }
import ./loading
import ./project { Project }
import ./project_file

// By default it's one sealed cell, which falls by a metre for each 10 ML.
pub data Mine {
  name: Text = "t",
  start: Text = "2027-01-01",
  end: Text? = none,
  step_days: Int? = 30,
  margin_m: F64? = 2.0,
  pumps_owned: Int = 1,
  west: F64 = 0.0,
  south: F64 = 0.0,
  cell_size: F64 = 500.0,
  columns: Int = 1,
  rows: Int = 1,
  permeability: Values = :even(2.0),
  storage: Values = :even(0.04),
  base: Values = :even(0.0),
  initial_level: Values = :even(100.0),
  recharge: Values = :even(0.0),
  held_edges: List<Text> = [],
  faults: List<Fault> = [],
  sites: List<Site> = [Site {}],
  stages: List<Stage> = [Stage {}],
  wells: List<Well> = [],
  licence: Licence? = none,
  raw_json: List<(Text, Text)> = [],  // See `with_json`.
}

// A grid file's text follows a header that matches the mine's grid.
pub type Values = even(F64) | file(name: Text, text: Text)

pub data Fault is Json {
  name: Text = "F1",
  line: List<Point>,
  leakage: F64? = none,
  width_m: F64? = none,
  permeability_m_per_day: F64? = none,
}

// By default its pump takes 1.728 ML a day.
pub data Site is Json {
  name: Text = "A",
  at: Point = (100.0, 250.0),
  intake_m: F64 = 20.0,
  capacity_l_per_s: F64 = 20.0,
  min_l_per_s: F64? = none,
  diameter_m: F64? = none,
  opens: Text? = none,
  closes: Text? = none,
}

pub data Stage is Json {
  name: Text = "G1",
  start: Text = "2027-03-02",
  end: Text = "2027-05-01",
  floor_m: F64 = 92.0,
  margin_m: F64? = none,
  outline: List<Point> = box(150.0, 350.0, 150.0, 350.0),
}

pub data Well is Json { name: Text, at: Point }

// One grant is written as a number, and any other count as a list.
pub data Licence { ml_per_year: List<F64>, first_month: Int? = none, carry_over_ml: F64? = none }

pub fn box(
  west: Coordinate,
  east: Coordinate,
  south: Coordinate,
  north: Coordinate,
) -> List<Point> {
  [(west, south), (east, south), (east, north), (west, north)]
}

// The date that's this many days after the default start.
pub fn date_after(days: Int) -> Text {
  "{Date { year: 2027, month: 1, day: 1 }.plus_days(days) else panic("it's in range")}"
}

// Puts some JSON at a path such as "sites.0.min_l_per_s". It's for what the fields can't hold, such
// as a null, the wrong type or an unknown key.
pub fn Mine.with_json(take self, path: Str, value: Str) -> Mine {
  @raw_json.push((path, value))
  self
}

fn Values.json(self) -> Text {
  match self {
    :even(value) => json.encode(value)
    :file(name, _) => json.encode(name)
  }
}

fn Licence.json(self) -> Text {
  grants = if @ml_per_year is [only] { json.encode(only) } else { json.encode(@ml_per_year) }
  var out = json.object().raw("ml_per_year", grants)
  if @first_month is some(month) { out = out.put("first_month", month) }
  if @carry_over_ml is some(most) { out = out.put("carry_over_ml", most) }
  out.finish()
}

pub fn Mine.json(self) -> Text {
  grid = json.object()
    .put("west", @west)
    .put("south", @south)
    .put("cell_size", @cell_size)
    .put("columns", @columns)
    .put("rows", @rows)
  aquifer = json.object()
    .raw("permeability_m_per_day", @permeability.json())
    .raw("storage", @storage.json())
    .raw("base_m", @base.json())
    .raw("initial_level_m", @initial_level.json())
    .raw("recharge_mm_per_year", @recharge.json())
    .put("held_edges", @held_edges)
  var out = json.object()
    .put("name", @name)
    .put("start", @start)
    .put("pumps_owned", @pumps_owned)
    .object("grid", grid)
    .object("aquifer", aquifer)
    .put("sites", @sites)
    .put("stages", @stages)
  if @end is some(end) { out = out.put("end", end) }
  if @step_days is some(days) { out = out.put("step_days", days) }
  if @margin_m is some(margin) { out = out.put("margin_m", margin) }
  if not @faults.is_empty() { out = out.put("faults", @faults) }
  if not @wells.is_empty() { out = out.put("wells", @wells) }
  if @licence is some(terms) { out = out.raw("licence", terms.json()) }

  var text = out.finish()
  for (path, value) in @raw_json { text = put_at(text, path, value) }
  text
}

fn put_at(text: Str, path: Str, value: Str) -> Text {
  var tree = json.Tree.read_json(text) else panic("the mine is JSON")
  new = json.Tree.read_json(value) else panic("{value} isn't JSON")
  if not tree.put_at(path.split('.').list(), new) { panic("the mine has no place for {path}") }
  tree.json()
}

// The name and the text of each.
pub fn Mine.grid_files(self) -> Map<Text, Text> {
  var files = Map<Text, Text>()
  for values in [@permeability, @storage, @base, @initial_level, @recharge] {
    :file(name, text) = values else continue
    corner = "xllcorner {@west} yllcorner {@south}"
    files[name] = "ncols {@columns} nrows {@rows} {corner} cellsize {@cell_size}\n{text}\n"
  }

  files
}

pub fn Mine.load(self) -> Project {
  files = @grid_files()
  loading.load(project_file.parse(@json()), name => copy files[name])
}

// Why the mine is refused, if it is.
pub fn Mine.mistake(self) -> Text? {
  _ = @load() catch e { return e.message }
  none
}

// A mine with most parts of the format in it. A fault seals off its western cell. The pump lowers
// the other two cells by 0.432 m a day.
pub const tank = Mine {
  name: "Tank",
  end: "2027-03-01",
  step_days: 10,
  west: 1000.0,
  south: 5000.0,
  cell_size: 100.0,
  columns: 3,
  permeability: :even(500.0),
  storage: :even(0.1),
  base: :file("base.asc", "0 1 2"),
  faults: [Fault { name: "Wall", line: [(1100.0, 4000.0), (1100.0, 6000.0)], leakage: 0.0 }],
  sites: [
    Site {
      name: "B1",
      at: (1150.0, 5050.0),
      capacity_l_per_s: 10.0,
      diameter_m: 0.2,
      opens: "2027-01-05",
      closes: "2030-01-01",
    },
  ],
  stages: [
    Stage {
      name: "Cut",
      start: "2027-02-05",
      end: "2027-02-20",
      floor_m: 97.0,
      margin_m: 3.0,
      outline: [(1200.0, 5000.0), (1300.0, 5000.0), (1300.0, 5100.0)],
    },
  ],
  wells: [Well { name: "Near", at: (1250.0, 5050.0) }, Well { name: "Far", at: (1050.0, 5050.0) }],
}

// The tank with its western cell held, and so with no well there.
pub const held_tank = Mine { ..tank, held_edges: ["west"], wells: [tank.wells[0]] }

// A closed basin of 6 by 5 cells, each 100 m wide, whose stage is the cell at [250, 250].
pub const basin = Mine {
  name: "Fault test",
  step_days: 10,
  pumps_owned: 2,
  cell_size: 100.0,
  columns: 6,
  rows: 5,
  storage: :even(0.05),
  sites: [basin_site],
  stages: [basin_stage],
}

pub const basin_site = Site { name: "DW1", at: (150.0, 250.0), intake_m: 40.0 }

pub const basin_stage = Stage {
  name: "95 bench",
  start: "2027-04-11",
  end: "2027-05-11",
  floor_m: 95.0,
  outline: box(200.0, 300.0, 200.0, 300.0),
}

// A line right across the basin, from south to north.
pub fn northward(easting: Coordinate) -> List<Point> { [(easting, -10.0), (easting, 510.0)] }

// Two sealed cells, of which the default stage is in the western one.
pub const two_pits = Mine { columns: 2, faults: [Fault { line: [(500.0, 0.0), (500.0, 500.0)] }] }

pub const east_pit = box(650.0, 850.0, 150.0, 350.0)
