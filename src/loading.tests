import json
import random
import ./aquifer { Cell }
import ./geometry { Point }
import ./grid { Edge, Face, Grid }
import ./licence { Licence, WaterYear }
import ./project_file { FaultEntry, SiteEntry, WellEntry }
import ./samples { base_asc, basin_json, project_json, spread }

fn load_text(text: Str, raster_text: Str = base_asc) -> Project {
  load(project_file.parse(text), _ => copy raster_text)
}

// The sample with its western cell held, and so with no well there.
const held_json =
  project_json.replace(`[]`, `["west"]`).replace(`, {"name": "Far", "at": [1050, 5050]}`, "")

fn refusal(from: Str, to: Str, text: Str = project_json) -> Text {
  _ = load_text(text.replace(from, to), base_asc.replace(from, to)) catch e { return e.message }

  "accepted"
}

test "the project is placed on its grid and calendar, in the model's units" {
  project = load_text(project_json.replace(`_year": 0`, `_year": 365.25`))
  expect project.dates.map(date => "{date.month}/{date.day}").join(" ")
    == "1/1 1/5 1/11 1/21 1/31 2/5 2/10 2/20 3/1"
  expect project.stages
    == [Stage { name: "Cut", cells: [2], floor: 97.0, margin: 3.0, first: 5, last: 7 }]
  expect project.aquifer.cells[2]
    == Cell { permeability: 500.0, storage: 0.1, base: 2.0, recharge: 0.001 }
  expect load_text(held_json).aquifer.is_held == [true, false, false]
  expect project.aquifer.east_links.map(link => link.conductance) == [0.0, 500.0, 0.0]
  site = project.sites[0]
  expect (site.bore.cell, site.bore.intake, site.bore.capacity) == (1, 20.0, 864.0)
  expect (site.opens, site.closes, project.pumps_owned) == (1, 8, 1)
  expect project.wells.map(well => well.cell) == [2, 0]
}

test "by default a stage has the project's margin, and the forecast ends with the digging" {
  project =
    load_text(project_json.replace(`"margin_m": 3,`, "").replace(`"end": "2027-03-01",`, ""))
  expect project.stages[0].margin == 2.0 and "{project.dates[project.last_tick()]}" == "2027-02-20"
}

test "stages are taken in order of their starts" {
  var file = project_file.parse(project_json)
  file.stages = [
    StageEntry { ..file.stages[0], name: "Last", start: file.stages[0].end },
    file.stages[0],
  ]
  expect load(file, _ => copy base_asc).stages.map(stage => stage.name) == ["Cut", "Last"]
}

type Day = Int where 0 <= it <= 3000
type Interval = Int where 1 <= it <= 400

test "the calendar has each step date and each stage's and site's date, and no other" (
  step_days: Interval,
  worked: (Day, Day),
  open: (Day, Day),
  days_after: Day,
) {
  var file = project_file.parse(project_json)
  start = file.start
  (first, last) = (min(worked.0, worked.1), max(worked.0, worked.1))
  (opens, closes) = (min(open.0, open.1) - 10, max(open.0, open.1))
  end = last + days_after
  (file.step_days, file.end) = (step_days, start.plus_days(end))
  file.stages[0].start = start.plus_days(first) else panic("it's in range")
  file.stages[0].end = start.plus_days(last) else panic("it's in range")
  file.sites[0].opens = start.plus_days(opens)
  file.sites[0].closes = start.plus_days(closes)

  project = load(file, _ => copy base_asc)
  days = project.dates.map(date => time.days_between(start, date))
  expect days == List.filled_by(end + 1, day => day).filter(day => {
    day % step_days == 0 or [first, last, opens, closes, end].has(day)
  })

  site = project.sites[0]
  expect (days[site.opens], days[site.closes]) == (opens.clamp(0, end), min(closes, end))
}

test "two sites or two stages can't have one name" {
  var file = project_file.parse(project_json)
  list = each("sites", "stages")
  if list == "sites" { file.sites.push(file.sites[0]) } else { file.stages.push(file.stages[0]) }
  name = if list == "sites" { "B1" } else { "Cut" }
  expect load(file, _ => copy base_asc) fails Mistake { message: "two {list} are named {name}" }
}

test "rock that can't exist is refused" {
  expect refusal("0.1,", "0,") == "storage must be 0.000001 to 1"
  expect refusal("0.1,", "[],") == "storage must be a number or a file's name"
  expect refusal("0 1 2", "0 1 2e9")
    == "base.asc: row 1, column 3 is 2000000000, but base_m must be -10000 to 10000"
  expect refusal("0 1 2", "0 1") == "base.asc: it has 2 values, for 3 cells"
  expect refusal("0 1 2", "0 101 2") == "initial_level_m is below base_m at row 1, column 2"
}

test "things in impossible places are refused" {
  expect refusal("[1150, 5050]", "[5050, 1150]") == "site B1 is off the grid, at (5050, 1150)"
  expect refusal("[1150, ", "[1050, ", held_json)
    == "site B1 is on a held edge, where the level can't fall"
  expect refusal("0.2,", "21,") == "site B1 has a diameter_m of over a fifth of the cell size"
  expect refusal("[1250, ", "[1350, ") == "well Near is off the grid, at (1350, 5050)"
  expect refusal("[1300, 5100]", "[1300, 5101]") == "stage Cut is off the grid, at (1300, 5101)"
  expect refusal("[1300, 5100]", "[1250, 5000]") == "stage Cut covers no cell"
  expect refusal("[1300, 5000]", "[1250, 5050]") == "stage Cut covers no cell"
  expect refusal("[1100, 6000]", "[1100, 4500]") == "fault Wall doesn't pass between any two cells"
  expect refusal("Far", "Near") == "two wells are named Near"
}

test "a site beside a fault has the rock and the edge of the cell that it lands in" {
  // The fault leaves the middle cell's center to its west, so a site to its east takes cell 2.
  east = held_json.replace("[1100, ", "[1160, ").replace("[1150, ", "[1180, ")
  bore = load_text(east).sites[0].bore
  expect (bore.cell, bore.base) == (2, 2.0)
  expect load_text(east.replace(`["west"]`, `["east"]`)) fails Mistake {
    message: "site B1 is on a held edge, where the level can't fall",
  }

  // This one is in the held cell, but cut off from its center.
  west = held_json.replace("[1100, ", "[1060, ").replace("[1150, ", "[1080, ")
  expect load_text(west).sites[0].bore.cell == 1
}

test "dates out of order are refused" {
  expect refusal("2027-02-20", "2027-02-04") == "stage Cut ends before it starts"
  outside = "stage Cut is outside the forecast, 2027-01-01 to 2027-03-01"
  expect refusal("2027-02-20", "2027-03-02") == outside
  expect refusal("2027-02-05", "2026-12-31") == outside
  expect refusal("2030-01-01", "2027-01-05") == "site B1 has to open before it closes"
}

test "damaged files are loaded or refused, with no panic" (position: u16, new_byte: u8?) {
  var damaged = concat([project_json, "|", base_asc])
  index = Int(position) % damaged.size
  if new_byte is some(byte) { damaged[index] = byte } else { _ = damaged.remove(index) }
  (project_text, raster_text) = damaged.utf8_lossy().cut_last('|')
  _ = load_text(project_text, raster_text else "") catch e {
    expect not e.message.is_empty()
    return
  }
}

// A place in tenths of a cell from the basin's south-west corner. Whole numbers keep the checks
// below exact, and often fall on centers, faces and each other's lines.
type Tenths = (Int, Int)

// Where the basin lies on the map, in centimetres. A float can't hold most of these as metres.
table Frame | west: Int      | south: Int    | tenth: Int {
  round     | 0              | 0             | 1000
  surveyed  | 64_000_030     | 638_000_070   | 333
  farthest  | -1_999_990_001 | 1_999_990_007 | 1
}

fn Frame.point(self, at: Tenths) -> Point {
  (F64(@west + at.0 * @tenth) / 100.0, F64(@south + at.1 * @tenth) / 100.0)
}

// The basin with a sealing fault along each line, named by its position in the list.
fn Frame.basin(self, lines: [List<Tenths>]) -> ProjectFile {
  var file = project_file.parse(basin_json([], "[0, 0]", [("W", "[0, 0]")]))
  (west, south) = @point((0, 0))
  file.grid = Grid { ..file.grid, west, south, cell_size: F64(@tenth) / 10.0 }
  file.stages[0].outline = [@point((20, 20)), @point((30, 20)), @point((30, 30))]
  file.sites[0].diameter_m = 0.01
  for i, line in lines {
    file.faults.push(FaultEntry { name: "{i}", line: line.map(at => @point(at)) })
  }

  file
}

// Loads the basin with just its site at the point, or else just its well.
fn load_at(take file: ProjectFile, point: Point, is_site: Bool) -> (Aquifer, Int) {
  file.sites = if is_site { [SiteEntry { ..file.sites[0], at: point }] } else { [] }
  file.wells = if is_site { [] } else { [WellEntry { name: "W", at: point }] }
  project = load(file, _ => copy base_asc)
  cell = if is_site { project.sites[0].bore.cell } else { project.wells[0].cell }
  (project.aquifer, cell)
}

// A place inside the basin, or up to `beyond` outside it.
fn random_place(edit rng: random.Rng, beyond: Int = -1) -> Tenths {
  (x, y) = (rng.between(-beyond, 60 + beyond), rng.between(-beyond, 50 + beyond))
  if x >= 5 and y >= 5 and rng.chance(0.6) { (x - x % 5, y - y % 5) } else { (x, y) }
}

// 1 if c is to the left of the way from a to b, -1 if it's to the right, and 0 if it's in line.
fn turn(a: Tenths, b: Tenths, c: Tenths) -> Int {
  ((b.0 - a.0) * (c.1 - a.1) - (b.1 - a.1) * (c.0 - a.0)).sign()
}

// Numbers the cells, so that two have the same number if water can pass between them.
fn compartments(ground: Aquifer) -> List<Int> {
  var numbers = List.filled_by(ground.cells.size, cell => cell)
  ground.each_link((a, b, link) => if link.conductance > 0.0 {
    (from, to) = (numbers[a], numbers[b])
    numbers = numbers.map(number => if number == from { to } else { number })
  })

  numbers
}

test "sites and wells on opposite sides of a sealing fault never share water" (seed: u64) {
  var rng = random.new(seed)
  for frame in Frame.all {
    // The fault crosses the whole basin, with one bend.
    bend = (rng.between(2, 10) * 5, rng.between(1, 9) * 5)
    line: List<Tenths> = [(rng.between(0, 12) * 5, -5), bend, (rng.between(0, 12) * 5, 55)]
    file = frame.basin([line])
    var west = Set<Int>(), east = Set<Int>()
    for _ in 0..60 {
      at = random_place(edit rng)
      side = if at.1 < bend.1 { turn(line[0], bend, at) } else { turn(bend, line[2], at) }
      (ground, cell) = load_at(file, frame.point(at), rng.chance(0.5)) catch _ { continue }
      if side >= 0 { west.add(compartments(ground)[cell]) }
      if side <= 0 { east.add(compartments(ground)[cell]) }
    }

    expect not west.has_any(east)
    expect west.size + east.size > 0
  }
}

// A place beyond the basin's border, on a straight line from `from`.
fn far_from(from: Tenths, way: Tenths) -> Tenths { (from.0 + 60 * way.0, from.1 + 60 * way.1) }

test "no water passes between sealing faults where one ends on another" (seed: u64) {
  var rng = random.new(seed)
  for frame in Frame.all {
    for _ in 0..40 {
      joint = (rng.between(2, 10) * 5, rng.between(2, 8) * 5)
      (x, y) = (rng.between(-3, 3), rng.between(-3, 3))
      (back, on) = (far_from(joint, (-x, -y)), far_from(joint, (x, y)))
      tip = far_from(joint, (rng.between(-3, 3), rng.between(-3, 3)))
      if turn(back, on, tip) <= 0 { continue }  // The branch is to the main fault's left.

      lines: List<List<Tenths>> = [[back, on], [joint, tip]]
      var file = frame.basin(lines)
      for edit fault in file.faults {
        if rng.chance(0.5) { fault.line.reverse() }
      }

      (file.sites, file.wells) = ([], [])
      ground = load(file, _ => copy base_asc).aquifer

      // The faults part the basin into three blocks.
      var blocks = Map<Int, (Int, Int)>()
      for cell, number in compartments(ground) {
        side = turn(back, on, center_of(cell))
        block = (side, if side > 0 { turn(joint, tip, center_of(cell)) } else { 1 })
        if block.0 != 0 and block.1 != 0 { expect blocks.get_or_insert(number, block) == block }
      }
    }
  }
}

fn is_on(at: Tenths, a: Tenths, b: Tenths) -> Bool {
  turn(a, b, at) == 0 and min(a, b) <= at <= max(a, b)
}

fn meets(from: Tenths, to: Tenths, line: [Tenths]) -> Bool {
  any i in 1..line.size {
    (a, b) = (line[i - 1], line[i])
    (turn(a, b, from) * turn(a, b, to) < 0 and turn(from, to, a) * turn(from, to, b) < 0)
      or is_on(from, a, b)
      or is_on(to, a, b)
      or is_on(a, from, to)
      or is_on(b, from, to)
  }
}

// With a `zoom`, places are in that many parts of a tenth.
fn center_of(cell: Int, zoom: Int = 1) -> Tenths {
  ((cell % 6 * 10 + 5) * zoom, (cell / 6 * 10 + 5) * zoom)
}

// README.md's rule for the cell that a site or a well stands in, tried on every cell of the basin.
fn model_cell(at: Tenths, own: Int, lines: [List<Tenths>], zoom: Int = 1) -> Int? {
  reached = List
    .filled_by(30, cell => cell)
    .filter(cell => (cell % 6 - own % 6).abs() <= 1 and (cell / 6 - own / 6).abs() <= 1)
    .filter(cell => not lines.any(line => meets(at, center_of(cell, zoom), line)))
  if reached.has(own) { return own }
  reached.min_by(cell => {
    (x, y) = center_of(cell, zoom)
    ((x - at.0).pow(2) + (y - at.1).pow(2), y, x)
  })
}

test "among any faults, a site or a well gets the cell that an exact model gives" (seed: u64) {
  var rng = random.new(seed)
  for frame in Frame.all {
    lines = frame.accepted_lines(edit rng, rng.below(5))
    var file = frame.basin(lines)
    for edit fault in file.faults { fault.leakage = F64(rng.below(3)) / 2.0 }
    for _ in 0..60 {
      (at, is_site) = (random_place(edit rng, beyond: 0), rng.chance(0.5))
      own = min(at.1 / 10, 4) * 6 + min(at.0 / 10, 5)
      expected = model_cell(at, own, lines)
      (_, cell) = load_at(file, frame.point(at), is_site) catch e {
        expect expected is none
        expect e.message.starts_with(if is_site { "site DW1 " } else { "well W " })
        expect any i in 0..lines.size {
          e.message.contains("fault {i} ") and meets(at, center_of(own), lines[i])
        }

        continue
      }

      expect expected == cell
    }
  }
}

test "a fault follows the same faces from either end, wherever the basin is on the map" (
  seed: u64,
) {
  var rng = random.new(seed)
  for _ in 0..40 {
    line = List.filled_by(rng.between(2, 4), _ => random_place(edit rng, beyond: 10))
    faces = Frame.all.map(frame => {
      (grid, points) = (frame.basin([]).grid, line.map(at => frame.point(at)))
      (Set.of(grid.faces_along(points)), Set.of(grid.faces_along(points.reversed())))
    })

    expect faces.all(((forward, backward)) => forward == faces[0].0 and backward == forward)
  }
}

test "a site or a well is refused just where it counts as standing on a held edge" (seed: u64) {
  var rng = random.new(seed)
  frame = Frame.round

  // The fault moves some points into the western or eastern cells, and others out of them.
  line: List<Tenths> = [(rng.between(6, 54), -5), (rng.between(6, 54), 55)]
  var file = frame.basin([line])
  file.aquifer.held_edges = Edge.all.filter(_ => rng.chance(0.5))
  for _ in 0..100 {
    (at, is_site) = (random_place(edit rng), rng.chance(0.5))
    cell = model_cell(at, at.1 / 10 * 6 + at.0 / 10, [line]) else continue
    edges: List<(Edge, Bool)> = [
      (:west, cell % 6 == 0),
      (:east, cell % 6 == 5),
      (:south, cell < 6),
      (:north, cell >= 24),
    ]
    if edges.any(((edge, is_on_it)) => is_on_it and file.aquifer.held_edges.has(edge)) {
      owner = if is_site { "site DW1" } else { "well W" }
      expect load_at(file, frame.point(at), is_site) fails Mistake {
        message: "{owner} is on a held edge, where the level can't fall",
      }
    } else {
      expect load_at(file, frame.point(at), is_site).1 == cell
    }
  }
}

// Two cells, side by side or one above the other, with a fault on the face between them for each
// description. A description is the keys that follow the fault's line.
fn load_pair(size: F64, rock: (F64, F64), is_turned: Bool, descriptions: [Text]) -> Aquifer {
  (columns, rows) = if is_turned { (1, 2) } else { (2, 1) }
  start = if is_turned { "[0, {size}]" } else { "[{size}, 0]" }
  lines = descriptions.map(keys => "[{start}, [{size}, {size}]]{keys}")
  var file = project_file.parse(basin_json(lines.map(line => ("F", line[..])), "[0, 0]", []))
  file.grid = Grid { ..file.grid, cell_size: size, columns, rows }
  file.stages[0].outline = [(0.0, 0.0), (size, 0.0), (0.0, size)]
  file.sites = []
  file.aquifer.permeability_m_per_day = json.from_text("rock.asc")
  header = "ncols {columns} nrows {rows} xllcorner 0 yllcorner 0 cellsize {size}"
  load(file, _ => "{header}\n{rock.0} {rock.1}").aquifer
}

fn zone(width: F64, permeability: F64) -> Text {
  ", \"width_m\": {width}, \"permeability_m_per_day\": {permeability}"
}

// Water crosses half of each cell and the fault in turn, so their resistances add up.
test "a fault's width and permeability add the same resistance on any grid" (seed: u64) {
  var rng = random.new(seed)
  (size, is_turned) = (spread(edit rng, 1.0, 1000.0), rng.chance(0.5))
  rock = (spread(edit rng, 1e-3, 1e3), spread(edit rng, 1e-3, 1e3))
  of_rock = size / 2.0 / rock.0 + size / 2.0 / rock.1
  var descriptions = List<Text>(), greatest = of_rock
  for _ in 0..rng.between(1, 3) {
    if rng.chance(0.7) {
      (width, permeability) = (spread(edit rng, 0.01, 100.0), spread(edit rng, 1e-6, 1e3))
      descriptions.push(zone(width, permeability))
      greatest = max(greatest, of_rock + width / permeability)
    } else {
      leakage = spread(edit rng, 1e-4, 1.0)
      descriptions.push(", \"leakage\": {leakage}")
      greatest = max(greatest, of_rock / leakage)
    }
  }

  ground = load_pair(size, rock, is_turned, descriptions)
  link = if is_turned { ground.north_links[0] } else { ground.east_links[0] }
  expect (size / link.conductance / greatest - 1.0).abs() < 1e-12
}

test "a sealing fault passes no water, however it's described and whatever shares its face" {
  seal = each("", `, "leakage": 0`, zone(5.0, 0.0), zone(5e-324, 0.0), zone(5.0, -0.0))
  leak = each(`, "leakage": 1`, zone(5.0, 1.0), zone(5e-324, 1e308), zone(1e308, 5e-324))
  rock = each((2.0, 3.0), (0.0, 3.0), (0.0, 0.0))
  ground = load_pair(0.1, rock, each(false, true), [leak, seal, leak])
  expect (ground.east_links[0].conductance, ground.north_links[0].conductance) == (0.0, 0.0)
}

test "a fault that's described in part, twice or out of range is refused by name" {
  (keys, problem) = each(
    (`"width_m": 5`, "needs both width_m and permeability_m_per_day"),
    (`"permeability_m_per_day": 0`, "needs both width_m and permeability_m_per_day"),
    (`"leakage": 0, "width_m": 5`, "can't have leakage with width_m or permeability_m_per_day"),
    (
      `"leakage": 0, "permeability_m_per_day": 0`,
      "can't have leakage with width_m or permeability_m_per_day",
    ),
    (`"width_m": 0, "permeability_m_per_day": 1`, "needs a width_m above 0"),
    (`"width_m": -5, "permeability_m_per_day": 0`, "needs a width_m above 0"),
    (`"width_m": 5, "permeability_m_per_day": -1`, "needs a permeability_m_per_day of 0 or more"),
  )
  expect refusal(`"leakage": 0`, keys) == "fault Wall {problem}"
}

fn stage_cells(take file: ProjectFile, outline: [Point]) -> List<Int> {
  (file.sites, file.wells) = ([], [])
  file.stages[0].outline = copy outline
  load(file, _ => copy base_asc).stages[0].cells
}

// README.md's rule for the cell that a triangle's ground counts in, at a place in thousandths of a
// cell. It's none outside the triangle.
fn model_ground(at: Tenths, corners: [Tenths], lines: [List<Tenths>]) -> Int? {
  turns = [0, 1, 2].map(i => turn(corners[i], corners[(i + 1) % 3], at))
  if turns.sum().abs() < 3 { return none }
  own = at.1 / 1000 * 6 + at.0 / 1000
  model_cell(at, own, lines, zoom: 100) else own
}

// The rim of a circle that's a fiftieth of a cell across, in thousandths.
const rim: List<Tenths> = [
  (10, 0),
  (8, 6),
  (6, 8),
  (0, 10),
  (-6, 8),
  (-8, 6),
  (-10, 0),
  (-8, -6),
  (-6, -8),
  (0, -10),
  (6, -8),
  (8, -6),
]

test "among any faults, all of a stage's ground counts where an exact model says" (seed: u64) {
  var rng = random.new(seed)
  frame = rng.choice(Frame.all) else panic("there are three")
  lines = frame.accepted_lines(edit rng, rng.between(1, 4))
  corners = List.filled_by(3, _ => random_place(edit rng))
  if turn(corners[0], corners[1], corners[2]) == 0 { return }  // It has no inside.
  var file = frame.basin(lines)
  for edit fault in file.faults { fault.leakage = F64(rng.below(3)) / 2.0 }
  cells = stage_cells(file, corners.map(at => frame.point(at)))
  expect cells.is_sorted() and Set.of(cells).size == cells.size

  fine_corners = corners.map(((x, y)) => (100 * x, 100 * y))
  fine_lines = lines.map(line => line.map(((x, y)) => (100 * x, 100 * y)))
  for _ in 0..3000 {
    (x, y) = (rng.below(6000), rng.below(5000))
    cell = model_ground((x, y), fine_corners, fine_lines) else continue
    expect cells.has(cell)
      or rim.any(((dx, dy)) => model_ground((x + dx, y + dy), fine_corners, fine_lines) != cell)
  }
}

test "a stage on one side of a fault has no cell beyond it, even with a wall along it" (seed: u64) {
  var rng = random.new(seed)
  for frame in Frame.all {
    // The stage keeps a cell from the border, so all of its ground can reach some center.
    (x, y) = (rng.between(-3, 3), rng.between(-3, 3))
    middle = (rng.between(5, 7) * 5 + rng.below(2), 25 + rng.below(2))
    (back, on) = (far_from(middle, (-x, -y)), far_from(middle, (x, y)))
    wall = [rng.between(-4, 0), rng.between(1, 4)].map(n => (middle.0 + n * x, middle.1 + n * y))
    corners = List.filled_by(3, i => {
      if i < 2 and rng.chance(0.7) { wall[i] } else { (rng.between(10, 50), rng.between(10, 40)) }
    })

    sides = Set.of(corners.map(at => turn(back, on, at)).filter(side => side != 0))
    if sides.size != 1 or turn(corners[0], corners[1], corners[2]) == 0 { continue }
    line: List<Tenths> = if rng.chance(0.5) {
      [back, on]
    } else {
      List.filled_by(121, n => (back.0 + n * x, back.1 + n * y))
    }

    cells = stage_cells(frame.basin([line]), corners.map(at => frame.point(at)))
    expect Set.of(cells.map(cell => turn(back, on, center_of(cell)))) == sides
  }
}

fn licensed(terms: Str) -> Text {
  project_json.replace(`"pumps_owned": 1`, "\"pumps_owned\": 1, \"licence\": \{{terms}}")
}

test "by default a water year begins in July, and nothing is carried over" {
  year = WaterYear { begins_in: 2026, first: 0, stop: 8, grant: 41_472_000.0 }
  expect load_text(licensed(`"ml_per_year": 41.472`)).licence
    == Licence { first_month: 7, years: [year], carry_over: 0.0 }
  expect load_text(licensed(`"ml_per_year": 41.472`)).licence_dates.is_empty()
  expect load_text(project_json).licence is none
}

test "a mistake in the licence is refused, naming the key" {
  (terms, key) = each(
    (`"first_month": 7`, "ml_per_year"),
    (`"ml_per_year": []`, "ml_per_year"),
    (`"ml_per_year": -0.001`, "ml_per_year"),
    (`"ml_per_year": 1e999`, "ml_per_year"),
    (`"ml_per_year": null`, "ml_per_year"),
    (`"ml_per_year": "80"`, "ml_per_year"),
    (`"ml_per_year": [80, 70, -1]`, "ml_per_year"),
    (`"ml_per_year": [80, [70]]`, "ml_per_year"),
    (`"ml_per_year": 80, "first_month": 0`, "first_month"),
    (`"ml_per_year": 80, "first_month": 13`, "first_month"),
    (`"ml_per_year": 80, "first_month": 6.5`, "first_month"),
    (`"ml_per_year": 80, "carry_over_ml": -1`, "carry_over_ml"),
    (`"ml_per_year": 80, "carry_over_ml": null`, "carry_over_ml"),
    (`"ml_per_year": 80, "borrow_ml": 5`, "borrow_ml"),
    (`"ml_per_year": 80, "first_mnth": 5`, "first_mnth"),
    (`"ml_a_year": 80`, "ml_a_year"),
  )

  expect refusal("Tank", "Tank", licensed(terms)).contains(key)
}

test "each day is in its own water year, with that year's grant, and steps are split between years" (
  step_days: Interval,
  first_month: time.Month,
  days: (Day, Day),
) {
  var file =
    project_file.parse(licensed("\"ml_per_year\": [3, 0, 2], \"first_month\": {first_month}"))
  start = file.start.plus_days(days.0) else panic("it's in range")
  end = start.plus_days(days.1) else panic("it's in range")
  (file.start, file.end, file.step_days, file.sites) = (start, end, step_days, [])
  (file.stages[0].start, file.stages[0].end) = (start, start)

  project = load(file, _ => copy base_asc)
  years = (project.licence else panic("it has one")).years
  new_years = start.through(end).filter(date => date.day == 1 and date.month == first_month)
  expect project.dates == start.through(end).filter(date => {
    time.days_between(start, date) % step_days == 0 or date == end or new_years.has(date)
  })

  bounds = [start] + new_years.filter(date => start < date < end) + [end]
  expect years.size == bounds.size - 1
  for i, year in years {
    expect (project.dates[year.first], project.dates[year.stop]) == (bounds[i], bounds[i + 1])
    expect year.grant == [3e6, 0.0, 2e6][min(i, 2)]
    expect Date { year: year.begins_in, month: first_month, day: 1 } <= bounds[i]
    expect bounds[i] < Date { year: year.begins_in + 1, month: first_month, day: 1 }
  }
}

fn with_least_rate(value: Str, text: Str = project_json) -> Text {
  text.replace(`"diameter_m"`, "\"min_l_per_s\": {value}, \"diameter_m\"")
}

test "a site's least rate is 0 by default, and may be anything up to its capacity" {
  expect load_text(project_json).sites[0].bore.least_rate == 0.0
  (value, rate) = each(("0", 0.0), ("-0.0", 0.0), ("2.5", 216.0), ("10", 864.0))
  expect load_text(with_least_rate(value)).sites[0].bore.least_rate == rate
}

test "any other least rate is refused, naming the key, with or without a licence" {
  value =
    each("-1", "-1e-300", "10.000000000000002", "1e999", "null", `"5"`, `"NaN"`, "[5]", "true")
  text = with_least_rate(
    value,
    if each(false, true) { licensed(`"ml_per_year": 80`) } else { project_json },
  )
  expect refusal("Tank", "Tank", text).contains("min_l_per_s")
}

type SiteDay = Int where -3 <= it <= 3

// A site near the corner of four cells, and the days on which it opens and closes.
data Sketch {
  east: Int where 18 <= it <= 22,
  north: Int where 18 <= it <= 22,
  opens: SiteDay?,
  closes: SiteDay?,
}

fn Sketch.is_open(self, day: Int) -> Bool { (@opens else day) <= day < (@closes else day + 1) }

test "sites are refused just if two are under a fifth of a cell apart and open on one day" (
  drawn: [Sketch; 4],
) {
  frame = each(Frame.all)
  days = List.filled_by(9, i => i - 4)
  sketches = drawn[..each(2..5)].filter(sketch => days.any(day => sketch.is_open(day)))
  var file = frame.basin([]), clashes = List<Text>()
  file.wells = []
  file.sites = List.filled_by(sketches.size, i => SiteEntry {
    ..file.sites[0],
    name: "S{i}",
    at: frame.point((sketches[i].east, sketches[i].north)),
    opens: if sketches[i].opens is some(day) { file.start.plus_days(day) } else { none },
    closes: if sketches[i].closes is some(day) { file.start.plus_days(day) } else { none },
  })

  for j, b in sketches {
    for i, a in sketches[..j] {
      is_close = (a.east - b.east).pow(2) + (a.north - b.north).pow(2) < 4
      if is_close and days.any(day => a.is_open(day) and b.is_open(day)) {
        clashes.push("sites S{i} and S{j} are less than a fifth of a cell apart")
      }
    }
  }

  _ = load(file, _ => copy base_asc) catch e {
    expect clashes.any(clash => e.message.starts_with(clash))
    return
  }

  expect clashes.is_empty()
}

// The faces that meet at the cell corner nearest to a place, or none if that's on the border.
fn faces_near(at: Tenths) -> List<Face>? {
  (x, y) = ((at.0 + 5) / 10, (at.1 + 5) / 10)
  if x is 0 | 6 or y is 0 | 5 { return none }
  cell = (y - 1) * 6 + x - 1
  [:east_of(cell), :east_of(cell + 6), :north_of(cell), :north_of(cell + 1)]
}

// The lines that can be reached from this one without leaving the lines.
fn joined_to(first: Int, lines: [List<Tenths>]) -> Set<Int> {
  var joined = Set.of([first])
  for _ in lines {
    for i, line in lines {
      touches = any j in joined {
        any k in 1..line.size { meets(line[k - 1], line[k], lines[j]) }
      }

      if touches { joined.add(i) }
    }
  }

  joined
}

// README.md's rule for loose ends, for lines of up to four points. Returns how a refusal could
// begin, for each end that breaks it.
fn Frame.lost_openings(self, lines: [List<Tenths>]) -> List<Text> {
  grid = @basin([]).grid
  var lost = List<Text>()
  for i, drawn in lines {
    others = List.filled_by(lines.size, j => j).filter(j => j != i)
    for line in [drawn, drawn.reversed()] {
      end = line[0]
      is_ring = line is [_, a, b, c] and is_on(end, b, c) and turn(end, a, b) != 0
      is_inside = 0 < end.0 < 60 and 0 < end.1 < 50
      if is_ring or not is_inside or others.any(j => meets(end, end, lines[j])) { continue }
      beside = faces_near(end).map(near => {
        others
          .filter(j => not joined_to(i, lines).has(j))
          .filter(j => grid.faces_along(lines[j].map(at => @point(at))).any(face => near.has(face)))
          .map(j => "fault {j}")
          .join(" and ")
      }) else "the grid's border"

      if beside != "" {
        lost.push("fault {i} ends at {@point(end)}, too near {beside} for ")
      }
    }
  }

  lost
}

// Up to this many lines of two to four points, each of which separates some cells.
fn Frame.random_lines(self, edit rng: random.Rng, most: Size) -> List<List<Tenths>> {
  grid = @basin([]).grid
  List
    .filled_by(
      most,
      _ => List.filled_by(rng.between(2, 4), _ => random_place(edit rng, beyond: 10)),
    )
    .filter(line => not grid.faces_along(line.map(at => @point(at))).is_empty())
}

fn Frame.accepted_lines(self, edit rng: random.Rng, most: Size) -> List<List<Tenths>> {
  loop {
    lines = @random_lines(edit rng, most)
    if @lost_openings(lines).is_empty() { return lines }
  }
}

test "faults are refused just if an exact model finds a loose end that would be closed" (
  seed: u64,
) {
  var rng = random.new(seed)
  for frame in Frame.all {
    for _ in 0..20 {
      var lines = frame.random_lines(edit rng, rng.between(1, 5))
      for edit line in lines {
        if line.size < 4 and rng.chance(0.3) { line.push(line[rng.below(line.size)]) }
      }

      var file = frame.basin(lines)
      (file.sites, file.wells) = ([], [])
      for edit fault in file.faults { fault.leakage = F64(rng.below(3)) / 2.0 }
      lost = frame.lost_openings(lines)
      _ = load(file, _ => copy base_asc) catch e {
        expect lost.any(start => e.message.starts_with(start))
        continue
      }

      expect lost.is_empty()
    }
  }
}

test "water gets around any accepted faults that run north and leave a way between them" (
  seed: u64,
) {
  var rng = random.new(seed)
  for frame in Frame.all {
    for _ in 0..20 {
      (south, north) = (rng.between(20, 40), rng.between(20, 40))
      var lines: List<List<Tenths>> = [[(south, 0), (south, rng.between(6, 49))]]
      tip = (north, rng.between(1, 44))
      top = (north, 50)
      if rng.chance(0.8) and not meets(tip, top, lines[0]) { lines.push([tip, top]) }
      (ground, _) = load_at(frame.basin(lines), frame.point((5, 5)), true) catch e {
        expect e.message.ends_with("extend the line, or use smaller cells")
        continue
      }

      expect Set.of(compartments(ground)).size == 1
    }
  }
}

test "an end beside the border is accepted if it closes a ring, and not if it only turns back" {
  (line, is_ring) = each(
    ("[[400, 480], [300, 300], [500, 300], [400, 480]]", true),
    ("[[400, 480], [300, 400], [500, 200], [300, 200], [500, 400], [400, 480]]", true),
    ("[[600, 480], [300, 480], [300, 300], [400, 300], [400, 480]]", true),
    ("[[600, 480], [300, 480], [300, 300], [400, 300], [400, 479]]", false),
    ("[[400, 0], [400, 480], [400, 480], [400, 480]]", false),
    ("[[400, 0], [400, 490], [400, 485], [400, 480]]", false),
    ("[[400, 480], [400, 300], [500, 200], [400, 300], [400, 480]]", false),
  )

  message = refusal("Tank", "Tank", basin_json([("F1", line)], "[150, 250]", []))
  expect message.starts_with(if is_ring { "accepted" } else { "fault F1 ends at (400, 4" })
}

test "a project without its licence is the one that's loaded with none" {
  text = licensed("\"ml_per_year\": 80, \"first_month\": {each(1..5)}")
  (stripped, plain) = (load_text(text).without_licence(), load_text(project_json))
  expect stripped.licence is none and stripped.dates == plain.dates
  expect stripped.stages == plain.stages and stripped.sites == plain.sites
}
