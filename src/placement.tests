import random
import ./aquifer { Aquifer }
import ./exact { Frame, Tenths, center_of, compartments, meets, model_cell, random_place, turn }
import ./grid { Edge }
import ./mines { Mine, Well }
import ./project_file { Mistake }
import ./samples { grid_of, spread }

// The cell for a point on a grid of 3 by 3 cells, each 100 m wide, whose middle cell is 4.
fn placed(point: Point, lines: [List<Point>]) -> Int? {
  grid = grid_of(3, 3, 100.0)
  own = grid.cell_at(point) else panic("it's on the grid")
  cell_for(grid, lines.map(line => FaultEntry { name: "F", line }), point, own)
}

test "a point that can reach its own center keeps its cell, though another is as near" {
  expect placed((100.0, 100.0), [[(190.0, 0.0), (190.0, 300.0)]]) == 4
}

test "a point is on its own side of a fault from a micrometre away" {
  line: List<Point> = [(140.0, 0.0), (140.0, 300.0)]
  expect placed((139.999999, 150.0), [line]) == 3
  expect placed((140.0, 150.0), [line]) is none
  expect placed((140.000001, 150.0), [line]) == 4
}

test "ties go to the southernmost cell, and then to the westernmost" {
  expect placed((110.0, 100.0), [[(140.0, 0.0), (140.0, 300.0)]]) == 0
  expect placed((100.0, 110.0), [[(0.0, 140.0), (300.0, 140.0)]]) == 0
  expect placed((120.0, 120.0), [[(120.0, 140.0), (140.0, 120.0)]]) == 1
}

test "a fault's end is in the way only if the line to the center touches it" {
  expect placed((110.0, 150.0), [[(140.0, 300.0), (140.0, 150.0)]]) == 3
  expect placed((110.0, 150.0), [[(140.0, 300.0), (140.0, 150.001)]]) == 4
  expect placed((110.0, 150.0), [[(150.0, 150.0), (300.0, 150.0)]]) == 3
  expect placed((110.0, 150.0), [[(150.001, 150.0), (150.001, 150.0), (300.0, 150.0)]]) == 4
}

test "a point between a fault and the grid's border has no cell" {
  expect placed((10.0, 150.0), [[(40.0, -100.0), (40.0, 400.0)]]) is none
  expect placed((300.0, 150.0), [[(260.0, -100.0), (260.0, 400.0)]]) is none
}

test "a cell's center may be beyond the map's range" {
  grid = Grid { west: 2.0e7, south: 2.0e7, cell_size: 100.0, columns: 2, rows: 2 }
  expect cell_for(grid, [], (2.0e7, 2.0e7), 0) == 0
}

// A fault that wanders from near the middle of the grid, in short strides or long ones.
fn wandering_fault(edit rng: random.Rng) -> FaultEntry {
  var line: List<Point> = [(50.0 + 200.0 * rng.float(), 50.0 + 200.0 * rng.float())]
  var heading = 7.0 * rng.float()
  stride = spread(edit rng, 2.0, 100.0)
  for i in 0..rng.between(1, 60) {
    heading += rng.float() - 0.5
    line.push((line[i].0 + stride * heading.cos(), line[i].1 + stride * heading.sin()))
  }

  FaultEntry { name: "F", line }
}

test "an outlook has all that matters to its square, however often it's narrowed" (seed: u64) {
  var rng = random.new(seed)
  grid = grid_of(3, 3, 100.0)
  faults = List.filled_by(rng.between(1, 4), _ => wandering_fault(edit rng))
  for own in 0..9 {
    var square = grid.interior(own), pieces = pieces_around(grid, faults, own)
    for _ in 0..4 {
      outlook = Outlook(grid, pieces, square, own)
      for _ in 0..10 {
        (x, y) = square.parts(9)[rng.below(81)].center
        cell = cell_for(grid, faults, (x, y), own)
        expect cell_for(grid, outlook.pieces, (x, y), own) == cell
        expect outlook.cells.has(cell else own)
      }

      (square, pieces) = (square.parts(5)[rng.below(25)], outlook.pieces)
    }
  }
}

// Loads the frame's basin with just a site at this place, or else just a well.
fn load_at(mine: Mine, frame: Frame, at: Tenths, is_site: Bool) -> (Aquifer, Int) {
  if is_site {
    project = Mine { ..mine, sites: [frame.site(at)] }.load()
    (project.aquifer, project.sites[0].bore.cell)
  } else {
    project = Mine { ..mine, wells: [Well { name: "W", at: frame.point(at) }] }.load()
    (project.aquifer, project.wells[0].cell)
  }
}

test "sites and wells on opposite sides of a sealing fault never share water" (seed: u64) {
  var rng = random.new(seed)
  for frame in Frame.all {
    // The fault crosses the whole basin, with one bend.
    bend = (rng.between(2, 10) * 5, rng.between(1, 9) * 5)
    line: List<Tenths> = [(rng.between(0, 12) * 5, -5), bend, (rng.between(0, 12) * 5, 55)]
    mine = frame.basin([line])
    var west = Set<Int>(), east = Set<Int>()
    for _ in 0..60 {
      at = random_place(edit rng)
      side = if at.1 < bend.1 { turn(line[0], bend, at) } else { turn(bend, line[2], at) }
      (ground, cell) = load_at(mine, frame, at, rng.chance(0.5)) catch _ { continue }
      if side >= 0 { west.add(compartments(ground)[cell]) }
      if side <= 0 { east.add(compartments(ground)[cell]) }
    }

    expect not west.has_any(east)
    expect west.size + east.size > 0
  }
}

test "among any faults, a site or a well gets the cell that an exact model gives" (seed: u64) {
  var rng = random.new(seed)
  for frame in Frame.all {
    lines = frame.accepted_lines(edit rng, rng.below(5))
    var mine = frame.basin(lines)
    for edit fault in mine.faults { fault.leakage = F64(rng.below(3)) / 2.0 }
    for _ in 0..60 {
      (at, is_site) = (random_place(edit rng, beyond: 0), rng.chance(0.5))
      own = min(at.1 / 10, 4) * 6 + min(at.0 / 10, 5)
      expected = model_cell(at, own, lines)
      (_, cell) = load_at(mine, frame, at, is_site) catch e {
        expect expected is none
        expect e.message.starts_with(if is_site { "site DW1 " } else { "well W " })
        expect any i in 0..lines.size {
          e.message.contains("fault {i} ") and meets(at, center_of(own), lines[i])
        }

        continue
      }

      expect expected == cell
    }
  }
}

test "a site or a well is refused just where it counts as standing on a held edge" (seed: u64) {
  var rng = random.new(seed)
  frame = Frame.round

  // The fault moves some points into the western or eastern cells, and others out of them.
  line: List<Tenths> = [(rng.between(6, 54), -5), (rng.between(6, 54), 55)]
  var mine = frame.basin([line])
  held = Edge.all.filter(_ => rng.chance(0.5))
  mine.held_edges = held.map(edge => "{edge.name}")
  for _ in 0..100 {
    (at, is_site) = (random_place(edit rng), rng.chance(0.5))
    cell = model_cell(at, at.1 / 10 * 6 + at.0 / 10, [line]) else continue
    edges: List<(Edge, Bool)> = [
      (:west, cell % 6 == 0),
      (:east, cell % 6 == 5),
      (:south, cell < 6),
      (:north, cell >= 24),
    ]
    if edges.any(((edge, is_on_it)) => is_on_it and held.has(edge)) {
      owner = if is_site { "site DW1" } else { "well W" }
      expect load_at(mine, frame, at, is_site) fails Mistake {
        message: "{owner} is on a held edge, where the level can't fall",
      }
    } else {
      expect load_at(mine, frame, at, is_site).1 == cell
    }
  }
}
