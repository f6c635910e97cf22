import random
import ./samples { grid_of, spread }

// The cell for a point on a grid of 3 by 3 cells, each 100 m wide, whose middle cell is 4.
fn placed(point: Point, lines: [List<Point>]) -> Int? {
  grid = grid_of(3, 3, 100.0)
  own = grid.cell_at(point) else panic("it's on the grid")
  cell_for(grid, lines.map(line => FaultEntry { name: "F", line }), point, own)
}

test "a point that can reach its own center keeps its cell, though another is as near" {
  expect placed((100.0, 100.0), [[(190.0, 0.0), (190.0, 300.0)]]) == 4
}

test "a point is on its own side of a fault from a micrometre away" {
  line: List<Point> = [(140.0, 0.0), (140.0, 300.0)]
  expect placed((139.999999, 150.0), [line]) == 3
  expect placed((140.0, 150.0), [line]) is none
  expect placed((140.000001, 150.0), [line]) == 4
}

test "ties go to the southernmost cell, and then to the westernmost" {
  expect placed((110.0, 100.0), [[(140.0, 0.0), (140.0, 300.0)]]) == 0
  expect placed((100.0, 110.0), [[(0.0, 140.0), (300.0, 140.0)]]) == 0
  expect placed((120.0, 120.0), [[(120.0, 140.0), (140.0, 120.0)]]) == 1
}

test "a fault's end is in the way only if the line to the center touches it" {
  expect placed((110.0, 150.0), [[(140.0, 300.0), (140.0, 150.0)]]) == 3
  expect placed((110.0, 150.0), [[(140.0, 300.0), (140.0, 150.001)]]) == 4
  expect placed((110.0, 150.0), [[(150.0, 150.0), (300.0, 150.0)]]) == 3
  expect placed((110.0, 150.0), [[(150.001, 150.0), (150.001, 150.0), (300.0, 150.0)]]) == 4
}

test "a point between a fault and the grid's border has no cell" {
  expect placed((10.0, 150.0), [[(40.0, -100.0), (40.0, 400.0)]]) is none
  expect placed((300.0, 150.0), [[(260.0, -100.0), (260.0, 400.0)]]) is none
}

test "a cell's center may be beyond the map's range" {
  grid = Grid { west: 2.0e7, south: 2.0e7, cell_size: 100.0, columns: 2, rows: 2 }
  expect cell_for(grid, [], (2.0e7, 2.0e7), 0) == 0
}

// A fault that wanders from near the middle of the grid, in short strides or long ones.
fn wandering_fault(edit rng: random.Rng) -> FaultEntry {
  var line: List<Point> = [(50.0 + 200.0 * rng.float(), 50.0 + 200.0 * rng.float())]
  var heading = 7.0 * rng.float()
  stride = spread(edit rng, 2.0, 100.0)
  for i in 0..rng.between(1, 60) {
    heading += rng.float() - 0.5
    line.push((line[i].0 + stride * heading.cos(), line[i].1 + stride * heading.sin()))
  }

  FaultEntry { name: "F", line }
}

test "an outlook has all that matters to its square, however often it's narrowed" (seed: u64) {
  var rng = random.new(seed)
  grid = grid_of(3, 3, 100.0)
  faults = List.filled_by(rng.between(1, 4), _ => wandering_fault(edit rng))
  for own in 0..9 {
    var square = grid.interior(own), pieces = pieces_around(grid, faults, own)
    for _ in 0..4 {
      outlook = Outlook(grid, pieces, square, own)
      for _ in 0..10 {
        (x, y) = square.parts(9)[rng.below(81)].center
        cell = cell_for(grid, faults, (x, y), own)
        expect cell_for(grid, outlook.pieces, (x, y), own) == cell
        expect outlook.cells.has(cell else own)
      }

      (square, pieces) = (square.parts(5)[rng.below(25)], outlook.pieces)
    }
  }
}
