import ./samples { grid_of }

// The cell for a point on a grid of 3 by 3 cells, each 100 m wide, whose middle cell is 4.
fn placed(point: Point, lines: [List<Point>]) -> Int? {
  grid = grid_of(3, 3, 100.0)
  own = grid.cell_at(point) else panic("it's on the grid")
  cell_for(grid, lines.map(line => FaultEntry { name: "F", line }), point, own)
}

test "a point that can reach its own center keeps its cell, though another is as near" {
  expect placed((100.0, 100.0), [[(190.0, 0.0), (190.0, 300.0)]]) == 4
}

test "a point is on its own side of a fault from a micrometre away" {
  line: List<Point> = [(140.0, 0.0), (140.0, 300.0)]
  expect placed((139.999999, 150.0), [line]) == 3
  expect placed((140.0, 150.0), [line]) is none
  expect placed((140.000001, 150.0), [line]) == 4
}

test "ties go to the southernmost cell, and then to the westernmost" {
  expect placed((110.0, 100.0), [[(140.0, 0.0), (140.0, 300.0)]]) == 0
  expect placed((100.0, 110.0), [[(0.0, 140.0), (300.0, 140.0)]]) == 0
  expect placed((120.0, 120.0), [[(120.0, 140.0), (140.0, 120.0)]]) == 1
}

test "a fault's end is in the way only if the line to the center touches it" {
  expect placed((110.0, 150.0), [[(140.0, 300.0), (140.0, 150.0)]]) == 3
  expect placed((110.0, 150.0), [[(140.0, 300.0), (140.0, 150.001)]]) == 4
  expect placed((110.0, 150.0), [[(150.0, 150.0), (300.0, 150.0)]]) == 3
  expect placed((110.0, 150.0), [[(150.001, 150.0), (150.001, 150.0), (300.0, 150.0)]]) == 4
}

test "a point between a fault and the grid's border has no cell" {
  expect placed((10.0, 150.0), [[(40.0, -100.0), (40.0, 400.0)]]) is none
  expect placed((300.0, 150.0), [[(260.0, -100.0), (260.0, 400.0)]]) is none
}

test "a cell's center may be beyond the map's range" {
  grid = Grid { west: 2.0e7, south: 2.0e7, cell_size: 100.0, columns: 2, rows: 2 }
  expect cell_for(grid, [], (2.0e7, 2.0e7), 0) == 0
}
