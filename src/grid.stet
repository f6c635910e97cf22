// The map grid, and which of its cells and faces a point, an outline or a line falls on.
//
// Cells are numbered row by row from the south-west corner, so a cell's eastern neighbor is
// `cell + 1` and its northern one is `cell + columns`.
import json { Json }
import ./geometry { Coordinate, Point, Segment, Spot, Square, rounding, sides_of, spots_inside }

pub type CellSize = F64 where 0.1 <= it <= 100_000.0, "must be 0.1 to 100,000 metres"
pub type CellCount = Int where it >= 1, "must be at least 1"

pub data Grid is Json {
  west: Coordinate,
  south: Coordinate,
  cell_size: CellSize,
  columns: CellCount,
  rows: CellCount,
}

pub type Edge = west | east | south | north

// The boundary between a cell and its eastern or northern neighbor.
pub type Face = east_of(Int) | north_of(Int)

// Where cells meet, counted in cells from the grid's south-west corner.
pub data Corner { x: Int, y: Int }

// A position in cell widths from the grid's south-west corner.
data Position { x: F64, y: F64 }

pub fn Grid.cell_count(self) -> Size { @columns * @rows }

pub fn Grid.cell_area(self) -> F64 { @cell_size * @cell_size }

pub fn Grid.is_on_edge(self, cell: Int, edge: Edge) -> Bool {
  match edge {
    :west => cell % @columns == 0
    :east => cell % @columns == @columns - 1
    :south => cell / @columns == 0
    :north => cell / @columns == @rows - 1
  }
}

pub fn Grid.center(self, cell: Int) -> Spot {
  (column, row) = (F64(cell % @columns), F64(cell / @columns))
  (@west + (column + 0.5) * @cell_size, @south + (row + 0.5) * @cell_size)
}

// All of a cell but its very rim, so that a line drawn along a face stays out, even after rounding.
pub fn Grid.interior(self, cell: Int) -> Square {
  Square { center: @center(cell), reach: (0.5 - 1e-6) * @cell_size }
}

// The cells that share a face or a corner with this one, in the order of their numbers.
pub fn Grid.cells_around(self, cell: Int) -> List<Int> {
  (x, y) = (cell % @columns, cell / @columns)
  var cells = List<Int>()
  for row in max(y - 1, 0)..min(y + 2, @rows) {
    for column in max(x - 1, 0)..min(x + 2, @columns) {
      if (column, row) != (x, y) { cells.push(row * @columns + column) }
    }
  }

  cells
}

fn Grid.position(self, point: Point) -> Position {
  Position { x: (point.0 - @west) / @cell_size, y: (point.1 - @south) / @cell_size }
}

fn floor_to_int(x: F64) -> Int { x.floor().to_int() else panic("positions are bounded") }

// Returns none for a point off the grid. A point on a face is in the cell to its east or north,
// unless that face is the grid's own border. This ignores faults, so a site or a well gets its cell
// from placement.cell_for.
pub fn Grid.cell_at(self, point: Point) -> Int? {
  at = @position(point)
  (try @index_at(at.y, @rows)) * @columns + (try @index_at(at.x, @columns))
}

// Which of `count` rows or columns holds a distance from the grid's corner, in cell widths.
fn Grid.index_at(self, distance: F64, count: CellCount) -> Int? {
  slack = rounding / @cell_size
  if not (-slack <= distance <= F64(count) + slack) { return none }
  min(floor_to_int(distance + slack), count - 1)
}

// Returns every cell that the polygon overlaps by any area, however slight, so that no corner of a
// pit goes unchecked. This ignores faults, so a stage gets its cells from footprint.cells_of.
pub fn Grid.cells_under(self, outline: [Point]) -> List<Int> {
  @cells_where(sides_of(outline), (square, near) => not spots_inside(near, square).is_empty())
}

// Returns the cells that any of the segments passes through.
pub fn Grid.cells_cut_by(self, segments: [Segment]) -> List<Int> {
  @cells_where(segments, (square, near) => near.any(segment => segment.enters(square)))
}

// Tests each cell's interior, with just the segments that come near its row.
fn Grid.cells_where(self, segments: [Segment], test: fn(Square, [Segment]) -> Bool) -> List<Int> {
  var cells = List<Int>()
  for first in 0..@cell_count() by @columns {
    band = Square { center: @center(first), reach: @cell_size }
    near = segments.filter(segment => segment.is_level_with(band))
    for cell in first..first + @columns {
      if test(@interior(cell), near) { cells.push(cell) }
    }
  }

  cells
}

// Whether a point is on the grid, and not on its border.
pub fn Grid.has_inside(self, point: Point) -> Bool {
  (at, slack) = (@position(point), rounding / @cell_size)
  slack < at.x < F64(@columns) - slack and slack < at.y < F64(@rows) - slack
}

pub fn Grid.is_on_border(self, corner: Corner) -> Bool {
  corner.x == 0 or corner.x == @columns or corner.y == 0 or corner.y == @rows
}

pub fn Grid.ends_of(self, face: Face) -> [Corner; 2] {
  (cell, across, up) = match face {
    :east_of(west) => (west, 0, 1)
    :north_of(south) => (south, 1, 0)
  }

  (x, y) = (cell % @columns + 1, cell / @columns + 1)
  [Corner { x: x - across, y: y - up }, Corner { x, y }]
}

// Where the faces that follow a line end, if the line ends at this point. Ties go east and north.
pub fn Grid.nearest_corner(self, point: Point) -> Corner {
  at = @position(point)
  Corner { x: floor_to_int(at.x + 0.5 + @hair()), y: floor_to_int(at.y + 0.5 + @hair()) }
}

// In cell widths. This has to stay under `rounding`. A center whose side it decides then touches
// the line, and so no site or well is placed there.
fn Grid.hair(self) -> F64 { rounding / 2.0 / @cell_size }

// Returns the faces that follow a line, which may run off the grid. They are found by walking from
// one cell corner to the next, so they have no gap even where the line hits a cell's center.
//
// Every line counts as lying a hair east of where it's drawn, and a far smaller one north. So all
// the lines that meet at a center agree on which side of them it is, and leave no gap between them.
pub fn Grid.faces_along(self, trace: [Point]) -> List<Face> {
  var faces = List<Face>()
  for i in 1..trace.size { @walk(trace[i - 1], trace[i], edit faces) }
  faces
}

fn Grid.walk(self, start: Point, end: Point, edit faces: List<Face>) {
  (from, to) = (@position(start), @position(end))
  first = @nearest_corner(start)
  Corner { x: last_x, y: last_y } = @nearest_corner(end)
  var x = first.x, y = first.y
  (step_x, step_y) = ((last_x - x).sign(), (last_y - y).sign())
  head_start = F64(step_x) * @hair() * (to.x - from.x).hypot(to.y - from.y)
  while x != last_x or y != last_y {
    // Go the way in which the line first comes nearer to another corner.
    x_turn = (F64(x) + F64(step_x) / 2.0 - from.x).abs() * (to.y - from.y).abs()
    y_turn = (F64(y) + F64(step_y) / 2.0 - from.y).abs() * (to.x - from.x).abs()
    if y == last_y or (x != last_x and x_turn <= y_turn + head_start) {
      column = min(x, x + step_x)
      if 0 <= column < @columns and 0 < y < @rows {
        faces.push(:north_of((y - 1) * @columns + column))
      }

      x += step_x
    } else {
      row = min(y, y + step_y)
      if 0 <= row < @rows and 0 < x < @columns { faces.push(:east_of(row * @columns + x - 1)) }
      y += step_y
    }
  }
}
