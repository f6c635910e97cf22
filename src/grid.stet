// The map grid, and which of its cells and faces a point, an outline or a line falls on.
//
// Cells are numbered row by row from the south-west corner, so a cell's eastern neighbor is
// `cell + 1` and its northern one is `cell + columns`.
import json { Json }

// Metres on a map projection, such as MGA. The range is half of the way around the Earth.
pub type Coordinate = F64 where -2.0e7 <= it <= 2.0e7, "must be a map coordinate in metres"

// An easting and a northing.
pub type Point = (Coordinate, Coordinate)

pub type CellSize = F64 where 0.1 <= it <= 100_000.0, "must be 0.1 to 100,000 metres"
pub type CellCount = Int where it >= 1, "must be at least 1"

pub data Grid is Json {
  west: Coordinate,
  south: Coordinate,
  cell_size: CellSize,
  columns: CellCount,
  rows: CellCount,
}

pub type Edge = west | east | south | north

// The boundary between a cell and its eastern or northern neighbor.
pub type Face = east_of(Int) | north_of(Int)

// Lengths within this many metres count as equal, which is more than rounding can move a point on
// the map.
pub const rounding = 1e-7

// A position in cell widths from the grid's south-west corner.
data Position { x: F64, y: F64 }

pub fn Grid.cell_count(self) -> Size { @columns * @rows }

pub fn Grid.cell_area(self) -> F64 { @cell_size * @cell_size }

pub fn Grid.is_on_edge(self, cell: Int, edge: Edge) -> Bool {
  match edge {
    :west => cell % @columns == 0
    :east => cell % @columns == @columns - 1
    :south => cell / @columns == 0
    :north => cell / @columns == @rows - 1
  }
}

// The easting and northing of a cell's center.
pub fn Grid.center(self, cell: Int) -> (F64, F64) {
  (column, row) = (F64(cell % @columns), F64(cell / @columns))
  (@west + (column + 0.5) * @cell_size, @south + (row + 0.5) * @cell_size)
}

// The cells that share a face or a corner with this one, in the order of their numbers.
pub fn Grid.cells_around(self, cell: Int) -> List<Int> {
  (x, y) = (cell % @columns, cell / @columns)
  var cells = List<Int>()
  for row in max(y - 1, 0)..min(y + 2, @rows) {
    for column in max(x - 1, 0)..min(x + 2, @columns) {
      if (column, row) != (x, y) { cells.push(row * @columns + column) }
    }
  }

  cells
}

fn Grid.position(self, point: Point) -> Position {
  Position { x: (point.0 - @west) / @cell_size, y: (point.1 - @south) / @cell_size }
}

fn floor_to_int(x: F64) -> Int { x.floor().to_int() else panic("positions are bounded") }

// Returns none for a point off the grid. A point on a face is in the cell to its east or north,
// unless that face is the grid's own border. This ignores faults, so a site or a well gets its cell
// from placement.cell_for.
pub fn Grid.cell_at(self, point: Point) -> Int? {
  at = @position(point)
  (try @index_at(at.y, @rows)) * @columns + (try @index_at(at.x, @columns))
}

// Which of `count` rows or columns holds a distance from the grid's corner, in cell widths.
fn Grid.index_at(self, distance: F64, count: CellCount) -> Int? {
  slack = rounding / @cell_size
  if not (-slack <= distance <= F64(count) + slack) { return none }
  min(floor_to_int(distance + slack), count - 1)
}

// Returns every cell that the polygon overlaps, however slightly, so that no corner of a pit goes
// unchecked. A cell that it only touches is left out.
pub fn Grid.cells_under(self, outline: [Point]) -> List<Int> {
  corners = outline.map(point => @position(point))
  sides = List.filled_by(corners.size, i => (corners[i], corners[(i + 1) % corners.size]))
  var cells = List<Int>()
  for row in 0..@rows {
    south = F64(row)
    near = sides.filter(((a, b)) => max(a.y, b.y) >= south and min(a.y, b.y) <= south + 1.0)
    for column in 0..@columns {
      center = Position { x: F64(column) + 0.5, y: south + 0.5 }
      is_inside = near.sum(((a, b)) => winding(center, a, b)) != 0
      if is_inside or near.any(((a, b)) => cuts_cell(center, a, b)) {
        cells.push(row * @columns + column)
      }
    }
  }

  cells
}

// 1 if the side from a to b goes north past the point's east, -1 if it goes south, and otherwise 0.
// Over a whole outline, that adds up to the number of times that it goes around the point.
fn winding(point: Position, a: Position, b: Position) -> Int {
  passes_east = (a.y <= point.y) != (b.y <= point.y)
    and a.x + (b.x - a.x) * (point.y - a.y) / (b.y - a.y) > point.x
  if not passes_east { 0 } else if a.y < b.y { 1 } else { -1 }
}

// Whether the segment from a to b enters the cell with this center.
fn cuts_cell(center: Position, a: Position, b: Position) -> Bool {
  reach = 0.5 - 1e-6  // An outline drawn along a face stays out, even after rounding.
  (dx, dy) = (b.x - a.x, b.y - a.y)
  (center.x - (a.x + b.x) / 2.0).abs() <= reach + dx.abs() / 2.0
    and (center.y - (a.y + b.y) / 2.0).abs() <= reach + dy.abs() / 2.0
    and (dx * (center.y - a.y) - dy * (center.x - a.x)).abs() <= reach * (dx.abs() + dy.abs())
}

// Returns the faces that follow a line, which may run off the grid. They are found by walking from
// one cell corner to the next, so they have no gap even where the line hits a cell's center.
//
// Every line counts as lying a hair east of where it's drawn, and a far smaller one north. So all
// the lines that meet at a center agree on which side of them it is, and leave no gap between them.
pub fn Grid.faces_along(self, trace: [Point]) -> List<Face> {
  var faces = List<Face>()
  for i in 1..trace.size {
    @walk(@position(trace[i - 1]), @position(trace[i]), edit faces)
  }

  faces
}

fn Grid.walk(self, from: Position, to: Position, edit faces: List<Face>) {
  // This has to stay under `rounding`. A center whose side it decides then touches the line, and so
  // no site or well is placed there.
  hair = rounding / 2.0 / @cell_size
  var x = floor_to_int(from.x + 0.5 + hair), y = floor_to_int(from.y + 0.5 + hair)
  (last_x, last_y) = (floor_to_int(to.x + 0.5 + hair), floor_to_int(to.y + 0.5 + hair))
  (step_x, step_y) = ((last_x - x).sign(), (last_y - y).sign())
  head_start = F64(step_x) * hair * (to.x - from.x).hypot(to.y - from.y)
  while x != last_x or y != last_y {
    // Go the way in which the line first comes nearer to another corner.
    x_turn = (F64(x) + F64(step_x) / 2.0 - from.x).abs() * (to.y - from.y).abs()
    y_turn = (F64(y) + F64(step_y) / 2.0 - from.y).abs() * (to.x - from.x).abs()
    if y == last_y or (x != last_x and x_turn <= y_turn + head_start) {
      column = min(x, x + step_x)
      if 0 <= column < @columns and 0 < y < @rows {
        faces.push(:north_of((y - 1) * @columns + column))
      }

      x += step_x
    } else {
      row = min(y, y + step_y)
      if 0 <= row < @rows and 0 < x < @columns { faces.push(:east_of(row * @columns + x - 1)) }
      y += step_y
    }
  }
}
