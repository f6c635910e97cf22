// Which cell a site or a well stands in.
//
// A fault follows the nearest cell faces, so each cell that it cuts belongs wholly to the side that
// its center is on. A point in the rest of that cell has to take a neighbor on its own side.
import ./geometry { Point, Segment, Spot, Square, rounding }
import ./grid { Grid }
import ./project_file { FaultEntry }

// Returns `own`, the cell that holds the point, if the point can reach its center. Otherwise it's
// the cell around that one with the nearest center that it can reach, if there is one.
pub fn cell_for(grid: Grid, faults: [FaultEntry], point: Point, own: Int) -> Int? {
  claim if result is some(cell) { can_reach(grid, faults, point, cell) }
  claim if can_reach(grid, faults, point, own) { result == own }
  claim if result is none {
    not grid.cells_around(own).any(cell => can_reach(grid, faults, point, cell))
  }

  if can_reach(grid, faults, point, own) { return own }
  reached = grid.cells_around(own).filter(cell => can_reach(grid, faults, point, cell))
  nearest = try reached.min_by(cell => path(grid, point, cell).length())

  // The first of the cells that tie is the southernmost, and then the westernmost.
  limit = path(grid, point, nearest).length() + rounding
  reached.first_where(cell => path(grid, point, cell).length() <= limit)
    else panic("the nearest cell ties with itself")
}

pub fn can_reach(grid: Grid, faults: [FaultEntry], point: Point, cell: Int) -> Bool {
  not faults.any(fault => is_in_way(grid, fault, point, cell))
}

// Whether the straight line from the point to the cell's center crosses or touches the fault.
pub fn is_in_way(grid: Grid, fault: FaultEntry, point: Point, cell: Int) -> Bool {
  is_near(fault, path(grid, point, cell), rounding)
}

// What `cell_for` can do with the points of one square. It gives no cell that isn't in `cells`, and
// gives the same with just these pieces of the faults as with the whole of them.
pub data Outlook { cells: List<Int>, pieces: List<FaultEntry> }

// The square is part of the cell `own`, which is always the first of the outlook's cells.
pub fn Outlook.new(grid: Grid, faults: [FaultEntry], square: Square, own: Int) -> Outlook {
  // The way from any of the square's points stays this near to the way from its center.
  radius = 1.5 * square.reach
  var cells: List<Int> = [own]
  if is_clear(faults, path(grid, square.center, own), radius) {
    return Outlook { cells, pieces: [] }
  }

  // No point goes farther than to a center that the whole square can reach.
  var farthest = F64.infinity()
  around = grid.cells_around(own).map(cell => (cell, path(grid, square.center, cell)))
  for (cell, way) in around.sorted_by(((_, way)) => way.length()) {
    if way.length() > farthest { break }
    cells.push(cell)
    if is_clear(faults, way, radius) { farthest = min(farthest, way.length() + 2.0 * radius) }
  }

  ways = cells.map(cell => path(grid, square.center, cell))
  Outlook { cells, pieces: pieces_where(faults, part => ways.any(way => way.meets(part, radius))) }
}

// The pieces of the faults that could be in the way of a point in this cell.
pub fn pieces_around(grid: Grid, faults: [FaultEntry], own: Int) -> List<FaultEntry> {
  block = Square { center: grid.center(own), reach: 1.5 * grid.cell_size }
  pieces_where(faults, part => part.enters(block))
}

// Each piece is a stretch of a fault's line whose segments all pass the test.
fn pieces_where(faults: [FaultEntry], test: fn(Segment) -> Bool) -> List<FaultEntry> {
  var pieces = List<FaultEntry>()
  for fault in faults {
    var start = 0
    for i in 1..=fault.line.size {
      if i < fault.line.size and test(Segment { from: fault.line[i - 1], to: fault.line[i] }) {
        continue
      }

      if i - start >= 2 {
        pieces.push(FaultEntry { name: fault.name, line: copy fault.line[start..i] })
      }

      start = i
    }
  }

  pieces
}

fn is_clear(faults: [FaultEntry], way: Segment, slack: F64) -> Bool {
  not faults.any(fault => is_near(fault, way, slack))
}

fn is_near(fault: FaultEntry, way: Segment, slack: F64) -> Bool {
  any i in 1..fault.line.size {
    way.meets(Segment { from: fault.line[i - 1], to: fault.line[i] }, slack)
  }
}

fn path(grid: Grid, from: Spot, cell: Int) -> Segment { Segment { from, to: grid.center(cell) } }
