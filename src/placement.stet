// Which cell a site or a well stands in.
//
// A fault follows the nearest cell faces, so each cell that it cuts belongs wholly to the side that
// its center is on. A point in the rest of that cell has to take a neighbor on its own side.
import ./geometry { Point, Segment, rounding }
import ./grid { Grid }
import ./project_file { FaultEntry }

// Returns `own`, the cell that holds the point, if the point can reach its center. Otherwise it's
// the cell around that one with the nearest center that it can reach, if there is one.
pub fn cell_for(grid: Grid, faults: [FaultEntry], point: Point, own: Int) -> Int? {
  claim if result is some(cell) { can_reach(grid, faults, point, cell) }
  claim if can_reach(grid, faults, point, own) { result == own }
  claim if result is none {
    not grid.cells_around(own).any(cell => can_reach(grid, faults, point, cell))
  }

  if can_reach(grid, faults, point, own) { return own }
  reached = grid.cells_around(own).filter(cell => can_reach(grid, faults, point, cell))
  nearest = try reached.min_by(cell => path(grid, point, cell).length())

  // The first of the cells that tie is the southernmost, and then the westernmost.
  limit = path(grid, point, nearest).length() + rounding
  reached.first_where(cell => path(grid, point, cell).length() <= limit)
    else panic("the nearest cell ties with itself")
}

pub fn can_reach(grid: Grid, faults: [FaultEntry], point: Point, cell: Int) -> Bool {
  not faults.any(fault => is_in_way(grid, fault, point, cell))
}

// Whether the straight line from the point to the cell's center crosses or touches the fault.
pub fn is_in_way(grid: Grid, fault: FaultEntry, point: Point, cell: Int) -> Bool {
  way = path(grid, point, cell)
  any i in 1..fault.line.size {
    way.meets(Segment { from: fault.line[i - 1], to: fault.line[i] })
  }
}

fn path(grid: Grid, point: Point, cell: Int) -> Segment {
  Segment { from: point, to: grid.center(cell) }
}
