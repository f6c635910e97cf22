// Finds the cells for the points in a project file, and refuses a point that can have none.
import ../aquifer { Aquifer }
import ../geometry { Point }
import ../grid { Grid }
import ../placement
import ../project_file { FaultEntry, Mistake }

pub fn cell_of(grid: Grid, point: Point, owner: Str) -> Int {
  grid.cell_at(point) else fail Mistake { message: "{owner} is off the grid, at {point}" }
}

// The cell that a site or a well counts as standing in.
pub fn standing_cell(aquifer: Aquifer, faults: [FaultEntry], point: Point, owner: Str) -> Int {
  claim if succeeds {
    placement.can_reach(aquifer.grid, faults, point, result)
      and aquifer.is_held.get(result) == false
  }

  grid = aquifer.grid
  own = cell_of(grid, point, owner)
  cell = placement.cell_for(grid, faults, point, own) else {
    fault = faults.first_where(each_fault => placement.is_in_way(grid, each_fault, point, own))
      else panic("a point keeps its cell unless a fault is in its way")
    fail Mistake {
      message: "{owner} is cut off from every nearby cell's center, with fault {fault.name} in its "
        + "way; move it, or use smaller cells",
    }
  }

  if aquifer.is_held[cell] {
    fail Mistake { message: "{owner} is on a held edge, where the level can't fall" }
  }

  cell
}
