// Refuses a fault whose end leaves an opening that's too narrow for the cells.
//
// A fault follows cell faces, so in the model it ends at a cell corner. If the grid's border or
// another fault has that corner too, no water can get around the end.
import graph { UnionFind }
import ./geometry {
  Point, Segment, Square, lines_meet, rounding, segments_of, sides_of, spots_inside,
}
import ./grid { Corner, Grid }
import ./project_file { FaultEntry, Mistake }

pub fn check(grid: Grid, faults: [FaultEntry]) {
  var followers = Map<Corner, Set<Int>>()
  for i, fault in faults {
    for face in grid.faces_along(fault.line) {
      for corner in grid.ends_of(face) { followers.get_or_insert(corner, Set()).add(i) }
    }
  }

  groups = joined_groups(faults)
  for i, fault in faults {
    for line in [fault.line, fault.line.reversed()] {
      if not grid.has_inside(line[0]) { continue }
      corner = grid.nearest_corner(line[0])
      beside: List<Text> = if grid.is_on_border(corner) {
        ["the grid's border"]
      } else {
        others = followers.get(corner) else continue
        others.keys().filter(j => groups[j] != groups[i]).map(j => "fault {faults[j].name}")
      }

      if beside.is_empty() or touches_another(faults, i, line[0]) or starts_on_ring(line) {
        continue
      }

      fail Mistake {
        message: "fault {fault.name} ends at {line[0]}, too near {beside.join(" and ")} for the "
          + "cells to keep the opening; extend the line, or use smaller cells",
      }
    }
  }
}

// Faults get the same number if they touch or cross, directly or through others.
fn joined_groups(faults: [FaultEntry]) -> List<Size> {
  var groups = UnionFind()
  for j, fault in faults {
    for i, other in faults[..j] {
      if lines_meet(other.line, fault.line) { _ = groups.union(i, j) }
    }
  }

  groups.labels(faults.size)
}

fn touches_another(faults: [FaultEntry], own: Int, end: Point) -> Bool {
  any i, fault in faults { i != own and lines_meet([end, end], fault.line) }
}

// How many metres from a line's end to look for the ground inside its ring. The ring has to have
// some right there, and a loop farther along mustn't count, so it's only a millimetre. That's still
// far more than the hairline by which `spots_inside` stands off a wall.
const ring_reach = 0.001

// Whether the line comes back to its first point, around some ground. One that only turns back
// along itself has no ring.
fn starts_on_ring(line: [Point]) -> Bool {
  start = Segment { from: line[0], to: line[0] }
  nearby = Square { center: line[0], reach: ring_reach }
  any i, part in segments_of(line) {
    part.meets(start, rounding) and not spots_inside(sides_of(line[..=i]), nearby).is_empty()
  }
}
