import ./geometry { Coordinate }
import ./samples { grid_of }

// The cells for an outline on a grid of 3 by 3 cells, each 100 m wide, whose middle cell is 4.
fn covered(outline: [Point], lines: [List<Point>]) -> List<Int> {
  cells_of(grid_of(3, 3, 100.0), lines.map(line => FaultEntry { name: "F", line }), outline)
}

fn box(west: Coordinate, east: Coordinate, south: Coordinate, north: Coordinate) -> List<Point> {
  [(west, south), (east, south), (east, north), (west, north)]
}

fn northward(easting: Coordinate) -> List<Point> { [(easting, 0.0), (easting, 300.0)] }

test "a cell that a fault only borders counts however slightly it's overlapped" {
  expect covered(box(120.0, 200.001, 120.0, 180.0), [northward(200.0)]) == [4, 5]
  expect covered(box(120.0, 200.0, 120.0, 180.0), [northward(200.0)]) == [4]
}

test "a wall that's rounded to a centimetre beyond a fault takes nothing from there" {
  expect covered(box(120.0, 170.01, 120.0, 180.0), [northward(170.0)]) == [4]
}

type Centimetres = Int where 0 <= it <= 2500

test "a wall or a corner that's a fiftieth of a cell beyond a fault counts" (
  east: Centimetres,
  north: Centimetres,
) {
  (x, y) = (160.0 + F64(east) / 100.0, 130.0 + F64(north) / 100.0)
  expect covered(box(120.0, x + 2.0, y, y + 2.0), [northward(x)]) == [4, 5]

  // What's beyond the fault is an equilateral triangle, the shape that best fits between spots.
  corner: List<Point> = [(x + 2.0, y), (x - 18.0, y + 11.55), (x - 18.0, y - 11.55)]
  expect covered(corner, [northward(x)]) == [4, 5]
}

test "a stage of any narrowness has the cells of its own side of a fault" {
  width = each(1.0, 0.1, 0.001, 0.00001)
  (south, north) = each((120.0, 180.0), (150.0 - width, 150.0 + width))
  fault = [northward(170.0)]
  expect covered(box(170.0 - width, 170.0, south, north), fault) == [4]
  expect covered(box(170.0, 170.0 + width, south, north), fault) == [5]
  expect covered(box(170.0 - width, 170.0 + width, south, north), fault) == [4, 5]
}

test "ground that's cut off by a fault's end counts only where the fault hides the center" {
  fault: List<Point> = [(170.0, 0.0), (170.0, 150.0)]
  expect covered(box(175.0, 195.0, 150.0, 190.0), [fault]) == [4]
  expect covered(box(175.0, 195.0, 140.0, 190.0), [fault]) == [4, 5]
}

test "a fault that points at a center hides no area from it" {
  expect covered(box(100.0, 200.0, 100.0, 200.0), [[(160.0, 150.0), (300.0, 150.0)]]) == [4]
}

test "ground between a fault and the grid's border counts in the cell that holds it" {
  expect covered(box(0.0, 30.0, 120.0, 180.0), [northward(40.0)]) == [3]
}
