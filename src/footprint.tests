import random
import ./exact { Frame, Tenths, center_of, far_from, model_ground, random_place, turn }
import ./geometry { Coordinate }
import ./mines { Mine, box }
import ./samples { grid_of }

// The cells for an outline on a grid of 3 by 3 cells, each 100 m wide, whose middle cell is 4.
fn covered(outline: [Point], lines: [List<Point>]) -> List<Int> {
  cells_of(grid_of(3, 3, 100.0), lines.map(line => FaultEntry { name: "F", line }), outline)
}

fn northward(easting: Coordinate) -> List<Point> { [(easting, 0.0), (easting, 300.0)] }

test "a cell that a fault only borders counts however slightly it's overlapped" {
  expect covered(box(120.0, 200.001, 120.0, 180.0), [northward(200.0)]) == [4, 5]
  expect covered(box(120.0, 200.0, 120.0, 180.0), [northward(200.0)]) == [4]
}

test "a wall that's rounded to a centimetre beyond a fault takes nothing from there" {
  expect covered(box(120.0, 170.01, 120.0, 180.0), [northward(170.0)]) == [4]
}

type Centimetres = Int where 0 <= it <= 2500

test "a wall or a corner that's a fiftieth of a cell beyond a fault counts" (
  east: Centimetres,
  north: Centimetres,
) {
  (x, y) = (160.0 + F64(east) / 100.0, 130.0 + F64(north) / 100.0)
  expect covered(box(120.0, x + 2.0, y, y + 2.0), [northward(x)]) == [4, 5]

  // What's beyond the fault is an equilateral triangle, the shape that best fits between spots.
  corner: List<Point> = [(x + 2.0, y), (x - 18.0, y + 11.55), (x - 18.0, y - 11.55)]
  expect covered(corner, [northward(x)]) == [4, 5]
}

test "a stage of any narrowness has the cells of its own side of a fault" {
  width = each(1.0, 0.1, 0.001, 0.00001)
  (south, north) = each((120.0, 180.0), (150.0 - width, 150.0 + width))
  fault = [northward(170.0)]
  expect covered(box(170.0 - width, 170.0, south, north), fault) == [4]
  expect covered(box(170.0, 170.0 + width, south, north), fault) == [5]
  expect covered(box(170.0 - width, 170.0 + width, south, north), fault) == [4, 5]
}

test "ground that's cut off by a fault's end counts only where the fault hides the center" {
  fault: List<Point> = [(170.0, 0.0), (170.0, 150.0)]
  expect covered(box(175.0, 195.0, 150.0, 190.0), [fault]) == [4]
  expect covered(box(175.0, 195.0, 140.0, 190.0), [fault]) == [4, 5]
}

test "a fault that points at a center hides no area from it" {
  expect covered(box(100.0, 200.0, 100.0, 200.0), [[(160.0, 150.0), (300.0, 150.0)]]) == [4]
}

test "ground between a fault and the grid's border counts in the cell that holds it" {
  expect covered(box(0.0, 30.0, 120.0, 180.0), [northward(40.0)]) == [3]
}

fn stage_cells(take mine: Mine, outline: [Point]) -> List<Int> {
  mine.stages[0].outline = copy outline
  mine.load().stages[0].cells
}

// The rim of a circle that's a fiftieth of a cell across, in thousandths.
const rim: List<Tenths> = [
  (10, 0),
  (8, 6),
  (6, 8),
  (0, 10),
  (-6, 8),
  (-8, 6),
  (-10, 0),
  (-8, -6),
  (-6, -8),
  (0, -10),
  (6, -8),
  (8, -6),
]

test "among any faults, all of a stage's ground counts where an exact model says" (seed: u64) {
  var rng = random.new(seed)
  frame = rng.choice(Frame.all) else panic("there are three")
  lines = frame.accepted_lines(edit rng, rng.between(1, 4))
  corners = List.filled_by(3, _ => random_place(edit rng))
  if turn(corners[0], corners[1], corners[2]) == 0 { return }  // It has no inside.
  var mine = frame.basin(lines)
  for edit fault in mine.faults { fault.leakage = F64(rng.below(3)) / 2.0 }
  cells = stage_cells(mine, corners.map(at => frame.point(at)))
  expect cells.is_sorted() and Set.of(cells).size == cells.size

  fine_corners = corners.map(((x, y)) => (100 * x, 100 * y))
  fine_lines = lines.map(line => line.map(((x, y)) => (100 * x, 100 * y)))
  for _ in 0..3000 {
    (x, y) = (rng.below(6000), rng.below(5000))
    cell = model_ground((x, y), fine_corners, fine_lines) else continue
    expect cells.has(cell)
      or rim.any(((dx, dy)) => model_ground((x + dx, y + dy), fine_corners, fine_lines) != cell)
  }
}

test "a stage on one side of a fault has no cell beyond it, even with a wall along it" (seed: u64) {
  var rng = random.new(seed)
  for frame in Frame.all {
    // The stage keeps a cell from the border, so all of its ground can reach some center.
    (x, y) = (rng.between(-3, 3), rng.between(-3, 3))
    middle = (rng.between(5, 7) * 5 + rng.below(2), 25 + rng.below(2))
    (back, on) = (far_from(middle, (-x, -y)), far_from(middle, (x, y)))
    wall = [rng.between(-4, 0), rng.between(1, 4)].map(n => (middle.0 + n * x, middle.1 + n * y))
    corners = List.filled_by(3, i => {
      if i < 2 and rng.chance(0.7) { wall[i] } else { (rng.between(10, 50), rng.between(10, 40)) }
    })

    sides = Set.of(corners.map(at => turn(back, on, at)).filter(side => side != 0))
    if sides.size != 1 or turn(corners[0], corners[1], corners[2]) == 0 { continue }
    line: List<Tenths> = if rng.chance(0.5) {
      [back, on]
    } else {
      List.filled_by(121, n => (back.0 + n * x, back.1 + n * y))
    }

    cells = stage_cells(frame.basin([line]), corners.map(at => frame.point(at)))
    expect Set.of(cells.map(cell => turn(back, on, center_of(cell)))) == sides
  }
}
