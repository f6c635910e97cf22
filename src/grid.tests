const small = Grid { west: 1000.0, south: 5000.0, cell_size: 10.0, columns: 4, rows: 4 }

// A distance in quarters of a cell, so that points often fall on centers, faces and corners.
type Quarters = Int where 0 <= it <= 16

fn point_at(x: Int, y: Int) -> Point { (1000.0 + 2.5 * F64(x), 5000.0 + 2.5 * F64(y)) }

test "points on the grid have a cell, and others don't" {
  expect small.cell_at((1000.0, 5000.0)) == 0
  expect small.cell_at((1025.0, 5010.0)) == 6
  expect small.cell_at((1040.0, 5040.0)) == 15
  expect small.cell_at((999.9, 5010.0)) is none
  expect small.cell_at((1010.0, 5040.1)) is none
}

test "a point on a face or the border is there even if a float can't hold it" {
  grid = Grid { west: 640000.0, south: 6380000.0, cell_size: 12.3, columns: 6, rows: 6 }
  expect grid.cell_at((640073.8, 6380000.0)) == 5
  expect grid.cell_at((640024.6, 6380000.0)) == 2
}

test "an outline along faces takes just the cells inside it" {
  square = [point_at(4, 4), point_at(12, 4), point_at(12, 12), point_at(4, 12)]
  expect small.cells_under(square) == [5, 6, 9, 10]
}

test "an outline takes the cells that it only clips" {
  expect small.cells_under([point_at(3, 3), point_at(5, 3), point_at(3, 5)]) == [0, 1, 4]
}

test "an outline leaves out its own notch" {
  corners = [(0, 0), (12, 0), (12, 8), (8, 8), (8, 4), (4, 4), (4, 8), (0, 8)]
  expect small.cells_under(corners.map(((x, y)) => point_at(x, y))) == [0, 1, 2, 4, 6]
}

test "a ring that's drawn the other way around is a hole" {
  crest = [point_at(0, 0), point_at(12, 0), point_at(12, 12), point_at(0, 12), point_at(0, 0)]
  hole = [point_at(4, 4), point_at(4, 8), point_at(8, 8), point_at(8, 4), point_at(4, 4)]
  expect small.cells_under(crest[..] + hole) == [0, 1, 2, 4, 6, 8, 9, 10]
}

test "an outline that goes around its middle twice still takes it" {
  crest = [point_at(0, 0), point_at(16, 0), point_at(16, 16), point_at(0, 16), point_at(0, 0)]
  toe = [point_at(3, 3), point_at(13, 3), point_at(13, 13), point_at(3, 13), point_at(3, 3)]
  expect small.cells_under(crest + each(crest, toe)).size == 16
}

test "every point inside a triangle is in one of its cells" (corners: [(Quarters, Quarters); 3]) {
  points = corners.map(((x, y)) => point_at(x, y))
  (a, b, c) = (points[0], points[1], points[2])
  if (b.0 - a.0) * (c.1 - a.1) == (b.1 - a.1) * (c.0 - a.0) { return }  // It has no inside.
  cells = small.cells_under(points)
  for i in 1..16 {
    for j in 1..16 - i {
      (u, v) = (F64(i) / 16.0, F64(j) / 16.0)
      x = a.0 + u * (b.0 - a.0) + v * (c.0 - a.0)
      y = a.1 + u * (b.1 - a.1) + v * (c.1 - a.1)
      expect small.cell_at((x, y)) is some(cell) and cells.has(cell)
    }
  }
}

type Triangle = [(Quarters, Quarters); 3]

// Its corners in the given direction, with the first again at the end.
fn ring_of(corners: Triangle, is_clockwise: Bool) -> List<Point> {
  (a, b, c) = (corners[0], corners[1], corners[2])
  turns_right = (b.0 - a.0) * (c.1 - a.1) < (b.1 - a.1) * (c.0 - a.0)
  ring = [a, b, c, a].map(((x, y)) => point_at(x, y))
  if turns_right == is_clockwise { copy ring } else { ring.reversed() }
}

// Whether a triangle and a cell share some area. They don't if a straight line fits between them,
// and then one of their own sides is such a line.
fn overlaps(corners: Triangle, cell: Int) -> Bool {
  (west, south) = (cell % 4 * 4, cell / 4 * 4)
  square = [(west, south), (west + 4, south), (west, south + 4), (west + 4, south + 4)]
  sides = [0, 1, 2].map(
    i => (corners[(i + 1) % 3].0 - corners[i].0, corners[(i + 1) % 3].1 - corners[i].1)
  )
  (sides[..] + [(1, 0), (0, 1)]).all(((dx, dy)) => {
    ours = corners.map(((x, y)) => dx * y - dy * x).sorted()
    theirs = square.map(((x, y)) => dx * y - dy * x).sorted()
    max(ours[0], theirs[0]) < min(ours[2], theirs[3])
  })
}

test "an outline takes just the cells that its loops share some area with" (
  loops: List<Triangle>,
  is_clockwise: Bool,
) {
  rings = loops.map(corners => ring_of(corners, is_clockwise))

  // The outline sets out from one point to each ring, and comes back the same way.
  cells = small.cells_under(rings.flat_map(ring => ring + [point_at(0, 0)]))
  expect cells == List
    .filled_by(16, cell => cell)
    .filter(cell => loops.any(corners => overlaps(corners, cell)))
}

test "a triangle keeps its cells if each side overshoots and turns back" (corners: Triangle) {
  points = corners.map(((x, y)) => point_at(x, y))
  outline = [0, 1, 2].flat_map(i => {
    (from, to) = (corners[i], corners[(i + 1) % 3])
    ends: List<Point> = [points[i], point_at(9 * to.0 - 8 * from.0, 9 * to.1 - 8 * from.1)]
    ends
  })

  expect small.cells_under(outline)
    == List.filled_by(16, cell => cell).filter(cell => overlaps(corners, cell))
}

test "a line follows the nearest faces, and stops where it ends" {
  expect small.faces_along([point_at(7, -40), point_at(7, 8)]) == [:east_of(1), :east_of(5)]
  expect small.faces_along([point_at(0, 4), point_at(4, 4)]) == [:north_of(0)]
  expect small.faces_along([point_at(-9, 0), point_at(-9, 16)]).is_empty()
}

// The cells that can be reached from `start` without crossing one of the faces.
fn reachable(start: Int, walls: [Face]) -> Set<Int> {
  var seen = Set<Int>(), waiting: List<Int> = [start]
  while waiting.pop() is some(cell) {
    if seen.has(cell) { continue }
    seen.add(cell)
    if cell % 4 < 3 and not walls.has(:east_of(cell)) { waiting.push(cell + 1) }
    if cell % 4 > 0 and not walls.has(:east_of(cell - 1)) { waiting.push(cell - 1) }
    if cell < 12 and not walls.has(:north_of(cell)) { waiting.push(cell + 4) }
    if cell >= 4 and not walls.has(:north_of(cell - 4)) { waiting.push(cell - 4) }
  }

  seen
}

test "a line from south to north leaves no gap" (bends: [(Quarters, Quarters); 3]) {
  // The bends keep out of the outer halves of the western and eastern cells.
  middle = bends.map(((x, y)) => point_at(3 + x % 11, y))
  walls = small.faces_along([point_at(8, -3)] + middle + [point_at(6, 16)])
  expect not reachable(0, walls).has(3) and not reachable(12, walls).has(15)
}

test "a diagonal through the cells' centers leaves no gap" {
  expect not reachable(3, small.faces_along([point_at(0, 0), point_at(16, 16)])).has(12)
  expect not reachable(0, small.faces_along([point_at(16, 0), point_at(0, 16)])).has(15)
}

test "the way from one loop of an outline to another takes no cell" {
  west = [point_at(1, 2), point_at(3, 2), point_at(1, 3), point_at(1, 2)]
  east = [point_at(13, 2), point_at(15, 2), point_at(13, 3), point_at(13, 2)]
  expect small.cells_under(west[..] + east) == [0, 3]
}
