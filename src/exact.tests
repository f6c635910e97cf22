// Exact models of README.md's rules for faults, in whole numbers, and drawn faults to try them on.
// They're written apart from the code that they check, and have to stay so.
import random
import ./aquifer { Aquifer }
import ./geometry { Point }
import ./grid { Face, Grid }
import ./mines { Fault, Mine, Site, Stage, basin, basin_site, basin_stage }

// A place in tenths of a cell from the basin's south-west corner. Whole numbers keep the checks
// exact, and often fall on centers, faces and each other's lines.
pub type Tenths = (Int, Int)

// Where the basin lies on the map, in centimetres. A float can't hold most of these as metres.
pub table Frame | west: Int      | south: Int    | tenth: Int {
  round         | 0              | 0             | 1000
  surveyed      | 64_000_030     | 638_000_070   | 333
  farthest      | -1_999_990_001 | 1_999_990_007 | 1
}

pub fn Frame.point(self, at: Tenths) -> Point {
  (F64(@west + at.0 * @tenth) / 100.0, F64(@south + at.1 * @tenth) / 100.0)
}

pub fn Frame.grid(self) -> Grid {
  (west, south) = @point((0, 0))
  Grid { west, south, cell_size: F64(@tenth) / 10.0, columns: 6, rows: 5 }
}

// The basin with no site, and a sealing fault along each line, named by its position in the list.
pub fn Frame.basin(self, lines: [List<Tenths>]) -> Mine {
  Grid { west, south, cell_size, .. } = @grid()
  outline: List<Point> = [@point((20, 20)), @point((30, 20)), @point((30, 30))]
  Mine {
    ..basin,
    west,
    south,
    cell_size,
    faults: List.filled_by(lines.size, i => Fault {
      name: "{i}",
      line: lines[i].map(at => @point(at)),
    }),
    sites: [],
    stages: [Stage { ..basin_stage, outline }],
  }
}

// A site whose bore is narrow enough for any frame's cells.
pub fn Frame.site(self, at: Tenths) -> Site {
  Site { ..basin_site, at: @point(at), diameter_m: 0.01 }
}

// A place inside the basin, or up to `beyond` outside it.
pub fn random_place(edit rng: random.Rng, beyond: Int = -1) -> Tenths {
  (x, y) = (rng.between(-beyond, 60 + beyond), rng.between(-beyond, 50 + beyond))
  if x >= 5 and y >= 5 and rng.chance(0.6) { (x - x % 5, y - y % 5) } else { (x, y) }
}

// A place beyond the basin's border, on a straight line from `from`.
pub fn far_from(from: Tenths, way: Tenths) -> Tenths { (from.0 + 60 * way.0, from.1 + 60 * way.1) }

// 1 if c is to the left of the way from a to b, -1 if it's to the right, and 0 if it's in line.
pub fn turn(a: Tenths, b: Tenths, c: Tenths) -> Int {
  ((b.0 - a.0) * (c.1 - a.1) - (b.1 - a.1) * (c.0 - a.0)).sign()
}

fn is_on(at: Tenths, a: Tenths, b: Tenths) -> Bool {
  turn(a, b, at) == 0 and min(a, b) <= at <= max(a, b)
}

pub fn meets(from: Tenths, to: Tenths, line: [Tenths]) -> Bool {
  any i in 1..line.size {
    (a, b) = (line[i - 1], line[i])
    (turn(a, b, from) * turn(a, b, to) < 0 and turn(from, to, a) * turn(from, to, b) < 0)
      or is_on(from, a, b)
      or is_on(to, a, b)
      or is_on(a, from, to)
      or is_on(b, from, to)
  }
}

// With a `zoom`, places are in that many parts of a tenth.
pub fn center_of(cell: Int, zoom: Int = 1) -> Tenths {
  ((cell % 6 * 10 + 5) * zoom, (cell / 6 * 10 + 5) * zoom)
}

// Numbers the cells, so that two have the same number if water can pass between them.
pub fn compartments(ground: Aquifer) -> List<Int> {
  var numbers = List.filled_by(ground.cells.size, cell => cell)
  ground.each_link((a, b, link) => if link.conductance > 0.0 {
    (from, to) = (numbers[a], numbers[b])
    numbers = numbers.map(number => if number == from { to } else { number })
  })

  numbers
}

// README.md's rule for the cell that a site or a well stands in, tried on every cell of the basin.
pub fn model_cell(at: Tenths, own: Int, lines: [List<Tenths>], zoom: Int = 1) -> Int? {
  reached = List
    .filled_by(30, cell => cell)
    .filter(cell => (cell % 6 - own % 6).abs() <= 1 and (cell / 6 - own / 6).abs() <= 1)
    .filter(cell => not lines.any(line => meets(at, center_of(cell, zoom), line)))
  if reached.has(own) { return own }
  reached.min_by(cell => {
    (x, y) = center_of(cell, zoom)
    ((x - at.0).pow(2) + (y - at.1).pow(2), y, x)
  })
}

// README.md's rule for the cell that a triangle's ground counts in, at a place in thousandths of a
// cell. It's none outside the triangle.
pub fn model_ground(at: Tenths, corners: [Tenths], lines: [List<Tenths>]) -> Int? {
  turns = [0, 1, 2].map(i => turn(corners[i], corners[(i + 1) % 3], at))
  if turns.sum().abs() < 3 { return none }
  own = at.1 / 1000 * 6 + at.0 / 1000
  model_cell(at, own, lines, zoom: 100) else own
}

// The faces that meet at the cell corner nearest to a place, or none if that's on the border.
fn faces_near(at: Tenths) -> List<Face>? {
  (x, y) = ((at.0 + 5) / 10, (at.1 + 5) / 10)
  if x is 0 | 6 or y is 0 | 5 { return none }
  cell = (y - 1) * 6 + x - 1
  [:east_of(cell), :east_of(cell + 6), :north_of(cell), :north_of(cell + 1)]
}

// The lines that can be reached from this one without leaving the lines.
fn joined_to(first: Int, lines: [List<Tenths>]) -> Set<Int> {
  var joined = Set.of([first])
  for _ in lines {
    for i, line in lines {
      touches = any j in joined {
        any k in 1..line.size { meets(line[k - 1], line[k], lines[j]) }
      }

      if touches { joined.add(i) }
    }
  }

  joined
}

// README.md's rule for loose ends, for lines of up to four points. Returns how a refusal could
// begin, for each end that breaks it.
pub fn Frame.lost_openings(self, lines: [List<Tenths>]) -> List<Text> {
  grid = @grid()
  var lost = List<Text>()
  for i, drawn in lines {
    others = List.filled_by(lines.size, j => j).filter(j => j != i)
    for line in [drawn, drawn.reversed()] {
      end = line[0]
      is_ring = line is [_, a, b, c] and is_on(end, b, c) and turn(end, a, b) != 0
      is_inside = 0 < end.0 < 60 and 0 < end.1 < 50
      if is_ring or not is_inside or others.any(j => meets(end, end, lines[j])) { continue }
      beside = faces_near(end).map(near => {
        others
          .filter(j => not joined_to(i, lines).has(j))
          .filter(j => grid.faces_along(lines[j].map(at => @point(at))).any(face => near.has(face)))
          .map(j => "fault {j}")
          .join(" and ")
      }) else "the grid's border"

      if beside != "" {
        lost.push("fault {i} ends at {@point(end)}, too near {beside} for ")
      }
    }
  }

  lost
}

// Up to this many lines of two to four points, each of which separates some cells.
pub fn Frame.random_lines(self, edit rng: random.Rng, most: Size) -> List<List<Tenths>> {
  grid = @grid()
  List
    .filled_by(
      most,
      _ => List.filled_by(rng.between(2, 4), _ => random_place(edit rng, beyond: 10)),
    )
    .filter(line => not grid.faces_along(line.map(at => @point(at))).is_empty())
}

pub fn Frame.accepted_lines(self, edit rng: random.Rng, most: Size) -> List<List<Tenths>> {
  loop {
    lines = @random_lines(edit rng, most)
    if @lost_openings(lines).is_empty() { return lines }
  }
}
