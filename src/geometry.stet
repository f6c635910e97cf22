// Lines, squares and outlines on the map, in metres.

// Lengths within this many metres count as equal, which is more than rounding can move a point on
// the map.
pub const rounding = 1e-7

// Metres on a map projection, such as MGA. The range is half of the way around the Earth.
pub type Coordinate = F64 where -2.0e7 <= it <= 2.0e7, "must be a map coordinate in metres"

// An easting and a northing.
pub type Point = (Coordinate, Coordinate)

// The same, for a place such as a cell's center, which may be beyond the map's range.
pub type Spot = (F64, F64)

pub data Segment { from: Spot, to: Spot }

// `reach` is half of the square's width.
pub data Square { center: Spot, reach: F64 }

pub fn Segment.length(self) -> F64 { (@to.0 - @from.0).hypot(@to.1 - @from.1) }

// It's false only if the segments are more than `slack` apart. Either may be a single point, and
// both may lie along one line.
pub fn Segment.meets(self, other: Segment, slack: F64) -> Bool {
  not (@is_west_or_south_of(other, slack)
    or other.is_west_or_south_of(self, slack)
    or @is_to_one_side_of(other, slack)
    or other.is_to_one_side_of(self, slack))
}

fn Segment.is_west_or_south_of(self, other: Segment, slack: F64) -> Bool {
  max(@from.0, @to.0) + slack < min(other.from.0, other.to.0)
    or max(@from.1, @to.1) + slack < min(other.from.1, other.to.1)
}

// Whether both ends are on the same side of the endless line through `other`.
fn Segment.is_to_one_side_of(self, other: Segment, slack: F64) -> Bool {
  (from, to) = (other.leftward(@from), other.leftward(@to))
  touching = slack * other.length()
  min(from, to) > touching or max(from, to) < -touching
}

// How far the spot is to the left of the segment's line, times the segment's length.
fn Segment.leftward(self, spot: Spot) -> F64 {
  (@to.0 - @from.0) * (spot.1 - @from.1) - (@to.1 - @from.1) * (spot.0 - @from.0)
}

pub fn Segment.enters(self, square: Square) -> Bool {
  (dx, dy) = (@to.0 - @from.0, @to.1 - @from.1)
  (square.center.0 - (@from.0 + @to.0) / 2.0).abs() <= square.reach + dx.abs() / 2.0
    and @is_level_with(square)
    and @leftward(square.center).abs() <= square.reach * (dx.abs() + dy.abs())
}

// Whether the segment has any of the square's northings.
pub fn Segment.is_level_with(self, square: Square) -> Bool {
  max(@from.1, @to.1) >= square.center.1 - square.reach
    and min(@from.1, @to.1) <= square.center.1 + square.reach
}

// Cuts the square into `count` by `count` smaller ones.
pub fn Square.parts(self, count: Size) -> List<Square> {
  reach = @reach / F64(count)
  offsets = List.filled_by(count, i => F64(2 * i + 1 - count) * reach)
  offsets.flat_map(y => offsets.map(x => Square { center: (@center.0 + x, @center.1 + y), reach }))
}

pub fn segments_of(line: [Point]) -> List<Segment> {
  require not line.is_empty()

  List.filled_by(line.size - 1, i => Segment { from: line[i], to: line[i + 1] })
}

// Whether two lines touch or cross. Halving them spares most pairs of a finely traced line's parts.
pub fn lines_meet(a: [Point], b: [Point]) -> Bool {
  require a.size >= 2, b.size >= 2

  if a.size < b.size { return lines_meet(b, a) }
  if a.size == 2 {
    return Segment { from: a[0], to: a[1] }.meets(Segment { from: b[0], to: b[1] }, rounding)
  }

  (ours, theirs) = (span_of(a), span_of(b))
  if ours.is_west_or_south_of(theirs, rounding) or theirs.is_west_or_south_of(ours, rounding) {
    return false
  }

  lines_meet(a[..=a.size / 2], b) or lines_meet(a[a.size / 2..], b)
}

// The diagonal of the smallest box around a line.
fn span_of(line: [Point]) -> Segment {
  var from: Spot = line[0], to: Spot = line[0]
  for (x, y) in line {
    from = (min(from.0, x), min(from.1, y))
    to = (max(to.0, x), max(to.1, y))
  }

  Segment { from, to }
}

pub fn sides_of(outline: [Point]) -> List<Segment> {
  List.filled_by(outline.size, i => Segment {
    from: outline[i],
    to: outline[(i + 1) % outline.size],
  })
}

// Whether an outline goes around the spot. Sides that aren't level with the spot may be left out.
pub fn encloses(sides: [Segment], spot: Spot) -> Bool { sides.sum(side => side.winding(spot)) != 0 }

// 1 if the segment goes north past the spot's east, -1 if it goes south, and otherwise 0. Over a
// whole outline, that adds up to the number of times that it goes around the spot.
fn Segment.winding(self, spot: Spot) -> Int {
  if @from.1 <= spot.1 < @to.1 and @leftward(spot) > 0.0 { return 1 }
  if @to.1 <= spot.1 < @from.1 and @leftward(spot) < 0.0 { return -1 }
  0
}

// Ground that's narrower than this many metres has no area. It's more than `rounding`, so a spot
// this far inside a wall doesn't touch a fault that runs along the wall.
const hairline = 1e-6

// A share of a length at which nobody would draw a line on purpose, as they might at a half.
const odd_share = 0.381966011

// Returns spots in the square that are inside an outline, of which there's at least one if they
// overlap by any area. Such an overlap either fills the square or has a wall in it.
pub fn spots_inside(sides: [Segment], square: Square) -> List<Spot> {
  level =
    sides.filter(side => side.is_level_with(Square { ..square, reach: square.reach + hairline }))
  walls = level.filter(side => side.enters(square) and side.length() > hairline)
  var spots = walls.flat_map(wall => wall.spots_beside(square, walls))

  // One more spot is for an overlap that fills the square. A spot right on a line could count as
  // either side of it, so this keeps off the center and its axes. Going north by a seventh, which
  // is unrelated to `odd_share`, keeps it off the diagonals too.
  spots.push((square.center.0 + odd_share * square.reach, square.center.1 + square.reach / 7.0))
  spots.filter(spot => encloses(level, spot))
}

// Spots a hairline to each side of the segment's part in the square. An outline that turns back
// along itself encloses nothing there, so each stretch between two corners gets its own.
fn Segment.spots_beside(self, square: Square, walls: [Segment]) -> List<Spot> {
  length = @length()
  (east, north) = ((@to.0 - @from.0) / length, (@to.1 - @from.1) / length)
  across = crossing(square.center.0 - @from.0, square.reach, east)
  up = crossing(square.center.1 - @from.1, square.reach, north)
  (first, last) = (max(0.0, max(across.0, up.0)), min(length, min(across.1, up.1)))
  corners = walls
    .filter(wall => @leftward(wall.from).abs() <= hairline * length)
    .map(wall => (wall.from.0 - @from.0) * east + (wall.from.1 - @from.1) * north)
  stops = (corners.filter(at => first < at < last) + [first, last]).sorted_by(at => at)

  var spots = List<Spot>()
  for i in 1..stops.size {
    if stops[i] - stops[i - 1] <= hairline { continue }
    along = stops[i - 1] + odd_share * (stops[i] - stops[i - 1])
    for left in [hairline, -hairline] {
      spots.push((@from.0 + along * east - left * north, @from.1 + along * north + left * east))
    }
  }

  spots
}

// How far along a line it enters and leaves the band within `reach` of `middle`, if it moves across
// the band by `pace` for each metre. A line that doesn't move across is taken to be in the band.
fn crossing(middle: F64, reach: F64, pace: F64) -> (F64, F64) {
  if pace == 0.0 { return (-F64.infinity(), F64.infinity()) }
  (middle / pace - reach / pace.abs(), middle / pace + reach / pace.abs())
}
