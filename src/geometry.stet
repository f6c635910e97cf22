// Lines, squares and outlines on the map, in metres.

// Lengths within this many metres count as equal, which is more than rounding can move a point on
// the map.
pub const rounding = 1e-7

// Metres on a map projection, such as MGA. The range is half of the way around the Earth.
pub type Coordinate = F64 where -2.0e7 <= it <= 2.0e7, "must be a map coordinate in metres"

// An easting and a northing.
pub type Point = (Coordinate, Coordinate)

// The same, for a place such as a cell's center, which may be beyond the map's range.
pub type Spot = (F64, F64)

pub data Segment { from: Spot, to: Spot }

// `reach` is half of the square's width.
pub data Square { center: Spot, reach: F64 }

pub fn Segment.length(self) -> F64 { (@to.0 - @from.0).hypot(@to.1 - @from.1) }

// Either segment may be a single point, and both may lie along one line.
pub fn Segment.meets(self, other: Segment) -> Bool {
  not (@is_west_or_south_of(other)
    or other.is_west_or_south_of(self)
    or @is_to_one_side_of(other)
    or other.is_to_one_side_of(self))
}

fn Segment.is_west_or_south_of(self, other: Segment) -> Bool {
  max(@from.0, @to.0) + rounding < min(other.from.0, other.to.0)
    or max(@from.1, @to.1) + rounding < min(other.from.1, other.to.1)
}

// Whether both ends are on the same side of the endless line through `other`.
fn Segment.is_to_one_side_of(self, other: Segment) -> Bool {
  (from, to) = (other.leftward(@from), other.leftward(@to))
  touching = rounding * other.length()
  min(from, to) > touching or max(from, to) < -touching
}

// How far the spot is to the left of the segment's line, times the segment's length.
fn Segment.leftward(self, spot: Spot) -> F64 {
  (@to.0 - @from.0) * (spot.1 - @from.1) - (@to.1 - @from.1) * (spot.0 - @from.0)
}

pub fn Segment.enters(self, square: Square) -> Bool {
  (dx, dy) = (@to.0 - @from.0, @to.1 - @from.1)
  (square.center.0 - (@from.0 + @to.0) / 2.0).abs() <= square.reach + dx.abs() / 2.0
    and @is_level_with(square)
    and @leftward(square.center).abs() <= square.reach * (dx.abs() + dy.abs())
}

// Whether the segment has any of the square's northings.
pub fn Segment.is_level_with(self, square: Square) -> Bool {
  max(@from.1, @to.1) >= square.center.1 - square.reach
    and min(@from.1, @to.1) <= square.center.1 + square.reach
}

pub fn sides_of(outline: [Point]) -> List<Segment> {
  List.filled_by(outline.size, i => Segment {
    from: outline[i],
    to: outline[(i + 1) % outline.size],
  })
}

// Whether an outline goes around the spot. Sides that aren't level with the spot may be left out.
pub fn encloses(sides: [Segment], spot: Spot) -> Bool { sides.sum(side => side.winding(spot)) != 0 }

// 1 if the segment goes north past the spot's east, -1 if it goes south, and otherwise 0. Over a
// whole outline, that adds up to the number of times that it goes around the spot.
fn Segment.winding(self, spot: Spot) -> Int {
  if @from.1 <= spot.1 < @to.1 and @leftward(spot) > 0.0 { return 1 }
  if @to.1 <= spot.1 < @from.1 and @leftward(spot) < 0.0 { return -1 }
  0
}
