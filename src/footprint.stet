// Which cells a stage is judged by.
//
// Each point of its ground counts where a well at that point would. That's the point's own cell,
// unless a fault passes through the cell. Then the cell is searched on a fine lattice.
import ./geometry { Point, Segment, Spot, Square, encloses, segments_of, sides_of, spots_inside }
import ./grid { Grid }
import ./placement { Outlook }
import ./project_file { FaultEntry }

// A cell is split three times into five by five, for a lattice of 125 by 125 spots.
const splits = 3
const parts_per_side = 5

// A spot counts only if the ground this many cell widths around it counts in the same cell. So a
// line counts for nothing, and nor does the sliver that rounding leaves beyond a wall along a
// fault. The lattice still has such a spot in any part that's a fiftieth of a cell wide.
const clearance = 0.001

// A square within the cell `own`, with as much of the faults and of the outline as matters there.
type Patch { grid: Grid, own: Int, square: Square, faults: [FaultEntry], sides: [Segment] }

// The cells are in order. There are none only if the outline has no area.
pub fn cells_of(grid: Grid, faults: [FaultEntry], outline: [Point]) -> List<Int> {
  (under, sides) = (grid.cells_under(outline), sides_of(outline))
  cut = Set.of(grid.cells_cut_by(faults.flat_map(fault => segments_of(fault.line))))
  var found = Set.of(under.filter(cell => not cut.has(cell)))
  nearby = under
    .filter(cell => cut.has(cell))
    .map(cell => (cell, placement.pieces_around(grid, faults, cell)))
  patches = nearby.map(((own, pieces)) => Patch {
    grid,
    own,
    square: grid.interior(own),
    faults: pieces,
    sides,
  })

  // A coarse search finds most cells, and then the fine one has few places left to look.
  for depth in [1, splits] {
    for patch in patches { patch.search(depth, edit found) }
  }

  // A stage that's too narrow for the lattice goes by the ground just inside its walls.
  if found.is_empty() {
    for patch in patches {
      for spot in spots_inside(sides, patch.square) { found.add(patch.cell_for(spot)) }
    }
  }

  found.keys().sorted()
}

// Ground that can reach no center counts in the cell that holds it.
fn Patch.cell_for(self, spot: Spot) -> Int {
  placement.cell_for(@grid, @faults, (spot.0, spot.1), @own) else @own
}

// Adds the cells that the stage's ground in this patch counts in. Each split leaves out more of the
// faults, so one that's traced with many points costs little more than a straight one.
fn Patch.search(self, splits_left: Int, edit found: Set<Int>) {
  if splits_left == 0 { return @sample(edit found) }
  sides = @sides.filter(side => side.is_level_with(@square))
  if not (encloses(sides, @square.center) or sides.any(side => side.enters(@square))) { return }

  outlook = Outlook(@grid, @faults, @square, @own)
  for square in @square.parts(parts_per_side) {
    if outlook.cells.all(cell => found.has(cell)) { return }
    Patch { ..self, square, faults: outlook.pieces, sides }.search(splits_left - 1, edit found)
  }
}

fn Patch.sample(self, edit found: Set<Int>) {
  if not encloses(@sides, @square.center) { return }
  cell = @cell_for(@square.center)
  if found.has(cell) { return }

  ((x, y), gap) = (@square.center, clearance * @grid.cell_size)
  around = [(x - gap, y), (x + gap, y), (x, y - gap), (x, y + gap)]
  if around.all(spot => encloses(@sides, spot) and @cell_for(spot) == cell) { found.add(cell) }
}
