// One layer of unconfined rock, and how water passes between its cells.
//
// Here and in the rest of the model, lengths are in metres and times are in days.
import ./grid { Edge, Face, Grid }
import ./project_file { Share }

pub data Cell {
  permeability: F64,  // hydraulic conductivity
  storage: F64,       // specific yield
  base: F64,          // the elevation of the tight rock below
  recharge: F64,      // the depth of rain that reaches the water table each day
}

// How a fault holds back water.
pub type Barrier =
  | leakage(Share)                       // the share of the usual flow that gets through
  | zone(width: F64, permeability: F64)  // a band of other rock

pub data Fault { faces: List<Face>, barrier: Barrier }

pub spec fn Barrier.seals(self) -> Bool {
  match self {
    :leakage(share) => share == 0.0
    :zone(_, permeability) => permeability == 0.0
  }
}

// The share of the usual flow that gets through a face, where the rock has this permeability.
fn Barrier.share(self, rock: F64, cell_size: F64) -> Share {
  claim if @seals() { result == 0.0 }

  match self {
    :leakage(share) => share
    :zone(width, permeability) => {
      if permeability == 0.0 or rock == 0.0 { return 0.0 }
      1.0 / (1.0 + rock * (width / permeability) / cell_size)
    }
  }
}

// The way between two neighboring cells, with the elevation of each one's base.
pub data Link { conductance: F64, from_base: F64, to_base: F64 }

pub type Aquifer {
  pub readonly grid: Grid,
  pub readonly cells: List<Cell>,
  pub readonly is_held: List<Bool>,  // These cells keep their level, and give or take any flow.
  pub readonly east_links: List<Link>,
  pub readonly north_links: List<Link>,
}

const no_link = Link { conductance: 0.0, from_base: 0.0, to_base: 0.0 }

// Water passes through half of each cell in turn, so the tighter one counts for more.
fn Link.between(a: Cell, b: Cell) -> Link {
  both = a.permeability + b.permeability
  conductance = if both > 0.0 { 2.0 * a.permeability * b.permeability / both } else { 0.0 }
  Link { conductance, from_base: a.base, to_base: b.base }
}

// The water in a link. As far as the base drops with it, it slides down at an even depth. It makes
// the rest of its fall by thinning. Both are negative if it runs backward.
data Descent {
  depth: F64,  // of the higher level, over the higher base
  slide: F64,
  thinning: F64,
  from_depth: F64,
  to_depth: F64,
}

// These are quicker than min and max, which take care over NaN.
fn lower(a: F64, b: F64) -> F64 {
  if a < b { a } else { b }
}

fn higher(a: F64, b: F64) -> F64 {
  if a > b { a } else { b }
}

inline fn Link.descent(self, from_level: F64, to_level: F64) -> Descent {
  depth = higher(higher(from_level, to_level) - higher(@from_base, @to_base), 0.0)

  // Subtracting the depths instead would round away a small fall over a deep base.
  (fall, drop) = (from_level - to_level, @from_base - @to_base)
  slide = higher(lower(fall, higher(drop, 0.0)), lower(drop, 0.0))
  Descent {
    depth,
    slide,
    thinning: fall - slide,
    from_depth: lower(depth, higher(from_level - @from_base, 0.0)),
    to_depth: lower(depth, higher(to_level - @to_base, 0.0)),
  }
}

// In cubic metres a day, by Darcy's law for the slide and Dupuit's formula for the thinning.
pub fn Link.flow(self, from_level: F64, to_level: F64) -> F64 {
  // A link with no conductance passes no water either way, whatever the levels.
  claim if @conductance == 0.0 { not (result > 0.0 or result < 0.0) }

  // No water flows uphill, or out of a cell that has none.
  claim if @conductance >= 0.0 and @from_base.is_finite() and @to_base.is_finite() {
    (if result > 0.0 { from_level > to_level and from_level > @from_base })
      and if result < 0.0 { to_level > from_level and to_level > @to_base }
  }

  water = @descent(from_level, to_level)
  @conductance * water.slide * water.depth
    + @conductance * water.thinning * (water.from_depth + water.to_depth) / 2.0
}

// How fast the flow grows as `from_level` rises, and as `to_level` falls.
pub fn Link.slopes(self, from_level: F64, to_level: F64) -> (F64, F64) {
  water = @descent(from_level, to_level)
  (
    @conductance * (water.from_depth + higher(water.slide, 0.0)),
    @conductance * (water.to_depth - lower(water.slide, 0.0)),
  )
}

// Leaves a share of the usual flow.
fn Link.narrow(edit self, share: F64) {
  @conductance = if share > 0.0 { @conductance * share } else { 0.0 }
}

spec fn is_shut(east_links: [Link], north_links: [Link], face: Face) -> Bool {
  match face {
    :east_of(cell) => east_links.get(cell) is some(link) and link.conductance == 0.0
    :north_of(cell) => north_links.get(cell) is some(link) and link.conductance == 0.0
  }
}

pub spec fn Aquifer.is_sealed(self, face: Face) -> Bool { is_shut(@east_links, @north_links, face) }

pub fn Aquifer.new(
  grid: Grid,
  take cells: List<Cell>,
  held_edges: [Edge],
  faults: [Fault],
) -> Aquifer {
  require cells.size == grid.cell_count()

  // No water crosses any face of a sealing fault, whatever other faults share it.
  claim every fault in faults {
    not fault.barrier.seals() or every face in fault.faces { result.is_sealed(face) }
  }

  var east_links = List.filled_by(cells.size, i => {
    if grid.is_on_edge(i, :east) { no_link } else { Link.between(cells[i], cells[i + 1]) }
  })

  var north_links = List.filled_by(cells.size, i => {
    if grid.is_on_edge(i, :north) { return no_link }
    Link.between(cells[i], cells[i + grid.columns])
  })

  // Where faults share a face, the tightest one counts.
  var leakage = Map<Face, F64>()
  for i, fault in faults {
    for j, face in fault.faces {
      invariant every _, least in leakage { least >= 0.0 }
      invariant every done in faults[..i] {
        not done.barrier.seals() or every other in done.faces { leakage.get(other) == 0.0 }
      }

      invariant not fault.barrier.seals()
        or every other in fault.faces[..j] { leakage.get(other) == 0.0 }

      link = match face {
        :east_of(cell) => east_links[cell]
        :north_of(cell) => north_links[cell]
      }

      share = fault.barrier.share(link.conductance, grid.cell_size)
      leakage[face] = min(share, leakage.get(face) else 1.0)
    }
  }

  prove every fault in faults {
    not fault.barrier.seals() or every face in fault.faces { leakage.get(face) == 0.0 }
  }

  for face, share in leakage {
    invariant every done, left in leakage {
      _rest.has(done) or left > 0.0 or is_shut(east_links, north_links, done)
    }

    match face {
      :east_of(cell) => east_links[cell].narrow(share)
      :north_of(cell) => north_links[cell].narrow(share)
    }
  }

  is_held = List.filled_by(cells.size, i => held_edges.any(edge => grid.is_on_edge(i, edge)))
  Aquifer { grid, cells, is_held, east_links, north_links }
}

// Visits each pair of neighbors once, with the western or southern cell first.
pub inline fn Aquifer.each_link(self, visit: fn(Int, Int, Link)) {
  (size, columns) = (@cells.size, @grid.columns)
  for i in 0..size - 1 { visit(i, i + 1, @east_links[i]) }
  for i in 0..size - columns { visit(i, i + columns, @north_links[i]) }
}

// The water that a cell gives up as its level falls by a metre.
pub fn Aquifer.storage_area(self, cell: Int) -> F64 { @cells[cell].storage * @grid.cell_area() }

// The rain that reaches a cell, in cubic metres a day.
pub fn Aquifer.recharge_rate(self, cell: Int) -> F64 { @cells[cell].recharge * @grid.cell_area() }
