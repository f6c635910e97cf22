// One layer of unconfined rock, and how water passes between its cells.
//
// Here and in the rest of the model, lengths are in metres and times are in days.
import ./grid { Edge, Face, Grid }

pub data Cell {
  permeability: F64,  // hydraulic conductivity
  storage: F64,       // specific yield
  base: F64,          // the elevation of the tight rock below
  recharge: F64,      // the depth of rain that reaches the water table each day
}

// `leakage` is the share of the usual flow that gets through.
pub data Fault { faces: List<Face>, leakage: F64 }

// The way between two neighboring cells. Only water above the sill, which is the higher of their
// bases, can pass. So a cell that has drained to its base gives no more.
pub data Link { conductance: F64, sill: F64 }

pub type Aquifer {
  pub readonly grid: Grid,
  pub readonly cells: List<Cell>,
  pub readonly is_held: List<Bool>,  // These cells keep their level, and give or take any flow.
  pub readonly east_links: List<Link>,
  pub readonly north_links: List<Link>,
}

const no_link = Link { conductance: 0.0, sill: 0.0 }

// Water passes through half of each cell in turn, so the tighter one counts for more.
fn Link.between(a: Cell, b: Cell) -> Link {
  both = a.permeability + b.permeability
  conductance = if both > 0.0 { 2.0 * a.permeability * b.permeability / both } else { 0.0 }
  Link { conductance, sill: max(a.base, b.base) }
}

pub fn Link.depth(self, level: F64) -> F64 {
  if level > @sill { level - @sill } else { 0.0 }
}

// Dupuit's formula, in cubic metres a day.
pub fn Link.flow(self, from_level: F64, to_level: F64) -> F64 {
  // Subtracting the depths instead would round away a small fall over a deep base.
  fall = max(from_level, @sill) - max(to_level, @sill)
  @conductance * fall * (@depth(from_level) + @depth(to_level)) / 2.0
}

pub fn Aquifer.new(
  grid: Grid,
  take cells: List<Cell>,
  held_edges: [Edge],
  faults: [Fault],
) -> Aquifer {
  require cells.size == grid.cell_count()

  // Where faults share a face, the tightest one counts.
  var leakage = Map<Face, F64>()
  for fault in faults {
    for face in fault.faces {
      leakage[face] = min(fault.leakage, leakage.get(face) else 1.0)
    }
  }

  var east_links = List.filled_by(cells.size, i => {
    if grid.is_on_edge(i, :east) { no_link } else { Link.between(cells[i], cells[i + 1]) }
  })

  var north_links = List.filled_by(cells.size, i => {
    if grid.is_on_edge(i, :north) { return no_link }
    Link.between(cells[i], cells[i + grid.columns])
  })

  for face, share in leakage {
    match face {
      :east_of(cell) => east_links[cell].conductance *= share
      :north_of(cell) => north_links[cell].conductance *= share
    }
  }

  is_held = List.filled_by(cells.size, i => held_edges.any(edge => grid.is_on_edge(i, edge)))
  Aquifer { grid, cells, is_held, east_links, north_links }
}

// Visits each pair of neighbors once, with the western or southern cell first.
pub inline fn Aquifer.each_link(self, visit: fn(Int, Int, Link)) {
  (size, columns) = (@cells.size, @grid.columns)
  for i in 0..size - 1 { visit(i, i + 1, @east_links[i]) }
  for i in 0..size - columns { visit(i, i + columns, @north_links[i]) }
}

// The water that a cell gives up as its level falls by a metre.
pub fn Aquifer.storage_area(self, cell: Int) -> F64 { @cells[cell].storage * @grid.cell_area() }

// The rain that reaches a cell, in cubic metres a day.
pub fn Aquifer.recharge_rate(self, cell: Int) -> F64 { @cells[cell].recharge * @grid.cell_area() }
