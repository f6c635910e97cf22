// How much a pump can draw from its bore.
import math { pi }
import ./aquifer { Aquifer }
import ./licence { Throttle }

pub data Bore {
  cell: Int,
  intake: F64,       // an elevation
  capacity: F64,     // the pump's full rate, in cubic metres a day
  least_rate: F64,   // the lowest that it can be turned down to
  base: F64,         // the aquifer's base at the bore
  conductance: F64,  // between the cell and the bore
} where not (@least_rate > @capacity)

// A cell's level is that of the water this share of its width away from a bore (Peaceman, 1978).
const effective_radius = 0.2

// A bore has to be well inside the effective radius.
pub fn widest_diameter(cell_size: F64) -> F64 { effective_radius * cell_size }

// Bores feel each other only through their cells' levels. One that's inside another's effective
// radius would be given water that the other takes.
pub fn least_spacing(cell_size: F64) -> F64 { effective_radius * cell_size }

pub fn Bore.new(
  aquifer: Aquifer,
  cell: Int,
  intake: F64,
  capacity: F64,
  diameter: F64,
  least_rate: F64 = 0.0,
) -> Bore {
  require 0.0 < diameter <= widest_diameter(aquifer.grid.cell_size)
  claim result.cell == cell and identical(result.intake, intake)
  claim identical(result.capacity, capacity) and identical(result.least_rate, least_rate)

  rock = aquifer.cells[cell]
  ratio = effective_radius * aquifer.grid.cell_size / (diameter / 2.0)
  conductance = pi * rock.permeability / ratio.ln()
  Bore { cell, intake, capacity, least_rate, base: rock.base, conductance }
}

// A pump is turned down by the setting, but no further than its least rate.
pub fn Bore.turned_down(self, setting: Throttle) -> Bore {
  claim identical(result, Bore { ..self, capacity: result.capacity })
  claim if @capacity >= 0.0 and @capacity.is_finite() { 0.0 <= result.capacity <= @capacity }
  claim if @capacity == F64.infinity() { result.capacity == @capacity or result.capacity.is_nan() }
  claim if setting == 1000 and @capacity >= 0.0 { result.capacity == @capacity }
  claim if @capacity.is_finite() and @least_rate >= 0.0 {
    result.capacity == max(@capacity * (F64(setting) / 1000.0), @least_rate)
  }

  // No setting costs a pump any of its least rate, if the bore can give it.
  claim if @capacity.is_finite() and @least_rate >= 0.0 {
    every level: F64 {
      result.rate(level) >= @least_rate or result.rate(level) == @rate(level)
    }
  }

  share = @capacity * (F64(setting) / 1000.0)
  Bore { ..self, capacity: if share < @least_rate { @least_rate } else { share } }
}

// The water in a pumped bore stands lower than in the cell around it. The pump runs at its capacity
// until that would pull the bore's water below the intake, and then takes only what flows in with
// the water held there (Thiem's formula).
pub fn Bore.rate(self, level: F64) -> F64 {
  claim if not (level > @intake) { result == 0.0 }
  claim result >= 0.0 or @capacity < 0.0
  claim if @capacity >= 0.0 { 0.0 <= result <= @capacity }

  if not (level > @intake) { return 0.0 }
  lowest = max(@intake, @base)
  supply = @conductance * (level - lowest) * (level + lowest - 2.0 * @base)
  if supply >= @capacity { @capacity } else if supply > 0.0 { supply } else { 0.0 }
}

// How fast the rate grows with the level.
pub fn Bore.slope(self, level: F64) -> F64 {
  if 0.0 < @rate(level) < @capacity { 2.0 * @conductance * (level - @base) } else { 0.0 }
}

// If the level has to cross into the range in which the pump is throttled to get from `from` to
// `to`, returns a level just inside that range.
pub fn Bore.throttle_point(self, from: F64, to: F64) -> F64? {
  if @conductance == 0.0 { return none }
  stopped = max(@intake, @base)
  full = @base + (stopped - @base).hypot((@capacity / @conductance).sqrt())
  inset = min(1e-9, (full - stopped) / 2.0)
  if from <= stopped and stopped + inset < to { return stopped + inset }
  if from >= full and full - inset > to { return full - inset }
  none
}
