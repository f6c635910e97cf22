// The water budget. It's worked out from the levels and the pumps' rates, and not from the solver's
// own measure of its error, so it shows up any water that the solver made or lost.
import math
import ./aquifer { Aquifer }
import ./flow { Step }

// Volumes so far, in cubic metres.
pub data Flows { recharge: F64 = 0.0, edges_in: F64 = 0.0, edges_out: F64 = 0.0, pumped: F64 = 0.0 }

pub fn Flows.add(edit self, aquifer: Aquifer, step: Step, days: F64) {
  @pumped += step.rates.sum() * days
  for cell, is_held in aquifer.is_held {
    if not is_held { @recharge += aquifer.recharge_rate(cell) * days }
  }

  aquifer.each_link((from, to, link) => {
    if aquifer.is_held[from] == aquifer.is_held[to] { return }
    volume = link.flow(step.levels[from], step.levels[to]) * days
    inward = if aquifer.is_held[from] { volume } else { -volume }
    if inward > 0.0 { @edges_in += inward } else { @edges_out -= inward }
  })
}

pub fn Flows.inflow(self) -> F64 { @recharge + @edges_in - @edges_out }

pub fn storage_change(aquifer: Aquifer, first: [F64], last: [F64]) -> F64 {
  math.sum(List.filled_by(first.size, i => aquifer.storage_area(i) * (last[i] - first[i])))
}

// README.md's tolerance: a cubic metre, plus a millionth of the water that came and went.
spec fn stated_tolerance(flows: Flows) -> F64 {
  1.0 + 1e-6 * (flows.recharge + flows.edges_in + flows.edges_out + flows.pumped)
}

// Whether storage change matches inflow minus pumping, within that tolerance.
spec fn closes(flows: Flows, storage_change: F64) -> Bool {
  gain = flows.recharge + flows.edges_in - flows.edges_out - flows.pumped
  (storage_change - gain).abs() <= stated_tolerance(flows)
}

// A budget that closes.
pub type Balance {
  pub readonly flows: Flows,
  pub readonly storage_change: F64,
  pub readonly tolerance: F64,
}
  // Storage change matches inflow minus pumping.
  claim (@storage_change - (@flows.inflow() - @flows.pumped)).abs() <= @tolerance
  // The tolerance that it reports is the stated one, and the one that it meets.
  claim @tolerance == stated_tolerance(@flows) and closes(@flows, @storage_change)

pub data Unbalanced { mismatch: F64, tolerance: F64 }

pub fn Balance.new(flows: Flows, storage_change: F64) -> Balance {
  // A budget is refused only if it doesn't close.
  claim succeeds == closes(flows, storage_change)
  claim if succeeds {
    identical(result.flows, flows) and identical(result.storage_change, storage_change)
  }

  tolerance = 1.0 + 1e-6 * (flows.recharge + flows.edges_in + flows.edges_out + flows.pumped)
  mismatch = storage_change - (flows.inflow() - flows.pumped)
  if not (mismatch.abs() <= tolerance) { fail Unbalanced { mismatch, tolerance } }
  Balance { flows, storage_change, tolerance }
}

pub fn Balance.mismatch(self) -> F64 { @storage_change - (@flows.inflow() - @flows.pumped) }
