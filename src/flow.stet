// Steps water levels through time, by the implicit (backward Euler) method.
//
// The levels at the end of a step are those at which every cell's flows, worked out from those same
// levels, account for its change in storage. Newton's method finds them.
import math
import ./aquifer { Aquifer }
import ./bore { Bore }
import ./matrix { Matrix, total_size }

pub data NoSolution {}

// A step is solved when the water that's unaccounted for, added up over all cells with no
// canceling, is below this share of the rain and the pumping, plus `negligible_rate`. That keeps
// the water balance well inside its tolerance.
const accuracy = 1e-7
const negligible_rate = 1e-6  // A millilitre a day.

// Each of Newton's changes is solved only until this share of the error is left. The slopes are
// just an approximation, so a closer answer would cost time and gain little, and the next change
// takes up the rest. It bears on speed, and not on when a step counts as solved.
const linear_accuracy = 0.003

const max_iterations = 40

const max_backtracks = 20
const max_attempts = 500

// The equations of one step.
type Equations { aquifer: read Aquifer, bores: [Bore], before: [F64], days: F64 }

// A guess at the levels. `surplus` is each cell's gain of water that its level doesn't show.
type Guess { levels: List<F64>, surplus: List<F64>, error: F64, turnover: F64 }

fn Equations.judge(self, take levels: List<F64>) -> Guess {
  var surplus = List.filled(levels.size, 0.0), turnover = 0.0
  @aquifer.each_link((from, to, link) => {
    flow = link.flow(levels[from], levels[to])
    surplus[from] -= flow
    surplus[to] += flow
  })

  for bore in @bores {
    rate = bore.rate(levels[bore.cell])
    surplus[bore.cell] -= rate
    turnover += rate
  }

  for cell, edit rate in surplus {
    if @aquifer.is_held[cell] {
      rate = 0.0
      continue
    }

    stored = @aquifer.storage_area(cell) * (levels[cell] - @before[cell]) / @days
    rain = @aquifer.recharge_rate(cell)
    rate += rain - stored
    turnover += rain
  }

  Guess { levels, error: total_size(surplus), surplus, turnover }
}

// How each cell's surplus falls as the levels rise.
fn Equations.slopes(self, levels: [F64]) -> Matrix {
  columns = @aquifer.grid.columns
  var matrix = Matrix.zero(columns, levels.size)
  for cell, edit entry in matrix.diagonal { entry = @aquifer.storage_area(cell) / @days }
  for bore in @bores { matrix.diagonal[bore.cell] += bore.slope(levels[bore.cell]) }
  @aquifer.each_link((from, to, link) => {
    (by_from, by_to) = link.slopes(levels[from], levels[to])
    matrix.diagonal[from] += by_from
    matrix.diagonal[to] += by_to
    if @aquifer.is_held[from] or @aquifer.is_held[to] { return }
    if to == from + columns {
      (matrix.north[from], matrix.south[to]) = (by_to, by_from)
    } else {
      (matrix.east[from], matrix.west[to]) = (by_to, by_from)
    }
  })

  matrix
}

// The error that can be left just because levels are rounded to floats.
fn rounding_error(slopes: Matrix, levels: [F64]) -> F64 {
  2.0 * F64.epsilon() * math.sum_of_pairs(slopes.diagonal, levels, (a, b) => a * b.abs())
}

// Water only runs downhill, so no level can pass the highest that rain alone would reach.
fn Equations.ceiling(self) -> F64 {
  var highest = -F64.infinity()
  for cell, rock in @aquifer.cells {
    highest = max(highest, @before[cell] + rock.recharge * @days / rock.storage)
  }

  highest
}

// Keeps the guess among the levels that are possible. One that ran away would be so large that
// `rounding_error` excused any error in it.
fn Equations.move(self, guess: Guess, change: [F64], share: F64) -> Guess {
  ceiling = @ceiling()
  @judge(List.filled_by(change.size, cell => {
    max(min(guess.levels[cell] + share * change[cell], ceiling), @aquifer.cells[cell].base)
  }))
}

// The share of the change at which the first pump begins to be throttled.
fn Equations.share_to_throttle(self, guess: Guess, change: [F64]) -> F64? {
  shares = @bores.filter_map(bore => {
    (level, rise) = (guess.levels[bore.cell], change[bore.cell])
    bore.throttle_point(level, level + rise).map(point => (point - level) / rise)
  })

  shares.min_by(share => share)
}

// Takes as much of the change as reduces the error. A pump's rate bends sharply where it's
// throttled, and halving alone would creep up to that bend and never get around it.
fn Equations.improve(self, guess: Guess, change: [F64]) -> Guess? {
  bend = @share_to_throttle(guess, change)
  var share = 1.0
  for _ in 0..max_backtracks {
    next = @move(guess, change, share)
    if next.error < guess.error { return next }
    share = if bend is some(at) and share / 2.0 < at < share { at } else { share / 2.0 }
  }

  bend.map(at => @move(guess, change, at))
}

// Cautious iterations never wander, but crawl where the way to the answer is curved. Bold ones take
// every change whole, even if the error grows for a while.
type Pace = cautious | bold

fn Equations.solve_from(self, start: [F64], pace: Pace) -> List<F64>? {
  var guess = @judge(start)
  for _ in 0..max_iterations {
    if not guess.error.is_finite() { break }
    allowed = accuracy * guess.turnover + negligible_rate
    if guess.error <= allowed { return guess.levels }
    slopes = @slopes(guess.levels)
    noise = allowed + rounding_error(slopes, guess.levels)
    if guess.error <= noise {
      // Rounding errors cancel over the grid, but they may hide a loss that doesn't. One more whole
      // change removes it.
      last = @move(guess, slopes.solve(guess.surplus, allowed / 2.0), 1.0)
      return if last.error <= noise { last.levels } else { guess.levels }
    }

    change = slopes.solve(guess.surplus, max(linear_accuracy * guess.error, allowed / 2.0))
    guess = match pace {
      :cautious => try @improve(guess, change)
      :bold => @move(guess, change, 1.0)
    }
  }

  none
}

// Newton's method can lose its way where cells are drying or wetting. Then this solves a shorter
// step, and uses its answer as the first guess for a longer one, until it reaches the whole step.
fn Equations.solve(self) -> List<F64>? {
  var levels = copy @before, reached = 0.0, stride = @days
  for _ in 0..max_attempts {
    days = min(reached + stride, @days)
    part = Equations { ..self, days }
    if (part.solve_from(levels, :cautious) else part.solve_from(levels, :bold)) is some(found) {
      if days == @days { return found }
      (levels, reached, stride) = (found, days, 2.0 * stride)
    } else {
      stride /= 4.0
    }
  }

  none
}

// The levels at the end of a step, and each bore's rate during it.
pub data Step { levels: List<F64>, rates: List<F64> }

// Runs a pump in each of the bores for `days`.
pub fn step(aquifer: Aquifer, bores: [Bore], before: [F64], days: F64) -> Step {
  require before.size == aquifer.cells.size, days > 0.0
  claim if succeeds { result.rates.size == bores.size }

  // Each pump draws what its bore gives at the level that the step ends with.
  claim if succeeds {
    every i, bore in bores { result.rates[i] == bore.rate(result.levels[bore.cell]) }
  }

  // A pump that drew any water still has water above its intake when the step ends.
  claim if succeeds {
    every i, bore in bores {
      result.rates[i] == 0.0 or result.levels[bore.cell] > bore.intake
    }
  }

  // No pump runs backward, or faster than it can.
  claim if succeeds {
    every i, bore in bores {
      if bore.capacity >= 0.0 { 0.0 <= result.rates[i] <= bore.capacity }
    }
  }

  levels = Equations { aquifer, bores, before, days }.solve() else fail NoSolution {}
  rates = bores.map(bore => bore.rate(levels[bore.cell]))
  Step { levels, rates }
}
