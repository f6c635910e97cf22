// Solves the linear equations of a grid, in which each cell is tied only to its four neighbors.
import math

// Row `i` reads: diagonal[i] * x[i] - west[i] * x[i - 1] - east[i] * x[i + 1]
//   - south[i] * x[i - columns] - north[i] * x[i + columns].
// The solver expects no negative entry, and a diagonal that outweighs the rest of its column.
pub data Matrix {
  columns: Size,
  diagonal: List<F64>,
  west: List<F64>,
  east: List<F64>,
  south: List<F64>,
  north: List<F64>,
}

// How much of what the factoring drops is moved to the diagonal. Nearly all is far quicker than
// none, but all of it can leave a pivot close to zero.
const relaxation = 0.98

const max_iterations = 2000

const rows_in_band = 4

pub fn Matrix.zero(columns: Size, size: Size) -> Matrix {
  zeros = List.filled(size, 0.0)
  Matrix { columns, diagonal: zeros, west: zeros, east: zeros, south: zeros, north: zeros }
}

fn Matrix.multiply(self, x: [F64], edit out: [F64]) {
  (size, columns) = (x.size, @columns)
  for i in 0..size { out[i] = @diagonal[i] * x[i] }
  subtract_products(edit out[1..], @west[1..], x[..size - 1])
  subtract_products(edit out[..size - 1], @east[..size - 1], x[1..])
  subtract_products(edit out[columns..], @south[columns..], x[..size - columns])
  subtract_products(edit out[..size - columns], @north[..size - columns], x[columns..])
}

simd fn subtract_products(edit out: [F64], a: [F64], b: [F64]) {
  require a.size == out.size, b.size == out.size

  for i in 0..out.size { out[i] -= a[i] * b[i] }
}

simd fn add_multiple(edit out: [F64], factor: F64, x: [F64]) {
  require x.size == out.size

  for i in 0..out.size { out[i] += factor * x[i] }
}

// Visits each cell after its western and southern neighbors. Going diagonally through a band of
// rows lets the processor work on several cells at once, where along a row each waits for the last.
inline fn Matrix.sweep(self, visit: fn(Int)) {
  rows = @diagonal.size / @columns
  for first in 0..rows by rows_in_band {
    height = min(rows_in_band, rows - first)
    for front in 0..@columns + height - 1 {
      for row in max(front + 1 - @columns, 0)..min(front + 1, height) {
        visit((first + row) * @columns + front - row)
      }
    }
  }
}

// The reciprocals of the pivots of a modified incomplete LU factoring.
fn Matrix.inverse_pivots(self) -> List<F64> {
  var inverses = List.filled(@diagonal.size, 0.0)
  @sweep(i => {
    var pivot = @diagonal[i]
    if i >= 1 {
      dropped = @south.get(i - 1 + @columns) else 0.0
      pivot -= @east[i - 1] * (@west[i] + relaxation * dropped) * inverses[i - 1]
    }

    if i >= @columns {
      below = i - @columns
      pivot -= @north[below] * (@south[i] + relaxation * @west[below + 1]) * inverses[below]
    }

    inverses[i] = 1.0 / pivot
  })

  inverses
}

// Solves the factored equations, which is a cheap approximation to solving the real ones.
fn Matrix.precondition(self, inverses: [F64], right: [F64], edit out: [F64]) {
  (size, columns) = (right.size, @columns)
  var last = 0.0
  for i in 0..size {
    from_south = if i >= columns { @south[i] * out[i - columns] } else { 0.0 }
    last = (right[i] + from_south) * inverses[i] + @west[i] * inverses[i] * last
    out[i] = last
  }

  for i in reverse 0..size {
    from_north = if i < size - columns { @north[i] * out[i + columns] } else { 0.0 }
    last = out[i] + from_north * inverses[i] + @east[i] * inverses[i] * last
    out[i] = last
  }
}

pub fn total_size(values: [F64]) -> F64 { math.sum_of(values, value => value.abs()) }

// Looks for an x whose errors add up to no more than `tolerance`, by BiCGSTAB. If it stalls, it
// returns what it has, so the caller has to judge the answer.
pub fn Matrix.solve(self, right: [F64], tolerance: F64) -> List<F64> {
  inverses = @inverse_pivots()
  zeros = List.filled(right.size, 0.0)
  var x = copy zeros, step = copy zeros, pushed = copy zeros, correction = copy zeros
  var residual = copy right, direction = copy right
  var rho = math.dot(right, right)
  for _ in 0..max_iterations {
    @precondition(inverses, direction, edit step)
    @multiply(step, edit pushed)
    alpha = rho / math.dot(right, pushed)
    if not alpha.is_finite() { break }
    add_multiple(edit x, alpha, step)
    add_multiple(edit residual, -alpha, pushed)
    if total_size(residual) <= tolerance { break }

    @precondition(inverses, residual, edit step)
    @multiply(step, edit correction)
    omega = math.dot(correction, residual) / math.dot(correction, correction)
    if not omega.is_finite() { break }
    add_multiple(edit x, omega, step)
    add_multiple(edit residual, -omega, correction)
    if total_size(residual) <= tolerance { break }

    next_rho = math.dot(right, residual)
    beta = next_rho / rho * alpha / omega
    for i, edit entry in direction { entry = residual[i] + beta * (entry - omega * pushed[i]) }
    rho = next_rho
  }

  x
}
