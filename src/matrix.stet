// Solves the linear equations of a grid, in which each cell is tied only to its four neighbors.
import math

// Row `i` reads: diagonal[i] * x[i] - west[i] * x[i - 1] - east[i] * x[i + 1]
//   - south[i] * x[i - columns] - north[i] * x[i + columns].
// The solver expects no negative entry, and a diagonal that outweighs the rest of its column.
pub data Matrix {
  columns: Size,
  diagonal: List<F64>,
  west: List<F64>,
  east: List<F64>,
  south: List<F64>,
  north: List<F64>,
}

// How much of what the factoring drops is moved to the diagonal. Nearly all is far quicker than
// none, but all of it can leave a pivot close to zero.
const relaxation = 0.98

const max_iterations = 2000

const rows_in_band = 4

pub fn Matrix.zero(columns: Size, size: Size) -> Matrix {
  zeros = List.filled(size, 0.0)
  Matrix { columns, diagonal: zeros, west: zeros, east: zeros, south: zeros, north: zeros }
}

fn Matrix.multiply(self, x: [F64], edit out: [F64]) {
  (size, columns) = (x.size, @columns)
  for i in 0..size { out[i] = @diagonal[i] * x[i] }
  subtract_products(edit out[1..], @west[1..], x[..size - 1])
  subtract_products(edit out[..size - 1], @east[..size - 1], x[1..])
  subtract_products(edit out[columns..], @south[columns..], x[..size - columns])
  subtract_products(edit out[..size - columns], @north[..size - columns], x[columns..])
}

simd fn subtract_products(edit out: [F64], a: [F64], b: [F64]) {
  require a.size == out.size, b.size == out.size

  for i in 0..out.size { out[i] -= a[i] * b[i] }
}

simd fn add_multiple(edit out: [F64], factor: F64, x: [F64]) {
  require x.size == out.size

  for i in 0..out.size { out[i] += factor * x[i] }
}

// Works out each cell's value from its old one and those of its western and southern neighbors, or
// going backward, its eastern and northern ones. Beyond the grid they're 0. Along a row each cell
// has to wait for the last, so this takes a band of rows together, for the processor to work on
// several at once.
inline fn Matrix.sweep(
  self,
  edit out: [F64],
  is_backward: Bool,
  value: fn(Int, F64, F64, F64) -> F64,
) {
  (size, columns) = (out.size, @columns)

  // Positions count from the corner where the sweep begins, so they rise in either direction.
  (origin, way) = if is_backward { (size - 1, -1) } else { (0, 1) }
  for band_start in 0..size by rows_in_band * columns {
    // For each of the band's rows, the new value in the column before this one.
    var previous_column = [0.0; rows_in_band]
    for column_start in band_start..band_start + columns {
      // The new value in this column of the row before, which at first is in the band before.
      var previous_row = if band_start > 0 {
        out[origin + way * (column_start - columns)]
      } else {
        0.0
      }

      for row in 0..rows_in_band {
        if column_start + row * columns < size {
          cell = origin + way * (column_start + row * columns)
          new = value(cell, out[cell], previous_column[row], previous_row)
          (previous_column[row], previous_row, out[cell]) = (new, new, new)
        }
      }
    }
  }
}

// The reciprocals of the pivots of a modified incomplete LU factoring.
fn Matrix.inverse_pivots(self) -> List<F64> {
  var inverses = List.filled(@diagonal.size, 0.0)
  @sweep(edit inverses, is_backward: false, (i, _, west, south) => {
    var pivot = @diagonal[i]
    if i >= 1 {
      dropped = @south.get(i - 1 + @columns) else 0.0
      pivot -= @east[i - 1] * (@west[i] + relaxation * dropped) * west
    }

    if i >= @columns {
      below = i - @columns
      pivot -= @north[below] * (@south[i] + relaxation * @west[below + 1]) * south
    }

    1.0 / pivot
  })

  inverses
}

// Solves the factored equations, which is a cheap approximation to solving the real ones.
fn Matrix.precondition(self, inverses: [F64], right: [F64], edit out: [F64]) {
  require inverses.size == out.size, right.size == out.size
  require @west.size == out.size,
    @east.size == out.size,
    @south.size == out.size,
    @north.size == out.size

  @sweep(edit out, is_backward: false, (i, _, west, south) => {
    (right[i] + @south[i] * south) * inverses[i] + @west[i] * inverses[i] * west
  })

  @sweep(edit out, is_backward: true, (i, own, east, north) => {
    own + @north[i] * north * inverses[i] + @east[i] * inverses[i] * east
  })
}

pub fn total_size(values: [F64]) -> F64 { math.sum_of(values, value => value.abs()) }

// Looks for an x whose errors add up to no more than `tolerance`, by BiCGSTAB. If it stalls, it
// returns what it has, so the caller has to judge the answer.
pub fn Matrix.solve(self, right: [F64], tolerance: F64) -> List<F64> {
  inverses = @inverse_pivots()
  zeros = List.filled(right.size, 0.0)
  var x = copy zeros, step = copy zeros, pushed = copy zeros, correction = copy zeros
  var residual = copy right, direction = copy right
  var rho = math.dot(right, right)
  for _ in 0..max_iterations {
    @precondition(inverses, direction, edit step)
    @multiply(step, edit pushed)
    alpha = rho / math.dot(right, pushed)
    if not alpha.is_finite() { break }
    add_multiple(edit x, alpha, step)
    add_multiple(edit residual, -alpha, pushed)
    if total_size(residual) <= tolerance { break }

    @precondition(inverses, residual, edit step)
    @multiply(step, edit correction)
    omega = math.dot(correction, residual) / math.dot(correction, correction)
    if not omega.is_finite() { break }
    add_multiple(edit x, omega, step)
    add_multiple(edit residual, -omega, correction)
    if total_size(residual) <= tolerance { break }

    next_rho = math.dot(right, residual)
    beta = next_rho / rho * alpha / omega
    for i, edit entry in direction { entry = residual[i] + beta * (entry - omega * pushed[i]) }
    rho = next_rho
  }

  x
}
