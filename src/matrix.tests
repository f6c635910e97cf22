import random

type Side = Int where 1 <= it <= 12

// A matrix of the kind that the flow equations give, with ties that span four powers of ten.
fn random_matrix(columns: Side, rows: Side, edit rng: random.Rng) -> Matrix {
  size = columns * rows
  var matrix = Matrix.zero(columns, size)
  for i in 0..size {
    ties = List.filled_by(4, _ => 10.0.pow(4.0 * rng.float() - 2.0))
    matrix.diagonal[i] += 0.01
    if i % columns < columns - 1 {
      (matrix.east[i], matrix.west[i + 1]) = (ties[0], ties[1])
      matrix.diagonal[i + 1] += ties[0]
      matrix.diagonal[i] += ties[1]
    }

    if i + columns < size {
      (matrix.north[i], matrix.south[i + columns]) = (ties[2], ties[3])
      matrix.diagonal[i + columns] += ties[2]
      matrix.diagonal[i] += ties[3]
    }
  }

  matrix
}

test "the answer satisfies each row" (columns: Side, rows: Side, seed: u32) {
  var rng = random.new(u64(seed))
  matrix = random_matrix(columns, rows, edit rng)
  right = List.filled_by(columns * rows, _ => rng.float() - 0.5)
  x = matrix.solve(right, 1e-9)
  for i, wanted in right {
    got = matrix.diagonal[i] * x[i]
      - matrix.west[i] * (x.get(i - 1) else 0.0)
      - matrix.east[i] * (x.get(i + 1) else 0.0)
      - matrix.south[i] * (x.get(i - columns) else 0.0)
      - matrix.north[i] * (x.get(i + columns) else 0.0)
    expect (got - wanted).abs() <= 1e-7
  }
}

test "a right side of zeros has an answer of zeros" {
  var rng = random.new(1)
  expect random_matrix(2, 2, edit rng).solve([0.0; 4], 0.0) == [0.0, 0.0, 0.0, 0.0]
}
