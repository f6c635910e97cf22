import ./samples { grid_of, sand, uniform }

fn bore_with(intake: F64, capacity: F64) -> Bore {
  Bore(uniform(grid_of(1, 1, 50.0), sand), 0, intake, capacity, 0.2)
}

test "a pump runs at its capacity, then throttles, then stops" {
  bore = bore_with(20.0, 1000.0)
  expect bore.rate(60.0) == 1000.0

  // Thiem's formula, from 10 m out to the bore's wall at 0.1 m.
  expect (bore.rate(21.0) - pi * 5.0 * (21.0 * 21.0 - 20.0 * 20.0) / 100.0.ln()).abs() < 1e-9
  expect bore.rate(20.0) == 0.0 and bore.rate(3.0) == 0.0
}

test "turning a pump down cuts its capacity, and not what flows in" {
  bore = bore_with(20.0, 1000.0)
  expect bore.turned_down(1000) == bore and bore.turned_down(0).rate(60.0) == 0.0
  expect bore.turned_down(500).rate(60.0) == 500.0
  expect bore.turned_down(500).rate(21.0) == bore.rate(21.0)
}

test "a pump is turned down no further than its least rate, but still takes only what flows in" {
  bore = Bore { ..bore_with(20.0, 1000.0), least_rate: 600.0 }
  expect [0, 599, 600, 750, 1000].map(setting => bore.turned_down(setting).rate(60.0))
    == [600.0, 600.0, 600.0, 750.0, 1000.0]
  expect bore.turned_down(0).rate(21.0) == bore.rate(21.0) < 600.0
  expect bore.turned_down(0).rate(20.0) == 0.0
}

test "an intake below the aquifer draws no more than one at its base" {
  expect bore_with(-30.0, 1000.0).rate(2.0) == bore_with(0.0, 1000.0).rate(2.0)
  expect bore_with(-30.0, 1000.0).rate(0.0) == 0.0
}

test "a throttle point is just inside the range, from either side" {
  bore = bore_with(20.0, 1000.0)
  expect bore.throttle_point(10.0, 60.0) is some(low) and 0.0 < bore.rate(low) < 0.001
  expect bore.throttle_point(60.0, 10.0) is some(high) and 999.999 < bore.rate(high) < 1000.0
  expect bore.throttle_point(60.0, 50.0) is none and bore.throttle_point(21.0, 10.0) is none
}
