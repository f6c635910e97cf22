import random

test "what's left of an allowance is carried into the next year, up to the limit" {
  years = [50.0, 45.0, 0.0].map(grant => WaterYear { begins_in: 2027, first: 0, stop: 0, grant })
  terms = Licence { first_month: 7, years, carry_over: 30.0 }
  first = Account { allowed: 50.0, pumped: 5.0, setting: full }
  expect terms.allowance([]) == 50.0 and terms.allowance([first]) == 75.0
  expect terms.allowance([Account { ..first, pumped: 50.0 }]) == 45.0
  expect terms.allowance([first, Account { allowed: 75.0, pumped: 71.0, setting: full }]) == 4.0
}

test "the search finds the highest setting that fits, however the volume grows" (seed: u32) {
  var rng = random.new(u64(seed))
  var volumes: List<F64> = [0.0], slope = 1
  for setting in 0..1000 {
    if rng.chance(0.005) { slope = rng.below(2) * rng.below(5000) }
    volumes.push(volumes[setting] + F64(slope))
  }

  exact = volumes[rng.below(1001)]
  for allowed in [0.0, exact, max(exact - 1.0, 0.0), volumes[1000], F64.infinity()] {
    var tries = 0
    found = highest_setting(allowed, rng.below(1001), setting => {
      tries += 1
      volumes[setting]
    })

    expect found == volumes.find_last_where(volume => volume <= allowed) and tries <= 20
  }
}
