import random
import ./samples {
  add_licence, add_random_least_rates, add_random_licence, add_site, grid_of, project_on,
  random_mine, sand, uniform,
}
import ./schedule { Schedule }

// At its capacity, the tank's pump takes 1,000 cubic metres in each of the six steps.
fn tank_accounts(
  grants: [(Int, F64)],
  carry_over: F64 = 0.0,
  least_rate: F64 = 0.0,
) -> List<(F64, F64, Int)> {
  var project = project_on(uniform(grid_of(1, 1, 100.0), sand), 6, 1)
  add_site(edit project, 0, 100.0)
  project.sites[0].bore.least_rate = least_rate
  add_licence(edit project, grants, carry_over)
  terms = project.licence else panic("it has one")
  settled = settle(project, terms, [Run { site: 0, stage: 0, start: 0, stop: 6 }], 6)
  settled.accounts().map(year => (year.allowed / 1000.0, year.pumped / 1000.0, Int(year.setting)))
}

test "the pumps may take exactly the allowance, and not a litre more" {
  expect tank_accounts([(0, 6000.0)]) == [(6000.0, 6000.0, 1000)]
  expect tank_accounts([(0, 5999.999)]) == [(5999.999, 5994.0, 999)]
  expect tank_accounts([(0, 1806.0)]) == [(1806.0, 1806.0, 301)]
  expect tank_accounts([(0, 5.999)]) == [(5.999, 0.0, 0)]
}

test "water that's carried into a year can be carried on, but isn't borrowed from the next" {
  expect tank_accounts([(0, 9000.0), (1, 0.0), (2, 0.0), (5, 9000.0)], 2500.0) == [
    (9000.0, 1000.0, 1000),
    (2500.0, 1000.0, 1000),
    (1500.0, 1500.0, 500),
    (9000.0, 1000.0, 1000),
  ]
}

test "a year that's overdrawn at the least rate is the last to be settled" {
  expect tank_accounts([(0, 1800.0), (3, 9000.0)], least_rate: 60.0)
    == [(1800.0, 1800.0, 600), (9000.0, 3000.0, 1000)]
  expect tank_accounts([(0, 1799.999), (3, 9000.0)], least_rate: 60.0) == [(1799.999, 1800.0, 0)]
}

fn litres_taken(project: Project, schedule: Schedule, settings: [Throttle], year: Int) -> F64 {
  ticks = (project.licence else panic("it has one")).years[year]
  rates = simulation.outcome(project, schedule, settings).rates
  (10_000.0 * rates.sum(run => run[ticks.first..ticks.stop].sum())).round()
}

test "each year keeps to its allowance, and wouldn't at a higher setting" (seed: u32) {
  var rng = random.new(u64(seed))
  var project = random_mine(edit rng)
  add_random_licence(edit project, edit rng)
  var schedule = Schedule(5)
  for site in 0..project.sites.size {
    schedule.add(Run { site, stage: 0, start: rng.below(5), stop: rng.between(5, 10) })
  }

  terms = project.licence else panic("it has one")
  settled = settle(project, terms, schedule.runs, 10)
  settings = settled.accounts().map(account => account.setting)
  expect settled.watches() == simulation.outcome(project, schedule, settings).watches

  var carried = 0.0
  for i, year in terms.years {
    (allowed, taken) = (year.grant + carried, litres_taken(project, schedule, settings, i))
    expect settled.accounts()[i] == Account { allowed, pumped: taken, setting: settings[i] }
    expect taken <= allowed
    for rise in [1, 2, 50, 1000 - settings[i]] {
      if rise == 0 or settings[i] + rise > 1000 { continue }
      var higher = copy settings
      higher[i] += rise
      expect litres_taken(project, schedule, higher, i) > allowed
    }

    carried = min(allowed - taken, terms.carry_over)
  }
}

test "with least rates, a year has the highest setting that fits, or is overdrawn even at 0" (
  seed: u32,
) {
  var rng = random.new(u64(seed))
  var project = random_mine(edit rng)
  add_random_licence(edit project, edit rng)
  add_random_least_rates(edit project, edit rng)
  var schedule = Schedule(5)
  for site in 0..project.sites.size {
    schedule.add(Run { site, stage: 0, start: rng.below(7), stop: rng.between(6, 10) })
  }

  terms = project.licence else panic("it has one")
  settled = settle(project, terms, schedule.runs, 10)
  settings = settled.accounts().map(account => account.setting)
  for i, account in settled.accounts() {
    expect account.pumped == litres_taken(project, schedule, settings, i)
    if account.pumped > account.allowed {
      expect account.setting == 0 and settled.overdraft() == account.pumped - account.allowed
      return
    }

    if account.setting == full { continue }
    var higher = copy settings
    higher[i] += 1
    expect litres_taken(project, schedule, higher, i) > account.allowed
  }

  expect settings.size == terms.years.size and settled.overdraft() == 0.0
}

test "what's known of a similar schedule changes no result" (seed: u32) {
  var rng = random.new(u64(seed))
  var project = random_mine(edit rng)
  add_random_licence(edit project, edit rng)
  if each(false, true) { add_random_least_rates(edit project, edit rng) }
  terms = project.licence else panic("it has one")
  var runs = List.filled_by(project.sites.size, site => Run { site, stage: 0, start: 2, stop: 6 })
  var similar: Settled? = none
  for _ in 0..6 {
    if edit runs.get(rng.below(5)) is some(run) {
      if rng.chance(0.5) { run.start = rng.below(8) } else { run.stop = rng.below(10) }
    }

    until = rng.between(9, 10)
    afresh = settle(project, terms, runs, until)
    helped = settle(project, terms, runs, until, similar)
    expect helped.accounts() == afresh.accounts() and helped.watches() == afresh.watches()
    similar = helped
  }
}
