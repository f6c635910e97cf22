import ../calendar { Day, Interval }
import ../mines { Mine, Stage, tank }

test "by default a water year begins in July, and nothing is carried over" {
  project = Mine { ..tank, licence: mines.Licence { ml_per_year: [41.472] } }.load()
  year = WaterYear { begins_in: 2026, first: 0, stop: 8, grant: 41_472_000.0 }
  expect project.licence == Licence { first_month: 7, years: [year], carry_over: 0.0 }
  expect project.licence_dates.is_empty()
  expect tank.load().licence is none
}

test "a mistake in the licence is refused, naming the key" {
  (terms, key) = each(
    (`{"first_month": 7}`, "ml_per_year"),
    (`{"ml_per_year": []}`, "ml_per_year"),
    (`{"ml_per_year": -0.001}`, "ml_per_year"),
    (`{"ml_per_year": 1e999}`, "ml_per_year"),
    (`{"ml_per_year": null}`, "ml_per_year"),
    (`{"ml_per_year": "80"}`, "ml_per_year"),
    (`{"ml_per_year": [80, 70, -1]}`, "ml_per_year"),
    (`{"ml_per_year": [80, [70]]}`, "ml_per_year"),
    (`{"ml_per_year": 80, "first_month": 0}`, "first_month"),
    (`{"ml_per_year": 80, "first_month": 13}`, "first_month"),
    (`{"ml_per_year": 80, "first_month": 6.5}`, "first_month"),
    (`{"ml_per_year": 80, "carry_over_ml": -1}`, "carry_over_ml"),
    (`{"ml_per_year": 80, "carry_over_ml": null}`, "carry_over_ml"),
    (`{"ml_per_year": 80, "borrow_ml": 5}`, "borrow_ml"),
    (`{"ml_per_year": 80, "first_mnth": 5}`, "first_mnth"),
    (`{"ml_a_year": 80}`, "ml_a_year"),
  )

  expect tank.with_json("licence", terms).mistake() is some(message) and message.contains(key)
}

test "each day is in its own water year, with that year's grant, and steps are split between years" (
  step_days: Interval,
  first_month: time.Month,
  days: (Day, Day),
) {
  start = Date { year: 2027, month: 1, day: 1 }.plus_days(days.0) else panic("it's in range")
  end = start.plus_days(days.1) else panic("it's in range")
  mine = Mine {
    ..tank,
    start: "{start}",
    end: "{end}",
    step_days,
    sites: [],
    stages: [Stage { ..tank.stages[0], start: "{start}", end: "{start}" }],
    licence: mines.Licence { ml_per_year: [3.0, 0.0, 2.0], first_month },
  }

  project = mine.load()
  years = (project.licence else panic("it has one")).years
  new_years = start.through(end).filter(date => date.day == 1 and date.month == first_month)
  expect project.dates == start.through(end).filter(date => {
    time.days_between(start, date) % step_days == 0 or date == end or new_years.has(date)
  })

  bounds = [start] + new_years.filter(date => start < date < end) + [end]
  expect years.size == bounds.size - 1
  for i, year in years {
    expect (project.dates[year.first], project.dates[year.stop]) == (bounds[i], bounds[i + 1])
    expect year.grant == [3e6, 0.0, 2e6][min(i, 2)]
    expect Date { year: year.begins_in, month: first_month, day: 1 } <= bounds[i]
    expect bounds[i] < Date { year: year.begins_in + 1, month: first_month, day: 1 }
  }
}
