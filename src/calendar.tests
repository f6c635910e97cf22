import ./mines { Licence, Mine, Site, Stage, date_after, tank }

pub type Day = Int where 0 <= it <= 3000
pub type Interval = Int where 1 <= it <= 400

test "the calendar has each step date and each stage's and site's date, and no other" (
  step_days: Interval,
  worked: (Day, Day),
  open: (Day, Day),
  days_after: Day,
) {
  (first, last) = (min(worked.0, worked.1), max(worked.0, worked.1))
  (opens, closes) = (min(open.0, open.1) - 10, max(open.0, open.1))
  end = last + days_after
  mine = Mine {
    ..tank,
    end: date_after(end),
    step_days,
    sites: [Site { ..tank.sites[0], opens: date_after(opens), closes: date_after(closes) }],
    stages: [Stage { ..tank.stages[0], start: date_after(first), end: date_after(last) }],
  }

  project = mine.load()
  start = Date { year: 2027, month: 1, day: 1 }
  days = project.dates.map(date => time.days_between(start, date))
  expect days == List.filled_by(end + 1, day => day).filter(day => {
    day % step_days == 0 or [first, last, opens, closes, end].has(day)
  })

  site = project.sites[0]
  expect (days[site.opens], days[site.closes]) == (opens.clamp(0, end), min(closes, end))
}

fn tank_worked(start: Str, end: Str) -> Mine {
  Mine { ..tank, stages: [Stage { ..tank.stages[0], start, end }] }
}

test "a stage's dates that are out of order are refused" {
  expect tank_worked("2027-02-05", "2027-02-04").mistake() == "stage Cut ends before it starts"
  outside = "stage Cut is outside the forecast, 2027-01-01 to 2027-03-01"
  expect tank_worked("2027-02-05", "2027-03-02").mistake() == outside
  expect tank_worked("2026-12-31", "2027-02-20").mistake() == outside
}

test "a project without its licence is the one that's loaded with none" {
  mine = Mine { ..tank, licence: Licence { ml_per_year: [80.0], first_month: each(1..5) } }
  (stripped, plain) = (mine.load().without_licence(), tank.load())
  expect stripped.licence is none and stripped.dates == plain.dates
  expect stripped.stages == plain.stages and stripped.sites == plain.sites
}
