// These tests read the figures back from the report and the history, as a user would.
import random
import ./aquifer { Cell }
import ./history { history }
import ./project { Well }
import ./samples { add_random_licence, add_stage, grid_of, project_on, random_mine, sand, uniform }

// The rows below a section's title, each split at its gaps of two spaces or more.
fn rows_of(printed: Str, title: Str) -> List<List<Text>> {
  lines = printed.lines()
  at = lines.find_where(line => line.starts_with(title)) else panic("it has that section")
  below = lines[at + 1..]
  below[..below.find_where(line => line.is_empty()) else below.size].map(line => {
    line.replace("  ", "|").split('|').map(cell => "{cell.trim()}").filter(cell => cell != "")
  })
}

fn number(text: Str) -> F64 { text.to_float() else panic("{text} isn't a number") }

// A drawn mine, with a well, and a name for each site.
fn named_mine(seed: u32) -> Project {
  var rng = random.new(u64(seed))
  var project = random_mine(edit rng)
  for i, edit site in project.sites { site.name = "bore {i}" }
  project.wells = [Well { name: "farm", cell: rng.below(12) }]
  project
}

test "the printed balance adds up, within the printed tolerance" (seed: u32) {
  project = named_mine(seed)
  printed = report(project, Forecast(project))
  figures = rows_of(printed, "Water balance").map(row => number(row[1]))
  [rain, inflow, outflow, pumped, stored, mismatch, tolerance] = figures else panic("it has 7 rows")
  expect rain >= 0.0 and inflow >= 0.0 and outflow <= 0.0 and pumped <= 0.0
  expect (rain + inflow + outflow + pumped + mismatch - stored).abs() <= 3e-6
  expect mismatch.abs() <= tolerance
  expect (tolerance - (0.001 + 1e-6 * (rain + inflow - outflow - pumped))).abs() <= 1e-6

  runs = rows_of(printed, "Pumps")[1..]
  expect (runs.sum(run => number(run[4])) + pumped).abs() <= 0.0005 * F64(runs.size) + 1e-6
}

test "the history has a rate just where the report has a run, and they agree" (seed: u32) {
  project = named_mine(seed)
  forecast = Forecast(project)
  runs = rows_of(report(project, forecast), "Pumps")[1..]
  sheet = history(project, forecast).lines().map(line => line.split(',').map(cell => "{cell}"))
  var volumes = List.filled(runs.size, 0.0)
  for row in sheet[1..] {
    expect row[3..].count(cell => cell != "") <= project.pumps_owned
    for column in 3..row.size {
      going =
        runs.find_where(run => "{run[0]} L/s" == sheet[0][column] and run[2] <= row[0] < run[3])
      expect (going is none) == (row[column] == "")

      // A litre a second is 0.864 ML in a step of ten days.
      if going is some(run) { volumes[run] += 0.864 * number(row[column]) }
    }
  }

  for i, run in runs {
    expect (volumes[i] - number(run[4])).abs() <= 0.005
    expect run[1] == "stage {forecast.schedule.runs[i].stage}"
  }
}

test "a well's drops are the greatest in its history, even if it recovers" (seed: u32) {
  project = named_mine(seed)
  forecast = Forecast(project)
  well = rows_of(report(project, forecast), "Neighbors")[1]
  sheet = history(project, forecast).lines()[1..].map(line => line.split(',').map(cell => "{cell}"))
  for (shown, drops) in [
    (well[2], sheet.map(row => 100.0 - number(row[1]))),
    (well[4], sheet.map(row => number(row[2]))),
  ] {
    expect drops.all(drop => drop <= number(shown) + 0.006)
    expect drops.any(drop => drop >= number(shown) - 0.006)
  }
}

test "a stage that misses by a millimetre doesn't read as missing by nothing" {
  var project = project_on(uniform(grid_of(1, 1, 100.0), sand), 2, 0)
  add_stage(edit project, [0], 99.999, 1, 2)
  add_stage(edit project, [0], 100.0, 1, 2)
  rows = rows_of(report(project, Forecast(project)), "Stages")[1..]
  expect rows.map(row => row[7]) == ["WET by 0.01 m, in 1 of 1 cell", "dry"]
}

test "levels in millimetres get the verdict that exact arithmetic gives" (seed: u32) {
  var rng = random.new(u64(seed))
  (floor, margin) = (rng.between(-9_000_000, 9_000_000), rng.below(20_000))
  for miss in [-1, 0, 1, 10 * rng.between(1, 9000), rng.between(1, 90_000)] {
    rock = Cell { ..sand, base: -10_000.0 }
    var project = project_on(uniform(grid_of(1, 1, 100.0), rock), 1, 0)
    project.initial_levels = [F64(floor - margin + miss) / 1000.0]
    add_stage(edit project, [0], 0.0, 0, 1)
    (project.stages[0].floor, project.stages[0].margin) =
      (F64(floor) / 1000.0, F64(margin) / 1000.0)

    verdict = rows_of(report(project, Forecast(project)), "Stages")[1][7]
    shown = "{miss.ceil_div(10) / 100}.{(miss.ceil_div(10) % 100).zero_pad(2)}"
    expect verdict == if miss <= 0 { "dry" } else { "WET by {shown} m, in 1 of 1 cell" }
  }
}

test "each water year's row agrees with the history, and keeps to the licence" (seed: u32) {
  var project = named_mine(seed), rng = random.new(u64(seed) + 1)
  add_random_licence(edit project, edit rng)
  (terms, forecast) = (project.licence else panic("it has one"), Forecast(project))
  printed = report(project, forecast)
  rows = rows_of(printed, "Licence (ML)")[1..]
  sheet = history(project, forecast).lines()[1..].map(line => line.split(',').map(cell => "{cell}"))
  expect rows.size == terms.years.size

  var carried = 0.0, total = 0.0
  for i, year in terms.years {
    rates = sheet[year.first..year.stop].flat_map(row => row[3..].filter(cell => cell != ""))
    (allowed, pumped, left) = (number(rows[i][2]), number(rows[i][3]), number(rows[i][4]))
    expect (allowed - year.grant / 1e6 - carried).abs() <= 0.0011
    expect (0.864 * rates.sum(rate => number(rate)) - pumped).abs() <= 0.0005 * F64(rates.size + 1)
    expect pumped <= allowed and (allowed - pumped - left).abs() <= 0.0011
    expect (rows[i][5] == "-") == rates.is_empty()
    (carried, total) = (min(left, terms.carry_over / 1e6), total + pumped)
  }

  expect (number(rows_of(printed, "Water balance")[3][1]) + total).abs() <= 0.0021
}
