import ./mines { Fault, Mine, tank }

test "what's left out takes its default" {
  mine = Mine { ..tank, step_days: none, faults: [Fault { ..tank.faults[0], leakage: none }] }
  file = parse(mine.json())
  expect file.step_days == 7 and file.faults[0].leakage is none
}

test "a mistake is refused, with where it is" {
  expect tank.with_json("faults.0.leakge", "0").mistake() is some(typo)
    and typo.ends_with("Did you mean leakage?")
  expect tank.with_json("faults.0.leakage", "2").mistake() == `"faults[0].leakage": must be 0 to 1`
  expect tank.with_json("faults.0.leakage", "null").mistake() is some(null)
    and null.starts_with(`"faults[0].leakage": `)
  expect Mine { ..tank, margin_m: none }.mistake() == `"margin_m": is needed`
  expect tank.with_json("stages.0.end", `"2027-02-30"`).mistake()
    == `"stages[0].end": must be a date, such as 2026-01-02`
  expect Mine { ..tank, held_edges: ["left"] }.mistake()
    == `"aquifer.held_edges[0]": must be west, east, south or north`
  expect tank.with_json("stages.0.outline", "[[1200, 5000], [1300, 5000]]").mistake()
    == `"stages[0].outline": needs at least 3 points`
  expect tank.with_json("sites.0.at", "[1150, 5e9]").mistake()
    == `"sites[0].at[1]": must be a map coordinate in metres`
  expect parse("\{\n  \"name\": \"Tank\" \"start\": \"2027-01-01\"\n}") fails Mistake {
    message: "must be JSON, but has a syntax error at line 2, column 18",
  }
}

const sides: List<Int> = [1, 2, 101, 1000, 1001, 9901, 1_000_000, 1_000_001, Int.max_value()]

test "a grid of any shape is refused just if it has over a million cells, and is told how many" {
  (columns, rows) = (each(sides), each(sides))
  var message = "accepted"
  _ = parse(Mine { ..tank, columns, rows }.json()) catch e { message = e.message }
  count = i128(columns) * rows
  too_many = "the grid has {count} cells and the limit is 1000000"
  expect message.replace(",", "") == if count <= 1_000_000 { "accepted" } else { too_many }
}
