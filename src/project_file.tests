import ./samples { project_json }

fn refusal(from: Str, to: Str) -> Text {
  _ = parse(project_json.replace(from, to)) catch e { return e.message }
  "accepted"
}

test "what's left out takes its default" {
  file = parse(project_json.replace(`"step_days": 10,`, "").replace(`, "leakage": 0`, ""))
  expect file.step_days == 7 and file.faults[0].leakage is none
}

test "a mistake is refused, with where it is" {
  expect refusal(`"leakage"`, `"leakge"`).ends_with("Did you mean leakage?")
  expect refusal(`"leakage": 0`, `"leakage": 2`) == `"faults[0].leakage": must be 0 to 1`
  expect refusal(`"leakage": 0`, `"leakage": null`).starts_with(`"faults[0].leakage": `)
  expect refusal(`"margin_m": 2,`, "") == `"margin_m": is needed`
  expect refusal("02-20", "02-30") == `"stages[0].end": must be a date, such as 2026-01-02`
  expect refusal(`[]`, `["left"]`) == `"aquifer.held_edges[0]": must be west, east, south or north`
  expect refusal(", [1300, 5100]", "") == `"stages[0].outline": needs at least 3 points`
  expect refusal("[1150, 5050]", "[1150, 5e9]")
    == `"sites[0].at[1]": must be a map coordinate in metres`
  expect refusal(`"Tank",`, `"Tank"`) == "must be JSON, but has a syntax error at line 2, column 18"
}

const sides: List<Int> = [1, 2, 101, 1000, 1001, 9901, 1_000_000, 1_000_001, Int.max_value()]

test "a grid of any shape is refused just if it has over a million cells, and is told how many" {
  (columns, rows) = (each(sides), each(sides))
  message = refusal(`"columns": 3, "rows": 1`, "\"columns\": {columns}, \"rows\": {rows}")
  count = i128(columns) * rows
  too_many = "the grid has {count} cells and the limit is 1000000"
  expect message.replace(",", "") == if count <= 1_000_000 { "accepted" } else { too_many }
}
