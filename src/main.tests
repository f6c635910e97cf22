// These tests run the real main on a simulated machine. They cover its arguments, files and exit
// codes. Those in cases/ run it in the same way, and cover its answers, subject by subject.
import server/scenarios {
  CommandResult, check_all_or_nothing, check_concurrent, read_file, run_command, start_command,
  write_file,
}
import ./mines { Fault, Mine, Well, basin, northward, tank }

// Plays the scene on a machine that has the mine in the folder "mine".
fn with_mine(mine: Mine, scene: fn()) {
  var texts: List<(Text, Text)> = [("mine/project.json", mine.json())]
  for name, text in mine.grid_files() { texts.push(("mine/{name}", text)) }
  var files = List<(Str, [u8])>()
  for (path, text) in texts { files.push((path, text)) }
  scenarios.run(main, autostart: false, files: files, scene)
}

// What the command prints for the mine, and the history that it saves.
pub fn run_with_history(mine: Mine) -> (CommandResult, Text) {
  var result = CommandResult {}, saved = ""
  with_mine(mine, () => {
    result = run_command("mine --history out.csv")
    saved = read_file("out.csv") else ""
  })

  (result, saved)
}

pub fn forecast_for(mine: Mine) -> CommandResult { run_with_history(mine).0 }

// What the command gives for bad input.
pub fn bad_input(message: Str) -> CommandResult {
  CommandResult { exit_code: 2, stderr: "dewater: {message}\n" }
}

// The stage needs a fall of 6 m, which takes 14 days. The last step date that leaves that long is
// 21 January. By 20 February the pump has taken 30 * 864 cubic metres, for a fall of 12.96 m. The
// well's cell lags the bore's by a few millimetres, which it makes up in the last step.
const tank_report = """
  Tank, 2027-01-01 to 2027-03-01
  Every stage is dry.

  Stages (levels in m)
  stage  start       end         floor  target  highest water  on
  Cut    2027-02-05  2027-02-20  97.00   94.00          93.52  2027-02-05  dry

  Pumps (1 owned, at most 1 running)
  site  added for  start       stop        pumped ML  first L/s  last L/s
  B1    Cut        2027-01-21  2027-02-20     25.920       10.0      10.0

  Neighbors' wells (m)
  well  at start  greatest fall  on          due to pumps  on
  Near    100.00          12.96  2027-03-01         12.96  2027-03-01  still growing
  Far     100.00           0.00  -                   0.00  -

  Water balance (ML)
  recharge            0.000000
  in across edges     0.000000
  out across edges    0.000000
  pumped            -25.920000
  storage change    -25.920000
  mismatch            0.000000
  tolerance           0.001026

  """

test "the report matches a forecast that was worked by hand" with scenarios {
  with_mine(tank, () => {
    expect run_command("mine") == CommandResult { stdout: tank_report }
  })
}

test "a licence of null is no licence, and a list of faults or wells may be empty" with scenarios {
  written_out =
    Mine {}.with_json("licence", "null").with_json("faults", "[]").with_json("wells", "[]")
  expect forecast_for(written_out).exit_code == 0
  expect forecast_for(written_out) == forecast_for(Mine {})
}

test "a wet stage is named, and the exit code is 1" with scenarios {
  with_mine(Mine { ..tank, pumps_owned: 0 }, () => {
    result = run_command("mine")
    expect result.exit_code == 1 and result.stdout.contains("\nWET stages: 1 of 1.\n")
    expect result.stdout.contains("  WET by 6.00 m, in 1 of 1 cell\n")
    expect result.stdout.contains("Pumps (0 owned, at most 0 running)\nnone\n")
  })
}

test "a well is flagged only while its drop is still growing" with scenarios {
  expect forecast_for(Mine { ..tank, end: "2027-02-20" }).stdout
    .contains("2027-02-20  still growing\n")
  expect not forecast_for(Mine { ..tank, end: "2027-04-01" }).stdout.contains("still growing")
}

test "a fall that would have happened anyway isn't put down to the pumps" with scenarios {
  result = forecast_for(Mine { ..tank, initial_level: :file("level.asc", "100 100 104") })
  expect result.stdout.contains(
    "Near    104.00          19.28  2027-03-01         17.28  2027-03-01"
  )
}

test "bad input is explained, and the exit code is 2" with scenarios {
  expect forecast_for(tank.with_json("aquifer.base_m", `"b.asc"`))
    == bad_input(`"mine/b.asc": no such file or folder`)
  expect forecast_for(tank.with_json("aquifer.base_m", `"../base.asc"`))
    == bad_input("project.json: ../base.asc isn't a file in the project's folder")
  expect forecast_for(Mine { ..tank, wells: tank.wells.map(well => Well { ..well, name: "Near" }) })
    == bad_input("project.json: two wells are named Near")
  with_mine(tank, () => {
    expect run_command("x") == bad_input(`"x/project.json": no such file or folder`)
    expect run_command("").exit_code == 2
    expect run_command("--help").stdout.contains("usage")
  })
}

test "a gap in a grid file is refused, even if its header names no mark for one" with scenarios {
  expect forecast_for(Mine { columns: 2, base: :file("base.asc", "0 -9999") })
    == bad_input("project.json: base.asc: row 1, column 2 has no data")
}

test "a grid with a mistyped size is refused at once" with scenarios {
  mine = Mine {
    ..basin,
    faults: [Fault { line: northward(400.0) }],
    columns: 20000,
    rows: 20000,
    wells: [Well { name: "Glenroy", at: (550.0, 250.0) }],
  }

  expect forecast_for(mine)
    == bad_input("project.json: the grid has 400,000,000 cells, and the limit is 1,000,000")
}

test "a reader that goes away ends the tool with 141" with scenarios {
  with_mine(tank, () => {
    process = start_command("mine")
    process.close_output()
    expect process.wait_for_exit(1m) == 141
  })
}

const tank_history = """
  date,Near level m,Near due to pumps m,Far level m,Far due to pumps m,B1 L/s
  2027-01-01,100.000,0.000,100.000,0.000,
  2027-01-05,100.000,0.000,100.000,0.000,
  2027-01-11,100.000,0.000,100.000,0.000,
  2027-01-21,100.000,0.000,100.000,0.000,10.000
  2027-01-31,95.685,4.315,100.000,0.000,10.000
  2027-02-05,93.525,6.475,100.000,0.000,10.000
  2027-02-10,91.365,8.635,100.000,0.000,10.000
  2027-02-20,87.045,12.955,100.000,0.000,
  2027-03-01,87.040,12.960,100.000,0.000,

  """

test "the history has each date's levels and rates" with scenarios {
  expect run_with_history(tank) == (CommandResult { stdout: tank_report }, tank_history)
}

test "the history never replaces an input" with scenarios {
  input = each("mine/project.json", "mine/./base.asc")
  with_mine(tank, () => {
    expect run_command("mine --history {input}")
      == bad_input("--history names one of the project's own files")
    expect run_command("mine") == CommandResult { stdout: tank_report }
  })
}

test "the history doesn't replace project.json in a project with no grid files" with scenarios {
  with_mine(Mine {}, () => {
    expect run_command("mine --history mine/project.json")
      == bad_input("--history names one of the project's own files")
    expect read_file("mine/project.json") == Mine {}.json()
  })
}

test "if the history can't be saved, the report is still printed and the exit code is 3"
    with scenarios {
  with_mine(tank, () => {
    result = run_command("mine --history missing/out.csv")
    expect result.exit_code == 3 and result.stdout == tank_report
    expect result.stderr.starts_with("dewater: the history wasn't saved: ")
  })
}

test "whatever fails, the history is the old one or the new one" with scenarios {
  with_mine(tank, () => {
    write_file("out.csv", "old")
    check_all_or_nothing("mine --history out.csv")
  })
}

test "two runs that save the same history don't mix it up" with scenarios {
  with_mine(tank, () => check_concurrent("mine --history out.csv", "mine --history out.csv"))
}
