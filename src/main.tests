// These tests run the real main on a simulated machine.
import server/scenarios {
  CommandResult, check_all_or_nothing, check_concurrent, read_file, run_command, start_command,
  write_file,
}
import ./samples { base_asc, project_json }

fn with_tool(scene: fn()) {
  files: List<(Str, [u8])> = [("tank/project.json", project_json), ("tank/base.asc", base_asc)]
  scenarios.run(main, autostart: false, files: files, scene)
}

fn run_edited(from: Str, to: Str) -> CommandResult {
  write_file("tank/project.json", project_json.replace(from, to))
  run_command("tank")
}

// The stage needs a fall of 6 m, which takes 14 days. The last step date that leaves that long is
// 21 January. By 20 February the pump has taken 30 * 864 cubic metres, for a fall of 12.96 m. The
// well's cell lags the bore's by a few millimetres, which it makes up in the last step.
const tank_report = """
  Tank, 2027-01-01 to 2027-03-01
  Every stage is dry.

  Stages (levels in m)
  stage  start       end         floor  target  highest water  on
  Cut    2027-02-05  2027-02-20  97.00   94.00          93.52  2027-02-05  dry

  Pumps (1 owned, at most 1 running)
  site  added for  start       stop        pumped ML  first L/s  last L/s
  B1    Cut        2027-01-21  2027-02-20     25.920       10.0      10.0

  Neighbors' wells (m)
  well  at start  greatest fall  on          due to pumps  on
  Near    100.00          12.96  2027-03-01         12.96  2027-03-01  still growing
  Far     100.00           0.00  -                   0.00  -

  Water balance (ML)
  recharge            0.000000
  in across edges     0.000000
  out across edges    0.000000
  pumped            -25.920000
  storage change    -25.920000
  mismatch            0.000000
  tolerance           0.001026

  """

test "the report matches a forecast that was worked by hand" with scenarios {
  with_tool(() => {
    expect run_command("tank") == CommandResult { stdout: tank_report }
  })
}

test "a wet stage is named, and the exit code is 1" with scenarios {
  with_tool(() => {
    result = run_edited(`"pumps_owned": 1`, `"pumps_owned": 0`)
    expect result.exit_code == 1 and result.stdout.contains("\nWET stages: 1 of 1.\n")
    expect result.stdout.contains("  WET by 6.00 m, in 1 of 1 cell\n")
    expect result.stdout.contains("Pumps (0 owned, at most 0 running)\nnone\n")
  })
}

test "a well is flagged only while its drop is still growing" with scenarios {
  with_tool(() => {
    expect run_edited("2027-03-01", "2027-02-20").stdout.contains("2027-02-20  still growing\n")
    expect not run_edited("2027-03-01", "2027-04-01").stdout.contains("still growing")
  })
}

test "a fall that would have happened anyway isn't put down to the pumps" with scenarios {
  with_tool(() => {
    write_file("tank/level.asc", base_asc.replace("0 1 2", "100 100 104"))
    result = run_edited(`"initial_level_m": 100`, `"initial_level_m": "level.asc"`)
    expect result.stdout.contains(
      "Near    104.00          19.28  2027-03-01         17.28  2027-03-01"
    )
  })
}

fn refusal(message: Str) -> CommandResult {
  CommandResult { exit_code: 2, stderr: "dewater: {message}\n" }
}

test "bad input is explained, and the exit code is 2" with scenarios {
  with_tool(() => {
    expect run_command("x") == refusal(`"x/project.json": no such file or folder`)
    expect run_edited("base.asc", "b.asc") == refusal(`"tank/b.asc": no such file or folder`)
    expect run_edited("base.asc", "../base.asc")
      == refusal("project.json: ../base.asc isn't a file in the project's folder")
    expect run_edited("Far", "Near") == refusal("project.json: two wells are named Near")
    expect run_command("").exit_code == 2
    expect run_command("--help").stdout.contains("usage")
  })
}

test "a reader that goes away ends the tool with 141" with scenarios {
  with_tool(() => {
    process = start_command("tank")
    process.close_output()
    expect process.wait_for_exit(1m) == 141
  })
}

const tank_history = """
  date,Near level m,Near due to pumps m,Far level m,Far due to pumps m,B1 L/s
  2027-01-01,100.000,0.000,100.000,0.000,
  2027-01-05,100.000,0.000,100.000,0.000,
  2027-01-11,100.000,0.000,100.000,0.000,
  2027-01-21,100.000,0.000,100.000,0.000,10.000
  2027-01-31,95.685,4.315,100.000,0.000,10.000
  2027-02-05,93.525,6.475,100.000,0.000,10.000
  2027-02-10,91.365,8.635,100.000,0.000,10.000
  2027-02-20,87.045,12.955,100.000,0.000,
  2027-03-01,87.040,12.960,100.000,0.000,

  """

test "the history has each date's levels and rates" with scenarios {
  with_tool(() => {
    expect run_command("tank --history out.csv") == CommandResult { stdout: tank_report }
    expect read_file("out.csv") == tank_history
  })
}

test "the history never replaces an input" with scenarios {
  input = each("tank/project.json", "tank/./base.asc")
  with_tool(() => {
    expect run_command("tank --history {input}")
      == refusal("--history names one of the project's own files")
    expect run_command("tank") == CommandResult { stdout: tank_report }
  })
}

test "if the history can't be saved, the report is still printed and the exit code is 3"
    with scenarios {
  with_tool(() => {
    result = run_command("tank --history missing/out.csv")
    expect result.exit_code == 3 and result.stdout == tank_report
    expect result.stderr.starts_with("dewater: the history wasn't saved: ")
  })
}

test "whatever fails, the history is the old one or the new one" with scenarios {
  with_tool(() => {
    write_file("out.csv", "old")
    check_all_or_nothing("tank --history out.csv")
  })
}

test "two runs that save the same history don't mix it up" with scenarios {
  with_tool(() => check_concurrent("tank --history out.csv", "tank --history out.csv"))
}
