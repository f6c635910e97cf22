// Which water a stage is judged by, and how near the margin it may be.
import server/scenarios { CommandResult }
import ../geometry { Point }
import ../main { forecast_for }
import ../mines { Fault, Mine, Site, Stage, Well, basin, basin_site, basin_stage, box, northward }

test "water that's exactly at the margin is dry, and a miss is shown as it is" with scenarios {
  (level, exit_code, verdict) = each((92.9, 0, "dry"), (100.0, 1, "WET by 7.10 m, in 1 of 1 cell"))
  mine = Mine {
    ..basin,
    pumps_owned: 0,
    initial_level: :even(level),
    stages: [Stage { ..basin_stage, floor_m: 95.1, margin_m: 2.2 }],
  }

  result = forecast_for(mine)
  expect result.exit_code == exit_code and result.stdout.contains("  {verdict}\n")
}

test "a pit that cuts through a sealing fault is judged by the water beyond it too" with scenarios {
  expected = """
    Fault test, 2027-01-01 to 2027-05-11
    WET stages: 1 of 1.

    Stages (levels in m)
    stage     start       end         floor  target  highest water  on
    95 bench  2027-04-11  2027-05-11  95.00   93.00         100.00  2027-04-11  WET by 7.00 m, in 1 of 3 cells

    Pumps (2 owned, at most 1 running)
    site  added for  start       stop        pumped ML  first L/s  last L/s
    DW1   95 bench   2027-02-20  2027-05-11    138.240       20.0      20.0

    Neighbors' wells (m)
    well     at start  greatest fall  on  due to pumps  on
    Glenroy    100.00           0.00  -           0.00  -

    Water balance (ML)
    recharge             0.000000
    in across edges      0.000000
    out across edges     0.000000
    pumped            -138.240000
    storage change    -138.239999
    mismatch             0.000001
    tolerance            0.001138

    """
  mine = Mine {
    ..basin,
    faults: [Fault { line: northward(370.0) }],
    stages: [Stage { ..basin_stage, outline: box(200.0, 395.0, 200.0, 300.0) }],
    wells: [Well { name: "Glenroy", at: (550.0, 250.0) }],
  }

  expect forecast_for(mine) == CommandResult { exit_code: 1, stdout: expected }
}

test "a pit that stops short of a fault gets no pump beyond it" with scenarios {
  expected = """
    Fault test, 2027-01-01 to 2027-05-11
    Every stage is dry.

    Stages (levels in m)
    stage     start       end         floor  target  highest water  on
    95 bench  2027-04-11  2027-05-11  95.00   93.00          92.54  2027-04-11  dry

    Pumps (2 owned, at most 1 running)
    site  added for  start       stop        pumped ML  first L/s  last L/s
    DW1   95 bench   2027-03-12  2027-05-11    103.680       20.0      20.0

    Neighbors' wells (m)
    well     at start  greatest fall  on  due to pumps  on
    Glenroy    100.00           0.00  -           0.00  -

    Water balance (ML)
    recharge             0.000000
    in across edges      0.000000
    out across edges     0.000000
    pumped            -103.680000
    storage change    -103.679999
    mismatch             0.000001
    tolerance            0.001104

    """
  mine = Mine {
    ..basin,
    faults: [Fault { line: northward(340.0) }],
    sites: [basin_site, Site { ..basin_site, name: "DW2", at: (450.0, 250.0) }],
    stages: [Stage { ..basin_stage, outline: box(200.0, 320.0, 200.0, 300.0) }],
    wells: [Well { name: "Glenroy", at: (550.0, 250.0) }],
  }

  expect forecast_for(mine) == CommandResult { stdout: expected }
}

test "a wall that's drawn along a fault takes nothing from beyond it" with scenarios {
  expected = """
    Fault test, 2027-01-01 to 2027-05-11
    Every stage is dry.

    Stages (levels in m)
    stage     start       end         floor  target  highest water  on
    95 bench  2027-04-11  2027-05-11  95.00   93.00          91.51  2027-04-11  dry

    Pumps (2 owned, at most 1 running)
    site  added for  start       stop        pumped ML  first L/s  last L/s
    DW1   95 bench   2027-02-10  2027-05-11    155.520       20.0      20.0

    Neighbors' wells (m)
    well     at start  greatest fall  on  due to pumps  on
    Glenroy    100.00           0.00  -           0.00  -

    Water balance (ML)
    recharge             0.000000
    in across edges      0.000000
    out across edges     0.000000
    pumped            -155.520000
    storage change    -155.520000
    mismatch             0.000000
    tolerance            0.001156

    """
  outline: List<Point> = [(200.0, 100.0), (270.0, 100.0), (470.0, 300.0), (200.0, 300.0)]
  mine = Mine {
    ..basin,
    faults: [Fault { line: [(160.0, -10.0), (680.0, 510.0)] }],
    sites: [basin_site, Site { ..basin_site, name: "DW2", at: (550.0, 150.0) }],
    stages: [Stage { ..basin_stage, outline }],
    wells: [Well { name: "Glenroy", at: (550.0, 50.0) }],
  }

  expect forecast_for(mine) == CommandResult { stdout: expected }
}

test "ground between two close faults counts in the cells that hold it" with scenarios {
  expected = """
    Fault test, 2027-01-01 to 2027-05-11
    WET stages: 1 of 1.

    Stages (levels in m)
    stage     start       end         floor  target  highest water  on
    95 bench  2027-04-11  2027-05-11  95.00   93.00         100.00  2027-04-11  WET by 7.00 m, in 1 of 2 cells

    Pumps (2 owned, at most 1 running)
    site  added for  start       stop        pumped ML  first L/s  last L/s
    DW1   95 bench   2027-02-20  2027-05-11    138.240       20.0      20.0

    Neighbors' wells (m)
    well     at start  greatest fall  on  due to pumps  on
    Glenroy    100.00           0.00  -           0.00  -

    Water balance (ML)
    recharge             0.000000
    in across edges      0.000000
    out across edges     0.000000
    pumped            -138.240000
    storage change    -138.239999
    mismatch             0.000001
    tolerance            0.001138

    """
  mine = Mine {
    ..basin,
    faults: [Fault { line: northward(370.0) }, Fault { name: "F2", line: northward(430.0) }],
    stages: [Stage { ..basin_stage, outline: box(380.0, 420.0, 200.0, 300.0) }],
    wells: [Well { name: "Glenroy", at: (550.0, 250.0) }],
  }

  expect forecast_for(mine) == CommandResult { exit_code: 1, stdout: expected }
}

test "stages are taken in order of their starts, each with its own margin" with scenarios {
  expected = """
    t, 2027-01-01 to 2027-05-31
    Every stage is dry.

    Stages (levels in m)
    stage  start       end          floor  target  highest water  on
    Top    2027-01-31  2027-03-02  100.30  100.00         100.00  2027-01-31  dry
    Deep   2027-05-01  2027-05-31   90.00   85.00          84.45  2027-05-01  dry

    Pumps (1 owned, at most 1 running)
    site  added for  start       stop        pumped ML  first L/s  last L/s
    A     Deep       2027-01-31  2027-05-31    207.360       20.0      20.0

    Neighbors' wells (m)
    none

    Water balance (ML)
    recharge             0.000000
    in across edges      0.000000
    out across edges     0.000000
    pumped            -207.360000
    storage change    -207.360000
    mismatch             0.000000
    tolerance            0.001207

    """
  mine = Mine {
    stages: [
      Stage { name: "Deep", start: "2027-05-01", end: "2027-05-31", floor_m: 90.0, margin_m: 5.0 },
      Stage { name: "Top", start: "2027-01-31", end: "2027-03-02", floor_m: 100.3, margin_m: 0.3 },
    ],
  }

  expect forecast_for(mine) == CommandResult { stdout: expected }
}
