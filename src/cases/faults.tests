// What a fault lets through, and the openings at its ends.
import server/scenarios { CommandResult }
import ../main { bad_input, forecast_for }
import ../mines { Fault, Mine, Site, Stage, Well, basin, basin_site, northward }

const fault_zone = Fault { line: northward(400.0), width_m: 4.95, permeability_m_per_day: 0.001 }

test "a fault may give its width and permeability" with scenarios {
  expected = """
    Fault test, 2027-01-01 to 2027-05-11
    Every stage is dry.

    Stages (levels in m)
    stage     start       end         floor  target  highest water  on
    95 bench  2027-04-11  2027-05-11  95.00   93.00          91.43  2027-04-11  dry

    Pumps (2 owned, at most 1 running)
    site  added for  start       stop        pumped ML  first L/s  last L/s
    DW1   95 bench   2027-02-20  2027-05-11    138.240       20.0      20.0

    Neighbors' wells (m)
    well     at start  greatest fall  on          due to pumps  on
    Glenroy    100.00           0.98  2027-05-11          0.98  2027-05-11  still growing

    Water balance (ML)
    recharge             0.000000
    in across edges      0.000000
    out across edges     0.000000
    pumped            -138.240000
    storage change    -138.239997
    mismatch             0.000003
    tolerance            0.001138

    """
  mine = Mine {
    ..basin,
    faults: [fault_zone],
    sites: [Site { ..basin_site, at: (175.0, 275.0) }],
    cell_size: 50.0,
    columns: 12,
    rows: 10,
    wells: [Well { name: "Glenroy", at: (525.0, 275.0) }],
  }

  expect forecast_for(mine) == CommandResult { stdout: expected }
}

test "a farm behind such a fault falls about as far with small cells as with large" with scenarios {
  // The pump is needed from the day that its site opens, so both grids pump the same water.
  mine = Mine {
    ..basin,
    faults: [fault_zone],
    sites: [Site { ..basin_site, opens: "2027-03-02" }],
    wells: [Well { name: "Glenroy", at: (550.0, 250.0) }],
  }

  falls = [mine, Mine { ..mine, cell_size: 20.0, columns: 30, rows: 25 }].map(gridded => {
    result = forecast_for(gridded)
    expect result.stderr == ""
    row = result.stdout.lines().first_where(line => line.starts_with("Glenroy"))
    row?.words().get(2)?.to_float() else panic("the well has a row")
  })

  expect falls[0] > 0.5 and (falls[1] / falls[0] - 1.0).abs() < 0.05
}

test "a fault that gives a leakage as well is refused" with scenarios {
  mine = Mine {
    ..basin,
    faults: [Fault { ..fault_zone, leakage: 0.01, width_m: 5.0 }],
    wells: [Well { name: "Glenroy", at: (550.0, 250.0) }],
  }

  expect forecast_for(mine)
    == bad_input("project.json: fault F1 can't have leakage with width_m or permeability_m_per_day")
}

// 2 km by 1 km, with the pit in its western half and a farm in its eastern one.
const valley = Mine {
  cell_size: 100.0,
  columns: 20,
  rows: 10,
  sites: [Site { at: (450.0, 450.0) }],
  stages: [Stage { start: "2028-01-01", end: "2029-01-01", floor_m: 87.0 }],
  wells: [Well { name: "Farm", at: (1250.0, 550.0) }],
}

fn lost_opening(end: Str, beside: Str) -> CommandResult {
  bad_input(
    "project.json: fault F1 ends at {end}, too near {beside} for the cells to keep the opening; "
      + "extend the line, or use smaller cells"
  )
}

test "a gap between two faults is refused until the cells are small enough for it" with scenarios {
  mine = Mine {
    ..valley,
    faults: [
      Fault { line: [(1000.0, 0.0), (1000.0, 460.0)] },
      Fault { name: "F2", line: [(1000.0, 540.0), (1000.0, 1000.0)] },
    ],
  }

  expect forecast_for(mine) == lost_opening("(1000, 460)", "fault F2")
  report = forecast_for(Mine { ..mine, cell_size: 20.0, columns: 100, rows: 50 }).stdout
  expect report.contains("WET by 2.58 m") and report.contains("Farm    100.00          11.44")
}

test "a fault that ends just short of the border is refused" with scenarios {
  mine = Mine { ..valley, faults: [Fault { line: [(1000.0, 0.0), (1000.0, 960.0)] }] }
  expect forecast_for(mine) == lost_opening("(1000, 960)", "the grid's border")
}

test "joined faults, a replaced bore and one a fifth of a cell away are accepted" with scenarios {
  expected = """
    t, 2027-01-01 to 2027-05-01
    Every stage is dry.

    Stages (levels in m)
    stage  start       end          floor  target  highest water  on
    G1     2027-03-02  2027-05-01  105.00  103.00         100.00  2027-03-02  dry

    Pumps (1 owned, at most 0 running)
    none

    Neighbors' wells (m)
    well  at start  greatest fall  on  due to pumps  on
    Farm    100.00           0.00  -           0.00  -

    Water balance (ML)
    recharge          0.000000
    in across edges   0.000000
    out across edges  0.000000
    pumped            0.000000
    storage change    0.000000
    mismatch          0.000000
    tolerance         0.001000

    """
  mine = Mine {
    ..valley,
    faults: [
      Fault { line: [(1000.0, 0.0), (1000.0, 520.0)] },
      Fault { name: "F2", line: [(1030.0, 490.0), (1030.0, 1000.0)] },
      Fault { name: "F3", line: [(840.0, 500.0), (1160.0, 500.0)] },
    ],
    sites: [
      Site { at: (450.0, 450.0), closes: "2027-06-30" },
      Site { name: "B", at: (450.0, 450.0), opens: "2027-06-30" },
      Site { name: "C", at: (470.0, 450.0) },
    ],
    stages: [Stage { floor_m: 105.0 }],
  }

  expect forecast_for(mine) == CommandResult { stdout: expected }
}
