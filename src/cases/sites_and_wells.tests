// Where sites and wells may stand, and which side of a fault they're on.
import server/scenarios { CommandResult }
import ../main { bad_input, forecast_for }
import ../mines { Fault, Mine, Site, Stage, Well, basin, basin_site, box, northward }

test "a site just beyond a sealing fault can't dry the stage" with scenarios {
  expected = """
    Fault test, 2027-01-01 to 2027-05-11
    WET stages: 1 of 1.

    Stages (levels in m)
    stage     start       end         floor  target  highest water  on
    95 bench  2027-04-11  2027-05-11  95.00   93.00         100.00  2027-04-11  WET by 7.00 m, in 1 of 1 cell

    Pumps (2 owned, at most 0 running)
    none

    Neighbors' wells (m)
    well     at start  greatest fall  on  due to pumps  on
    Glenroy    100.00           0.00  -           0.00  -

    Water balance (ML)
    recharge          0.000000
    in across edges   0.000000
    out across edges  0.000000
    pumped            0.000000
    storage change    0.000000
    mismatch          0.000000
    tolerance         0.001000

    """
  mine = Mine {
    ..basin,
    faults: [Fault { line: northward(370.0) }],
    sites: [Site { ..basin_site, at: (390.0, 250.0) }],
    wells: [Well { name: "Glenroy", at: (550.0, 250.0) }],
  }

  expect forecast_for(mine) == CommandResult { exit_code: 1, stdout: expected }
}

test "a well just inside a sealing fault falls with the pit" with scenarios {
  expected = """
    Fault test, 2027-01-01 to 2027-05-11
    Every stage is dry.

    Stages (levels in m)
    stage     start       end         floor  target  highest water  on
    95 bench  2027-04-11  2027-05-11  95.00   93.00          92.71  2027-04-11  dry

    Pumps (2 owned, at most 1 running)
    site  added for  start       stop        pumped ML  first L/s  last L/s
    DW1   95 bench   2027-03-02  2027-05-11    120.960       20.0      20.0

    Neighbors' wells (m)
    well       at start  greatest fall  on          due to pumps  on
    Glenroy      100.00          11.60  2027-05-11         11.60  2027-05-11  still growing
    Kurrajong    100.00           0.00  -                   0.00  -

    Water balance (ML)
    recharge             0.000000
    in across edges      0.000000
    out across edges     0.000000
    pumped            -120.960000
    storage change    -120.960000
    mismatch             0.000000
    tolerance            0.001121

    """
  mine = Mine {
    ..basin,
    faults: [Fault { line: northward(440.0) }],
    wells: [
      Well { name: "Glenroy", at: (410.0, 250.0) },
      Well { name: "Kurrajong", at: (460.0, 250.0) },
    ],
  }

  expect forecast_for(mine) == CommandResult { stdout: expected }
}

test "a site just inside a sealing fault dries the stage, and spares the far side" with scenarios {
  expected = """
    Fault test, 2027-01-01 to 2027-05-11
    Every stage is dry.

    Stages (levels in m)
    stage     start       end         floor  target  highest water  on
    95 bench  2027-04-11  2027-05-11  95.00   93.00          92.12  2027-04-11  dry

    Pumps (2 owned, at most 1 running)
    site  added for  start       stop        pumped ML  first L/s  last L/s
    DW1   95 bench   2027-03-02  2027-05-11    120.960       20.0      20.0

    Neighbors' wells (m)
    well       at start  greatest fall  on  due to pumps  on
    Kurrajong    100.00           0.00  -           0.00  -

    Water balance (ML)
    recharge             0.000000
    in across edges      0.000000
    out across edges     0.000000
    pumped            -120.960000
    storage change    -120.960000
    mismatch             0.000000
    tolerance            0.001121

    """
  mine = Mine {
    ..basin,
    faults: [Fault { line: northward(440.0) }],
    sites: [Site { ..basin_site, at: (420.0, 250.0) }],
    wells: [Well { name: "Kurrajong", at: (550.0, 250.0) }],
  }

  expect forecast_for(mine) == CommandResult { stdout: expected }
}

test "wells on each side of a leaky fault get their own side's fall" with scenarios {
  expected = """
    Fault test, 2027-01-01 to 2027-05-11
    Every stage is dry.

    Stages (levels in m)
    stage     start       end         floor  target  highest water  on
    95 bench  2027-04-11  2027-05-11  95.00   93.00          91.80  2027-04-11  dry

    Pumps (2 owned, at most 1 running)
    site  added for  start       stop        pumped ML  first L/s  last L/s
    DW1   95 bench   2027-02-20  2027-05-11    138.240       20.0      20.0

    Neighbors' wells (m)
    well       at start  greatest fall  on          due to pumps  on
    Glenroy      100.00          11.25  2027-05-11         11.25  2027-05-11  still growing
    Kurrajong    100.00           3.58  2027-05-11          3.58  2027-05-11  still growing

    Water balance (ML)
    recharge             0.000000
    in across edges      0.000000
    out across edges     0.000000
    pumped            -138.240000
    storage change    -138.239999
    mismatch             0.000001
    tolerance            0.001138

    """
  mine = Mine {
    ..basin,
    faults: [Fault { line: northward(370.0), leakage: 0.05 }],
    wells: [
      Well { name: "Glenroy", at: (360.0, 250.0) },
      Well { name: "Kurrajong", at: (390.0, 250.0) },
    ],
  }

  expect forecast_for(mine) == CommandResult { stdout: expected }
}

test "a fault through a cell's center parts the wells in that cell" with scenarios {
  expected = """
    Fault test, 2027-01-01 to 2027-05-11
    Every stage is dry.

    Stages (levels in m)
    stage     start       end         floor  target  highest water  on
    95 bench  2027-04-11  2027-05-11  95.00   93.00          92.11  2027-04-11  dry

    Pumps (2 owned, at most 1 running)
    site  added for  start       stop        pumped ML  first L/s  last L/s
    DW1   95 bench   2027-02-20  2027-05-11    138.240       20.0      20.0

    Neighbors' wells (m)
    well       at start  greatest fall  on          due to pumps  on
    Glenroy      100.00          10.97  2027-05-11         10.97  2027-05-11  still growing
    Kurrajong    100.00           0.00  -                   0.00  -

    Water balance (ML)
    recharge             0.000000
    in across edges      0.000000
    out across edges     0.000000
    pumped            -138.240000
    storage change    -138.239999
    mismatch             0.000001
    tolerance            0.001138

    """
  mine = Mine {
    ..basin,
    faults: [Fault { line: [(200.0, 0.0), (700.0, 500.0)] }],
    wells: [
      Well { name: "Glenroy", at: (425.0, 275.0) },
      Well { name: "Kurrajong", at: (475.0, 225.0) },
    ],
  }

  expect forecast_for(mine) == CommandResult { stdout: expected }
}

test "a fault that ends moves just the wells that it cuts off" with scenarios {
  expected = """
    Fault test, 2027-01-01 to 2027-05-11
    Every stage is dry.

    Stages (levels in m)
    stage     start       end         floor  target  highest water  on
    95 bench  2027-04-11  2027-05-11  95.00   93.00          92.07  2027-04-11  dry

    Pumps (2 owned, at most 1 running)
    site  added for  start       stop        pumped ML  first L/s  last L/s
    DW1   95 bench   2027-02-20  2027-05-11    138.240       20.0      20.0

    Neighbors' wells (m)
    well       at start  greatest fall  on          due to pumps  on
    Glenroy      100.00           6.41  2027-05-11          6.41  2027-05-11  still growing
    Yarrabee     100.00          11.03  2027-05-11         11.03  2027-05-11  still growing
    Kurrajong    100.00           4.05  2027-05-11          4.05  2027-05-11  still growing

    Water balance (ML)
    recharge             0.000000
    in across edges      0.000000
    out across edges     0.000000
    pumped            -138.240000
    storage change    -138.239999
    mismatch             0.000001
    tolerance            0.001138

    """
  mine = Mine {
    ..basin,
    faults: [Fault { line: [(440.0, -10.0), (440.0, 360.0)] }],
    wells: [
      Well { name: "Glenroy", at: (410.0, 450.0) },
      Well { name: "Yarrabee", at: (410.0, 200.0) },
      Well { name: "Kurrajong", at: (460.0, 150.0) },
    ],
  }

  expect forecast_for(mine) == CommandResult { stdout: expected }
}

test "a site can't dry a stage through the place where two sealing faults meet" with scenarios {
  (from, to) = each(((0.0, 300.0), (300.0, 0.0)), ((300.0, 0.0), (0.0, 300.0)))
  mine = Mine {
    ..basin,
    faults: [
      Fault { line: [from, to] },
      Fault { name: "F2", line: [(150.0, 150.0), (600.0, 150.0)] },
    ],
    sites: [Site { ..basin_site, at: (350.0, 50.0) }],
  }

  result = forecast_for(mine)
  expect result.exit_code == 1 and result.stdout.contains("  WET by 7.00 m, in 1 of 1 cell\n")
  expect result.stdout.contains("Pumps (2 owned, at most 0 running)\nnone\n")
}

test "a well on a fault's line is refused" with scenarios {
  mine = Mine {
    ..basin,
    faults: [Fault { line: northward(440.0) }],
    wells: [Well { name: "Glenroy", at: (440.0, 250.0) }],
  }

  expect forecast_for(mine) == bad_input(
    "project.json: well Glenroy is cut off from every nearby cell's center, with fault F1 in "
      + "its way; move it, or use smaller cells"
  )
}

test "a site that's squeezed between two faults is refused" with scenarios {
  mine = Mine {
    ..basin,
    faults: [Fault { line: northward(370.0) }, Fault { name: "F2", line: northward(430.0) }],
    sites: [Site { ..basin_site, at: (400.0, 250.0) }],
  }

  expect forecast_for(mine) == bad_input(
    "project.json: site DW1 is cut off from every nearby cell's center, with fault F2 in "
      + "its way; move it, or use smaller cells"
  )
}

test "a well on a held edge is refused" with scenarios {
  mine = Mine {
    ..basin,
    faults: [Fault { line: northward(400.0) }],
    held_edges: ["west"],
    wells: [
      Well { name: "Glenroy", at: (50.0, 250.0) },
      Well { name: "Kurrajong", at: (150.0, 350.0) },
    ],
  }

  expect forecast_for(mine)
    == bad_input("project.json: well Glenroy is on a held edge, where the level can't fall")
}

test "a standby bore beside the duty bore is refused" with scenarios {
  duty = Site { name: "Duty", at: (250.0, 250.0), intake_m: 90.0, capacity_l_per_s: 30.0 }
  mine = Mine {
    step_days: 10,
    pumps_owned: 2,
    cell_size: 100.0,
    columns: 5,
    rows: 5,
    permeability: :even(1.0),
    sites: [duty, Site { ..duty, name: "Standby", at: (252.0, 250.0) }],
    stages: [Stage { end: "2027-03-12", floor_m: 97.0, outline: box(100.0, 200.0, 100.0, 200.0) }],
  }

  expect forecast_for(mine) == bad_input(
    "project.json: sites Duty and Standby are less than a fifth of a cell apart; close one by "
      + "the date that the other opens, move one, or use smaller cells"
  )
}
