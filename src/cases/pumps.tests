// Which pumps are planned, and when they move.
import server/scenarios { CommandResult }
import ../geometry { Point }
import ../main { forecast_for }
import ../mines { Fault, Licence, Mine, Site, Stage, box, east_pit, two_pits }

test "a pump that later ones leave with nothing to draw isn't planned" with scenarios {
  // C is the strongest, so it's added first. But its intake is at the floor, and once the others
  // are running the water never reaches it.
  mine = Mine {
    margin_m: 0.0,
    pumps_owned: 3,
    cell_size: 100.0,
    columns: 4,
    permeability: :even(5.0),
    storage: :even(0.01),
    sites: [
      Site { name: "A", at: (50.0, 50.0), intake_m: 20.0, capacity_l_per_s: 1.0 },
      Site { name: "B", at: (80.0, 50.0), intake_m: 85.0, capacity_l_per_s: 1.0 },
      Site { name: "C", at: (150.0, 50.0), intake_m: 90.0, capacity_l_per_s: 5.0 },
    ],
    stages: [
      Stage {
        name: "Cut",
        start: "2027-01-31",
        end: "2027-04-01",
        floor_m: 90.0,
        outline: box(300.0, 400.0, 0.0, 100.0),
      },
    ],
  }

  result = forecast_for(mine)
  expect result.exit_code == 0
  expect result.stdout.contains("""
    Pumps (3 owned, at most 2 running)
    site  added for  start       stop        pumped ML  first L/s  last L/s
    B     Cut        2027-01-01  2027-04-01      2.592        1.0       0.0
    A     Cut        2027-01-01  2027-04-01      7.776        1.0       1.0

    """)
}

test "the only pump doesn't wait for its site to close before it moves" with scenarios {
  expected = """
    t, 2027-01-01 to 2027-07-30
    Every stage is dry.

    Stages (levels in m)
    stage  start       end         floor  target  highest water  on
    G1     2027-03-02  2027-05-01  92.00   90.00          89.63  2027-03-02  dry
    G2     2027-06-30  2027-07-30  92.00   90.00          89.63  2027-06-30  dry

    Pumps (1 owned, at most 1 running)
    site  added for  start       stop        pumped ML  first L/s  last L/s
    A     G1         2027-01-01  2027-03-02    103.680       20.0      20.0
    B     G2         2027-05-01  2027-07-30    155.520       20.0      20.0

    Neighbors' wells (m)
    none

    Water balance (ML)
    recharge             0.000000
    in across edges      0.000000
    out across edges     0.000000
    pumped            -259.200000
    storage change    -259.200000
    mismatch             0.000000
    tolerance            0.001259

    """
  closes = each("2027-03-02", "2027-05-04", "2027-06-30", "2027-07-29", "2028-01-01")
  mine = Mine {
    ..two_pits,
    sites: [Site { closes }, Site { name: "B", at: (600.0, 250.0) }],
    stages: [
      Stage {},
      Stage { name: "G2", start: "2027-06-30", end: "2027-07-30", outline: east_pit },
    ],
  }

  expect forecast_for(mine) == CommandResult { stdout: expected }
}

test "a later closing date doesn't prevent a move when the pump is turned down" with scenarios {
  closes = each("2027-04-01", "2027-05-31", "2028-01-01")
  both_pits: List<Point> = [(150.0, 150.0), (850.0, 150.0), (850.0, 350.0)]
  mine = Mine {
    ..two_pits,
    recharge: :even(200.0),
    faults: [Fault { ..two_pits.faults[0], leakage: 0.05 }],
    sites: [
      Site { at: (50.0, 250.0), capacity_l_per_s: 30.0, opens: "2027-01-31" },
      Site { name: "B", at: (660.0, 250.0), closes },
    ],
    stages: [
      Stage { start: "2027-04-01", end: "2027-04-01", floor_m: 90.0, outline: east_pit },
      Stage { name: "G2", start: "2027-05-31", end: "2027-05-31" },
      Stage {
        name: "G3",
        start: "2027-09-28",
        end: "2027-11-27",
        floor_m: 93.0,
        outline: both_pits,
      },
    ],
    licence: Licence { ml_per_year: [300.0] },
  }

  expect forecast_for(mine).exit_code == 0
}

test "a later stage brings an earlier one's pump forward, in place of a second pump"
    with scenarios {
  expected = """
    t, 2027-01-01 to 2027-06-30
    Every stage is dry.

    Stages (levels in m)
    stage  start       end         floor  target  highest water  on
    G1     2027-05-01  2027-05-31  97.00   95.00          84.45  2027-05-01  dry
    G2     2027-05-31  2027-06-30  82.00   80.00          79.26  2027-05-31  dry

    Pumps (2 owned, at most 1 running)
    site  added for  start       stop        pumped ML  first L/s  last L/s
    A     G1         2027-01-31  2027-06-30    259.200       20.0      20.0

    Neighbors' wells (m)
    none

    Water balance (ML)
    recharge             0.000000
    in across edges      0.000000
    out across edges     0.000000
    pumped            -259.200000
    storage change    -259.200000
    mismatch             0.000000
    tolerance            0.001259

    """
  mine = Mine {
    pumps_owned: 2,
    sites: [Site {}, Site { name: "B", at: (400.0, 250.0), capacity_l_per_s: 10.0 }],
    stages: [
      Stage { start: "2027-05-01", end: "2027-05-31", floor_m: 97.0 },
      Stage { name: "G2", start: "2027-05-31", end: "2027-06-30", floor_m: 82.0 },
    ],
  }

  expect forecast_for(mine) == CommandResult { stdout: expected }
}

test "a pump goes on from a bore to the one that replaces it" with scenarios {
  expected = """
    t, 2027-01-01 to 2027-05-31
    Every stage is dry.

    Stages (levels in m)
    stage  start       end         floor  target  highest water  on
    G1     2027-05-01  2027-05-31  83.00   81.00          79.26  2027-05-01  dry

    Pumps (1 owned, at most 1 running)
    site  added for  start       stop        pumped ML  first L/s  last L/s
    New   G1         2027-03-02  2027-05-31    155.520       20.0      20.0
    Old   G1         2027-01-01  2027-03-02    103.680       20.0      20.0

    Neighbors' wells (m)
    none

    Water balance (ML)
    recharge             0.000000
    in across edges      0.000000
    out across edges     0.000000
    pumped            -259.200000
    storage change    -259.200000
    mismatch             0.000000
    tolerance            0.001259

    """
  mine = Mine {
    sites: [Site { name: "Old", closes: "2027-03-02" }, Site { name: "New", opens: "2027-03-02" }],
    stages: [Stage { start: "2027-05-01", end: "2027-05-31", floor_m: 83.0 }],
  }

  expect forecast_for(mine) == CommandResult { stdout: expected }
}

test "the only pump dries a later stage first, if that one's site closes early" with scenarios {
  expected = """
    t, 2027-01-01 to 2027-07-30
    Every stage is dry.

    Stages (levels in m)
    stage  start       end         floor  target  highest water  on
    G1     2027-05-01  2027-05-31  92.00   90.00          89.63  2027-05-01  dry
    G2     2027-06-30  2027-07-30  92.00   90.00          89.63  2027-06-30  dry

    Pumps (1 owned, at most 1 running)
    site  added for  start       stop        pumped ML  first L/s  last L/s
    A     G1         2027-03-02  2027-07-30    259.200       20.0      20.0
    B     G2         2027-01-01  2027-03-02    103.680       20.0      20.0

    Neighbors' wells (m)
    none

    Water balance (ML)
    recharge             0.000000
    in across edges      0.000000
    out across edges     0.000000
    pumped            -362.880000
    storage change    -362.880000
    mismatch             0.000000
    tolerance            0.001363

    """
  mine = Mine {
    ..two_pits,
    sites: [Site {}, Site { name: "B", at: (600.0, 250.0), closes: "2027-03-02" }],
    stages: [
      Stage { start: "2027-05-01", end: "2027-05-31" },
      Stage { name: "G2", start: "2027-06-30", end: "2027-07-30", outline: east_pit },
    ],
  }

  expect forecast_for(mine) == CommandResult { stdout: expected }
}

test "a bore in tight rock gives only what flows in, and its stage keeps it" with scenarios {
  expected = """
    t, 2027-01-01 to 2027-05-01
    WET stages: 1 of 1.

    Stages (levels in m)
    stage  start       end         floor  target  highest water  on
    G1     2027-03-02  2027-05-01  92.00   90.00          99.41  2027-03-02  WET by 9.42 m, in 1 of 1 cell

    Pumps (1 owned, at most 1 running)
    site  added for  start       stop        pumped ML  first L/s  last L/s
    A     G1         2027-01-01  2027-05-01     11.395        1.2       1.0

    Neighbors' wells (m)
    none

    Water balance (ML)
    recharge            0.000000
    in across edges     0.000000
    out across edges    0.000000
    pumped            -11.395270
    storage change    -11.395270
    mismatch            0.000000
    tolerance           0.001011

    """
  mine = Mine {
    permeability: :even(0.1),
    sites: [Site { intake_m: 90.0, capacity_l_per_s: 30.0, diameter_m: 0.6 }],
  }

  expect forecast_for(mine) == CommandResult { exit_code: 1, stdout: expected }
}
