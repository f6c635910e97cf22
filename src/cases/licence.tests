// Planning within a licence, with pumps that can be turned down as far as it needs.
import server/scenarios { CommandResult }
import ../main { bad_input, forecast_for, run_with_history }
import ../mines { Fault, Licence, Mine, Site, Stage, Well, east_pit, two_pits }

const bore = Site { name: "DW1" }
const bench = Stage { name: "95 bench", start: "2027-04-11", end: "2027-05-11", floor_m: 95.0 }

// The bench needs 70 ML taken before it starts.
const pit = Mine {
  name: "Licence test",
  step_days: 10,
  pumps_owned: 2,
  sites: [bore],
  stages: [bench],
  wells: [Well { name: "Glenroy", at: (450.0, 450.0) }],
}

test "what a water year leaves is carried into the next" with scenarios {
  expected = """
    Licence test, 2027-01-01 to 2029-03-01
    Every stage is dry.

    Stages (levels in m)
    stage     start       end         floor  target  highest water  on
    95 bench  2027-04-11  2027-05-11  95.00   93.00          92.92  2027-04-11  dry

    Pumps (2 owned, at most 1 running)
    site  added for  start       stop        pumped ML  first L/s  last L/s
    DW1   95 bench   2027-03-01  2027-04-11     70.848       20.0      20.0

    Licence (ML)
    from        to          allowed  pumped    left  setting %
    2026-03-01  2027-03-01   50.000   0.000  50.000          -
    2027-03-01  2028-03-01   75.000  70.848   4.152      100.0
    2028-03-01  2029-03-01   49.152   0.000  49.152          -

    Neighbors' wells (m)
    well     at start  greatest fall  on          due to pumps  on
    Glenroy    100.00           7.08  2027-04-11          7.08  2027-04-11

    Water balance (ML)
    recharge            0.000000
    in across edges     0.000000
    out across edges    0.000000
    pumped            -70.848000
    storage change    -70.848000
    mismatch            0.000000
    tolerance           0.001071

    """
  mine = Mine {
    ..pit,
    end: "2029-03-01",
    sites: [Site { ..bore, closes: "2027-04-11" }],
    licence: Licence { ml_per_year: [50.0, 45.0], first_month: 3, carry_over_ml: 30.0 },
  }

  expect forecast_for(mine) == CommandResult { stdout: expected }
}

test "a bore that's turned down still gives only what flows in" with scenarios {
  expected = """
    Licence test, 2027-01-01 to 2027-01-21
    Every stage is dry.

    Stages (levels in m)
    stage     start       end         floor  target  highest water  on
    95 bench  2027-01-21  2027-01-21  95.00   93.00          92.70  2027-01-21  dry

    Pumps (2 owned, at most 2 running)
    site  added for  start       stop        pumped ML  first L/s  last L/s
    DW1   95 bench   2027-01-01  2027-01-21     46.034       26.6      26.6
    DW2   95 bench   2027-01-01  2027-01-21     26.922       17.8      13.4

    Licence (ML)
    from        to          allowed  pumped   left  setting %
    2026-07-01  2027-07-01   73.000  72.956  0.044       88.8

    Neighbors' wells (m)
    well     at start  greatest fall  on          due to pumps  on
    Glenroy    100.00           7.30  2027-01-21          7.30  2027-01-21  still growing

    Water balance (ML)
    recharge            0.000000
    in across edges     0.000000
    out across edges    0.000000
    pumped            -72.955913
    storage change    -72.955913
    mismatch            0.000000
    tolerance           0.001073

    """
  mine = Mine {
    ..pit,
    sites: [
      Site { ..bore, capacity_l_per_s: 30.0 },
      Site { name: "DW2", at: (400.0, 250.0), intake_m: 86.0 },
    ],
    stages: [Stage { ..bench, start: "2027-01-21", end: "2027-01-21" }],
    licence: Licence { ml_per_year: [73.0] },
  }

  (result, history) = run_with_history(mine)
  expect result == CommandResult { stdout: expected }
  expect history.lines()[..2] == [
    "date,Glenroy level m,Glenroy due to pumps m,DW1 L/s,DW2 L/s",
    "2027-01-01,100.000,0.000,26.640,17.760",
  ]
}

test "a licence with a thirteenth month is refused" with scenarios {
  mine = Mine { ..pit, licence: Licence { ml_per_year: [80.0], first_month: 13 } }
  expect forecast_for(mine) == bad_input(`project.json: "licence.first_month": must be 1 to 12`)
}

test "a licence of nothing leaves the stage wet, even in the last year that has dates"
    with scenarios {
  mine = Mine {
    ..pit,
    start: "9999-01-01",
    stages: [Stage { ..bench, start: "9999-04-11", end: "9999-05-11" }],
    licence: Licence { ml_per_year: [0.0], first_month: 1 },
  }

  result = forecast_for(mine)
  expect result.exit_code == 1 and result.stdout.contains("running)\nnone\n")
  expect result.stdout.contains("\n9999-01-01  10000-01-01    0.000   0.000  0.000          -\n")
}

test "with a licence, a pump stops as soon as its stage can do without it" with scenarios {
  expected = """
    Licence test, 2027-01-01 to 2027-06-20
    Every stage is dry.

    Stages (levels in m)
    stage     start       end         floor  target  highest water  on
    95 bench  2027-04-11  2027-06-20  95.00   93.00          92.95  2027-06-20  dry

    Pumps (2 owned, at most 1 running)
    site  added for  start       stop        pumped ML  first L/s  last L/s
    DW1   95 bench   2027-01-31  2027-05-01    155.520       20.0      20.0

    Licence (ML)
    from        to          allowed   pumped     left  setting %
    2026-07-01  2027-07-01  500.000  155.520  344.480      100.0

    Neighbors' wells (m)
    well     at start  greatest fall  on          due to pumps  on
    Glenroy    100.00           9.55  2027-05-01         15.55  2027-05-01

    Water balance (ML)
    recharge            85.000000
    in across edges      0.000000
    out across edges     0.000000
    pumped            -155.520000
    storage change     -70.520000
    mismatch             0.000000
    tolerance            0.001241

    """
  mine = Mine {
    ..pit,
    recharge: :even(730.5),
    stages: [Stage { ..bench, end: "2027-06-20" }],
    licence: Licence { ml_per_year: [500.0] },
  }

  expect forecast_for(mine) == CommandResult { stdout: expected }
}

test "a run stops sooner, to spend the allowance before its stage" with scenarios {
  expected = """
    Licence test, 2027-01-01 to 2027-05-11
    Every stage is dry.

    Stages (levels in m)
    stage     start       end         floor  target  highest water  on
    95 bench  2027-04-11  2027-05-11  95.00   93.00          92.01  2027-04-11  dry

    Pumps (2 owned, at most 1 running)
    site  added for  start       stop        pumped ML  first L/s  last L/s
    DW1   95 bench   2027-02-20  2027-04-11     79.920       18.5      18.5

    Licence (ML)
    from        to          allowed  pumped   left  setting %
    2026-07-01  2027-07-01   80.000  79.920  0.080       92.5

    Neighbors' wells (m)
    well     at start  greatest fall  on          due to pumps  on
    Glenroy    100.00           7.99  2027-04-11          7.99  2027-04-11

    Water balance (ML)
    recharge            0.000000
    in across edges     0.000000
    out across edges    0.000000
    pumped            -79.920000
    storage change    -79.920000
    mismatch            0.000000
    tolerance           0.001080

    """
  mine = Mine { ..pit, licence: Licence { ml_per_year: [80.0] } }
  expect forecast_for(mine) == CommandResult { stdout: expected }
}

test "the licence isn't exceeded to dry a stage, but all of it may be taken" with scenarios {
  expected = """
    Licence test, 2027-01-01 to 2027-05-11
    WET stages: 1 of 1.

    Stages (levels in m)
    stage     start       end         floor  target  highest water  on
    95 bench  2027-04-11  2027-05-11  95.00   93.00          95.85  2027-04-11  WET by 2.86 m, in 1 of 1 cell

    Pumps (2 owned, at most 1 running)
    site  added for  start       stop        pumped ML  first L/s  last L/s
    DW1   95 bench   2027-03-12  2027-04-11     41.472       16.0      16.0

    Licence (ML)
    from        to          allowed  pumped   left  setting %
    2026-07-01  2027-07-01   41.472  41.472  0.000       80.0

    Neighbors' wells (m)
    well     at start  greatest fall  on          due to pumps  on
    Glenroy    100.00           4.15  2027-04-11          4.15  2027-04-11

    Water balance (ML)
    recharge            0.000000
    in across edges     0.000000
    out across edges    0.000000
    pumped            -41.472000
    storage change    -41.472000
    mismatch            0.000000
    tolerance           0.001041

    """
  mine = Mine { ..pit, licence: Licence { ml_per_year: [41.472] } }
  expect forecast_for(mine) == CommandResult { exit_code: 1, stdout: expected }
}

test "a run that spans two water years has a setting in each" with scenarios {
  expected = """
    Licence test, 2027-01-01 to 2028-09-01
    Every stage is dry.

    Stages (levels in m)
    stage     start       end         floor  target  highest water  on
    95 bench  2027-10-01  2028-03-01  95.00   93.00          89.93  2028-03-01  dry

    Pumps (2 owned, at most 1 running)
    site  added for  start       stop        pumped ML  first L/s  last L/s
    DW1   95 bench   2027-05-01  2027-08-29    206.938       19.9      20.0

    Licence (ML)
    from        to          allowed   pumped     left  setting %
    2026-07-01  2027-07-01  105.000  104.986    0.014       99.6
    2027-07-01  2028-07-01  105.000  101.952    3.048      100.0
    2028-07-01  2029-07-01  105.000    0.000  105.000          -

    Neighbors' wells (m)
    well     at start  greatest fall  on          due to pumps  on
    Glenroy    100.00          14.69  2027-08-29         20.69  2027-08-29

    Water balance (ML)
    recharge           152.250000
    in across edges      0.000000
    out across edges     0.000000
    pumped            -206.938368
    storage change     -54.688368
    mismatch             0.000000
    tolerance            0.001359

    """
  mine = Mine {
    ..pit,
    end: "2028-09-01",
    step_days: 30,
    recharge: :even(365.25),
    stages: [Stage { ..bench, start: "2027-10-01", end: "2028-03-01" }],
    licence: Licence { ml_per_year: [105.0] },
  }

  expect forecast_for(mine) == CommandResult { stdout: expected }
}

test "a new pump starts later than it could, to spare an earlier stage" with scenarios {
  expected = """
    Licence test, 2027-01-01 to 2027-06-20
    Every stage is dry.

    Stages (levels in m)
    stage  start       end         floor  target  highest water  on
    West   2027-04-11  2027-04-21  95.00   93.00          92.01  2027-04-11  dry
    East   2027-06-10  2027-06-20  95.00   93.00          92.01  2027-06-10  dry

    Pumps (2 owned, at most 1 running)
    site  added for  start       stop        pumped ML  first L/s  last L/s
    DW1   West       2027-02-20  2027-04-11     79.920       18.5      18.5
    DW2   East       2027-04-21  2027-06-10     79.920       18.5      18.5

    Licence (ML)
    from        to          allowed   pumped   left  setting %
    2026-07-01  2027-07-01  160.000  159.840  0.160       92.5

    Neighbors' wells (m)
    well     at start  greatest fall  on          due to pumps  on
    Glenroy    100.00           7.99  2027-04-11          7.99  2027-04-11

    Water balance (ML)
    recharge             0.000000
    in across edges      0.000000
    out across edges     0.000000
    pumped            -159.840000
    storage change    -159.840000
    mismatch             0.000000
    tolerance            0.001160

    """
  mine = Mine {
    ..pit,
    columns: 2,
    faults: [Fault { line: [(500.0, -10.0), (500.0, 510.0)] }],
    sites: [Site { ..bore, opens: "2027-02-20" }, Site { name: "DW2", at: (900.0, 250.0) }],
    stages: [
      Stage { ..bench, name: "West", end: "2027-04-21" },
      Stage { ..bench, name: "East", start: "2027-06-10", end: "2027-06-20", outline: east_pit },
    ],
    licence: Licence { ml_per_year: [160.0] },
  }

  expect forecast_for(mine) == CommandResult { stdout: expected }
}

test "a pump runs on for a later stage, where a move to a weak site leaves it wet" with scenarios {
  expected = """
    t, 2027-01-01 to 2027-07-30
    Every stage is dry.

    Stages (levels in m)
    stage  start       end         floor  target  highest water  on
    G1     2027-03-02  2027-05-01  92.00   90.00          89.63  2027-03-02  dry
    G2     2027-06-30  2027-07-30  81.00   79.00          74.08  2027-06-30  dry

    Pumps (1 owned, at most 1 running)
    site  added for  start       stop        pumped ML  first L/s  last L/s
    A     G1         2027-01-01  2027-05-31    259.200       20.0      20.0

    Licence (ML)
    from        to          allowed   pumped    left  setting %
    2026-10-01  2027-10-01  300.000  259.200  40.800      100.0

    Neighbors' wells (m)
    none

    Water balance (ML)
    recharge             0.000000
    in across edges      0.000000
    out across edges     0.000000
    pumped            -259.200000
    storage change    -259.200000
    mismatch             0.000000
    tolerance            0.001259

    """
  mine = Mine {
    sites: [Site {}, Site { name: "B", at: (400.0, 250.0), capacity_l_per_s: 3.0 }],
    stages: [Stage {}, Stage { name: "G2", start: "2027-06-30", end: "2027-07-30", floor_m: 81.0 }],
    licence: Licence { ml_per_year: [300.0], first_month: 10 },
  }

  expect forecast_for(mine) == CommandResult { stdout: expected }
}

test "a licence wets no stage if the plan with no licence fits it" with scenarios {
  expected = """
    t, 2027-01-01 to 2027-05-31
    Every stage is dry.

    Stages (levels in m)
    stage  start       end          floor  target  highest water  on
    G1     2027-03-02  2027-05-01  100.00   98.00          97.41  2027-03-02  dry
    G2     2027-05-01  2027-05-31   94.00   92.00          89.63  2027-05-01  dry

    Pumps (1 owned, at most 1 running)
    site  added for  start       stop        pumped ML  first L/s  last L/s
    C     G1         2027-01-01  2027-03-02     25.920        5.0       5.0
    A     G2         2027-03-02  2027-05-01    103.680       20.0      20.0

    Licence (ML)
    from        to          allowed   pumped    left  setting %
    2027-01-01  2028-01-01  190.000  129.600  60.400      100.0

    Neighbors' wells (m)
    none

    Water balance (ML)
    recharge             0.000000
    in across edges      0.000000
    out across edges     0.000000
    pumped            -129.600000
    storage change    -129.600000
    mismatch             0.000000
    tolerance            0.001130

    """
  mine = Mine {
    ..two_pits,
    sites: [
      Site { at: (600.0, 250.0) },
      Site { name: "B", at: (750.0, 250.0), capacity_l_per_s: 5.0 },
      Site { name: "C", at: (400.0, 250.0), intake_m: 90.0, capacity_l_per_s: 5.0 },
    ],
    stages: [
      Stage { floor_m: 100.0 },
      Stage {
        name: "G2",
        start: "2027-05-01",
        end: "2027-05-31",
        floor_m: 94.0,
        outline: east_pit,
      },
    ],
    licence: Licence { ml_per_year: [190.0], first_month: 1 },
  }

  expect forecast_for(mine) == CommandResult { stdout: expected }
}
