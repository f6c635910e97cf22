// Planning within a licence, with pumps that can only be turned down so far.
import server/scenarios { CommandResult }
import ../main { bad_input, forecast_for, run_with_history }
import ../mines { Licence, Mine, Site, Stage, Well }

const dw1 = Site { name: "DW1", capacity_l_per_s: 15.0 }
const dw2 = Site { name: "DW2", at: (400.0, 250.0), capacity_l_per_s: 14.0 }
const bench = Stage { name: "95 bench", start: "2027-01-31", end: "2027-02-10", floor_m: 95.0 }

// The bench needs 70 ML taken in the first 30 days, which takes both pumps.
const pit = Mine {
  name: "Least rate test",
  step_days: 10,
  pumps_owned: 2,
  sites: [dw1, dw2],
  stages: [bench],
  wells: [Well { name: "Glenroy", at: (450.0, 450.0) }],
  licence: Licence { ml_per_year: [72.0] },
}

test "where one pump is held at its least rate, the other is turned down further" with scenarios {
  expected = """
    Least rate test, 2027-01-01 to 2027-02-10
    Every stage is dry.

    Stages (levels in m)
    stage     start       end         floor  target  highest water  on
    95 bench  2027-01-31  2027-02-10  95.00   93.00          92.80  2027-01-31  dry

    Pumps (2 owned, at most 2 running)
    site  added for  start       stop        pumped ML  first L/s  last L/s
    DW1   95 bench   2027-01-01  2027-01-31     37.584       14.5      14.5
    DW2   95 bench   2027-01-01  2027-01-31     34.401       13.3      13.3

    Licence (ML)
    from        to          allowed  pumped   left  setting %
    2026-07-01  2027-07-01   72.000  71.985  0.015       94.8

    Neighbors' wells (m)
    well     at start  greatest fall  on          due to pumps  on
    Glenroy    100.00           7.20  2027-01-31          7.20  2027-01-31

    Water balance (ML)
    recharge            0.000000
    in across edges     0.000000
    out across edges    0.000000
    pumped            -71.985024
    storage change    -71.985024
    mismatch            0.000000
    tolerance           0.001072

    """
  mine = Mine { ..pit, sites: [Site { ..dw1, min_l_per_s: 14.5 }, dw2] }
  (result, history) = run_with_history(mine)
  expect result == CommandResult { stdout: expected }
  expect history.lines()[..2] == [
    "date,Glenroy level m,Glenroy due to pumps m,DW1 L/s,DW2 L/s",
    "2027-01-01,100.000,0.000,14.500,13.272",
  ]
}

test "a pump with one speed isn't turned down" with scenarios {
  expected = """
    Least rate test, 2027-01-01 to 2027-02-10
    Every stage is dry.

    Stages (levels in m)
    stage     start       end         floor  target  highest water  on
    95 bench  2027-01-31  2027-02-10  95.00   93.00          92.80  2027-01-31  dry

    Pumps (2 owned, at most 2 running)
    site  added for  start       stop        pumped ML  first L/s  last L/s
    DW1   95 bench   2027-01-01  2027-01-31     38.880       15.0      15.0
    DW2   95 bench   2027-01-01  2027-01-31     33.095       12.8      12.8

    Licence (ML)
    from        to          allowed  pumped   left  setting %
    2026-07-01  2027-07-01   72.000  71.975  0.025       91.2

    Neighbors' wells (m)
    well     at start  greatest fall  on          due to pumps  on
    Glenroy    100.00           7.20  2027-01-31          7.20  2027-01-31

    Water balance (ML)
    recharge            0.000000
    in across edges     0.000000
    out across edges    0.000000
    pumped            -71.974656
    storage change    -71.974656
    mismatch            0.000000
    tolerance           0.001072

    """
  mine = Mine {
    ..pit,
    sites: [Site { ..dw1, min_l_per_s: 15.0 }, Site { ..dw2, min_l_per_s: 0.0 }],
  }

  expect forecast_for(mine) == CommandResult { stdout: expected }
}

test "least rates that the setting doesn't reach change nothing" with scenarios {
  expected = """
    Least rate test, 2027-01-01 to 2027-02-10
    Every stage is dry.

    Stages (levels in m)
    stage     start       end         floor  target  highest water  on
    95 bench  2027-01-31  2027-02-10  95.00   93.00          92.81  2027-01-31  dry

    Pumps (2 owned, at most 2 running)
    site  added for  start       stop        pumped ML  first L/s  last L/s
    DW1   95 bench   2027-01-01  2027-01-31     37.208       14.4      14.4
    DW2   95 bench   2027-01-01  2027-01-31     34.728       13.4      13.4

    Licence (ML)
    from        to          allowed  pumped   left  setting %
    2026-07-01  2027-07-01   72.000  71.936  0.064       95.7

    Neighbors' wells (m)
    well     at start  greatest fall  on          due to pumps  on
    Glenroy    100.00           7.19  2027-01-31          7.19  2027-01-31

    Water balance (ML)
    recharge            0.000000
    in across edges     0.000000
    out across edges    0.000000
    pumped            -71.935776
    storage change    -71.935776
    mismatch            0.000000
    tolerance           0.001072

    """
  (first, second) = each((6.0, 5.5), (0.0, 0.0))
  mine = Mine {
    ..pit,
    sites: [Site { ..dw1, min_l_per_s: first }, Site { ..dw2, min_l_per_s: second }],
  }

  expect forecast_for(mine) == CommandResult { stdout: expected }
}

test "a pump is held at its least rate only in the year that would take it lower" with scenarios {
  expected = """
    Least rate test, 2027-01-02 to 2027-03-13
    Every stage is dry.

    Stages (levels in m)
    stage     start       end         floor  target  highest water  on
    95 bench  2027-03-03  2027-03-13  95.00   93.00          92.82  2027-03-03  dry

    Pumps (2 owned, at most 2 running)
    site  added for  start       stop        pumped ML  first L/s  last L/s
    DW1   95 bench   2027-01-02  2027-03-03     36.069        6.3       7.6
    DW2   95 bench   2027-01-02  2027-03-03     35.770        6.8       7.0

    Licence (ML)
    from        to          allowed  pumped    left  setting %
    2026-02-01  2027-02-01   34.000  33.996   0.004       83.1
    2027-02-01  2028-02-01  100.000  37.843  62.157      100.0

    Neighbors' wells (m)
    well     at start  greatest fall  on          due to pumps  on
    Glenroy    100.00           7.18  2027-03-03          7.18  2027-03-03

    Water balance (ML)
    recharge            0.000000
    in across edges     0.000000
    out across edges    0.000000
    pumped            -71.838835
    storage change    -71.838835
    mismatch            0.000000
    tolerance           0.001072

    """
  mine = Mine {
    ..pit,
    start: "2027-01-02",
    sites: [
      Site { ..dw1, capacity_l_per_s: 7.6 },
      Site { ..dw2, capacity_l_per_s: 7.0, min_l_per_s: 6.8 },
    ],
    stages: [Stage { ..bench, start: "2027-03-03", end: "2027-03-13" }],
    licence: Licence { ml_per_year: [34.0, 100.0], first_month: 2 },
  }

  expect forecast_for(mine) == CommandResult { stdout: expected }
}

test "without a licence, a least rate changes nothing" with scenarios {
  expected = """
    Least rate test, 2027-01-01 to 2027-02-10
    Every stage is dry.

    Stages (levels in m)
    stage     start       end         floor  target  highest water  on
    95 bench  2027-01-31  2027-02-10  95.00   93.00          92.48  2027-01-31  dry

    Pumps (2 owned, at most 2 running)
    site  added for  start       stop        pumped ML  first L/s  last L/s
    DW1   95 bench   2027-01-01  2027-02-10     51.840       15.0      15.0
    DW2   95 bench   2027-01-01  2027-02-10     48.384       14.0      14.0

    Neighbors' wells (m)
    well     at start  greatest fall  on          due to pumps  on
    Glenroy    100.00          10.02  2027-02-10         10.02  2027-02-10  still growing

    Water balance (ML)
    recharge             0.000000
    in across edges      0.000000
    out across edges     0.000000
    pumped            -100.224000
    storage change    -100.224000
    mismatch             0.000000
    tolerance            0.001100

    """
  mine = Mine {
    ..pit,
    sites: [Site { ..dw1, min_l_per_s: 15.0 }, Site { ..dw2, min_l_per_s: 7.0 }],
    licence: none,
  }

  expect forecast_for(mine) == CommandResult { stdout: expected }
}

test "a least rate that's above the capacity or below 0 is refused" with scenarios {
  rule = "needs a min_l_per_s from 0 up to its capacity_l_per_s"
  above = Mine { ..pit, sites: [Site { ..dw1, min_l_per_s: 15.1 }, dw2] }
  expect forecast_for(above) == bad_input("project.json: site DW1 {rule}")
  below = Mine { ..pit, sites: [dw1, Site { ..dw2, min_l_per_s: -1.0 }], licence: none }
  expect forecast_for(below) == bad_input("project.json: site DW2 {rule}")
}

fn one_speed_pumps_within(ml: F64) -> CommandResult {
  sites = pit.sites.map(site => Site { ..site, min_l_per_s: site.capacity_l_per_s })
  forecast_for(Mine { ..pit, sites, licence: Licence { ml_per_year: [ml] } })
}

test "the licence isn't exceeded for pumps that can't be turned down to it" with scenarios {
  // Both pumps for 30 days would dry the stage, with 75.168 ML.
  result = one_speed_pumps_within(72.0)
  expect result.exit_code == 1
  expect result.stdout.contains("\n2026-07-01  2027-07-01   72.000  63.072  8.928      100.0\n")
  expect one_speed_pumps_within(75.168).exit_code == 0
  expect one_speed_pumps_within(75.167999).exit_code == 1
  expect one_speed_pumps_within(0.0).stdout.contains("running)\nnone\n")
}

test "least rates wet no stage if the plan without them turns nothing down" with scenarios {
  expected = """
    t, 2027-01-01 to 2027-05-01
    Every stage is dry.

    Stages (levels in m)
    stage  start       end         floor  target  highest water  on
    G1     2027-04-01  2027-05-01  99.00   97.00          96.46  2027-05-01  dry

    Pumps (1 owned, at most 1 running)
    site  added for  start       stop        pumped ML  first L/s  last L/s
    A     G1         2027-01-31  2027-04-01     51.840       10.0      10.0

    Licence (ML)
    from        to          allowed  pumped   left  setting %
    2027-01-01  2028-01-01   60.000  51.840  8.160      100.0

    Neighbors' wells (m)
    none

    Water balance (ML)
    recharge           16.427105
    in across edges     0.000000
    out across edges    0.000000
    pumped            -51.840000
    storage change    -35.412895
    mismatch            0.000000
    tolerance           0.001068

    """
  mine = Mine {
    recharge: :even(200.0),
    sites: [
      Site { capacity_l_per_s: 10.0, min_l_per_s: 10.0 },
      Site { name: "B", at: (250.0, 250.0), capacity_l_per_s: 5.0, min_l_per_s: 5.0 },
    ],
    stages: [Stage { start: "2027-04-01", floor_m: 99.0 }],
    licence: Licence { ml_per_year: [60.0], first_month: 1 },
  }

  expect forecast_for(mine) == CommandResult { stdout: expected }
}

test "a one-speed pump runs for the whole steps that the licence allows, though its stage stays wet"
    with scenarios {
  expected = """
    t, 2027-01-01 to 2027-05-01
    WET stages: 1 of 1.

    Stages (levels in m)
    stage  start       end         floor  target  highest water  on
    G1     2027-03-02  2027-05-01  92.00   90.00          94.82  2027-03-02  WET by 4.82 m, in 1 of 1 cell

    Pumps (1 owned, at most 1 running)
    site  added for  start       stop        pumped ML  first L/s  last L/s
    A     G1         2027-01-31  2027-03-02     51.840       20.0      20.0

    Licence (ML)
    from        to          allowed  pumped   left  setting %
    2026-07-01  2027-07-01   60.000  51.840  8.160      100.0

    Neighbors' wells (m)
    none

    Water balance (ML)
    recharge            0.000000
    in across edges     0.000000
    out across edges    0.000000
    pumped            -51.840000
    storage change    -51.840000
    mismatch            0.000000
    tolerance           0.001052

    """
  mine = Mine { sites: [Site { min_l_per_s: 20.0 }], licence: Licence { ml_per_year: [60.0] } }

  expect forecast_for(mine) == CommandResult { exit_code: 1, stdout: expected }
}
