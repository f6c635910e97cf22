// Which pumps are planned, and when they move.
import server/scenarios { CommandResult }
import ../main { forecast_for }
import ../mines { Fault, Licence, Mine, Place, Site, Stage, box, east_pit, two_pits }

test "a pump that later ones leave with nothing to draw isn't planned" with scenarios {
  // C is the strongest, so it's added first. But its intake is at the floor, and once the others
  // are running the water never reaches it.
  mine = Mine {
    margin_m: 0.0,
    pumps_owned: 3,
    cell_size: 100.0,
    columns: 4,
    permeability: :even(5.0),
    storage: :even(0.01),
    sites: [
      Site { name: "A", at: (50.0, 50.0), intake_m: 20.0, capacity_l_per_s: 1.0 },
      Site { name: "B", at: (80.0, 50.0), intake_m: 85.0, capacity_l_per_s: 1.0 },
      Site { name: "C", at: (150.0, 50.0), intake_m: 90.0, capacity_l_per_s: 5.0 },
    ],
    stages: [
      Stage {
        name: "Cut",
        start: "2027-01-31",
        end: "2027-04-01",
        floor_m: 90.0,
        outline: box(300.0, 400.0, 0.0, 100.0),
      },
    ],
  }

  result = forecast_for(mine)
  expect result.exit_code == 0
  expect result.stdout.contains("""
    Pumps (3 owned, at most 2 running)
    site  added for  start       stop        pumped ML  first L/s  last L/s
    B     Cut        2027-01-01  2027-04-01      2.592        1.0       0.0
    A     Cut        2027-01-01  2027-04-01      7.776        1.0       1.0

    """)
}

test "the only pump doesn't wait for its site to close before it moves" with scenarios {
  expected = """
    t, 2027-01-01 to 2027-07-30
    Every stage is dry.

    Stages (levels in m)
    stage  start       end         floor  target  highest water  on
    G1     2027-03-02  2027-05-01  92.00   90.00          89.63  2027-03-02  dry
    G2     2027-06-30  2027-07-30  92.00   90.00          89.63  2027-06-30  dry

    Pumps (1 owned, at most 1 running)
    site  added for  start       stop        pumped ML  first L/s  last L/s
    A     G1         2027-01-01  2027-03-02    103.680       20.0      20.0
    B     G2         2027-05-01  2027-07-30    155.520       20.0      20.0

    Neighbors' wells (m)
    none

    Water balance (ML)
    recharge             0.000000
    in across edges      0.000000
    out across edges     0.000000
    pumped            -259.200000
    storage change    -259.200000
    mismatch             0.000000
    tolerance            0.001259

    """
  closes = each("2027-03-02", "2027-05-04", "2027-06-30", "2027-07-29", "2028-01-01")
  mine = Mine {
    ..two_pits,
    sites: [Site { closes }, Site { name: "B", at: (600.0, 250.0) }],
    stages: [
      Stage {},
      Stage { name: "G2", start: "2027-06-30", end: "2027-07-30", outline: east_pit },
    ],
  }

  expect forecast_for(mine) == CommandResult { stdout: expected }
}

test "a later closing date doesn't prevent a move when the pump is turned down" with scenarios {
  closes = each("2027-04-01", "2027-05-31", "2028-01-01")
  both_pits: List<Place> = [(150.0, 150.0), (850.0, 150.0), (850.0, 350.0)]
  mine = Mine {
    ..two_pits,
    recharge: :even(200.0),
    faults: [Fault { ..two_pits.faults[0], leakage: 0.05 }],
    sites: [
      Site { at: (50.0, 250.0), capacity_l_per_s: 30.0, opens: "2027-01-31" },
      Site { name: "B", at: (660.0, 250.0), closes },
    ],
    stages: [
      Stage { start: "2027-04-01", end: "2027-04-01", floor_m: 90.0, outline: east_pit },
      Stage { name: "G2", start: "2027-05-31", end: "2027-05-31" },
      Stage {
        name: "G3",
        start: "2027-09-28",
        end: "2027-11-27",
        floor_m: 93.0,
        outline: both_pits,
      },
    ],
    licence: Licence { ml_per_year: [300.0] },
  }

  expect forecast_for(mine).exit_code == 0
}
