// Thin water on a sloping base.
import server/scenarios { CommandResult }
import ../main { forecast_for }
import ../mines { Mine, Stage, box }

// Water 5 m deep, on a base that rises 5 m in each cell toward the east.
const hillside = Mine {
  cell_size: 100.0,
  columns: 15,
  rows: 5,
  permeability: :even(10.0),
  base: :file("b.asc", rising_from(2.5)),
  initial_level: :file("h.asc", rising_from(7.5)),
  sites: [],
}

fn rising_from(first: F64) -> Text {
  List.filled_by(15, i => "{first + 5.0 * F64(i)} ").join("").repeat(5)
}

test "thin water on a slope passes what Darcy's law gives" with scenarios {
  expected = """
    t, 2027-01-01 to 2027-05-01
    Every stage is dry.

    Stages (levels in m)
    stage  start       end         floor  target  highest water  on
    G1     2027-03-02  2027-05-01  45.00   43.00          42.50  2027-03-02  dry

    Pumps (1 owned, at most 0 running)
    none

    Neighbors' wells (m)
    none

    Water balance (ML)
    recharge             0.000000
    in across edges    150.000000
    out across edges  -150.000000
    pumped               0.000000
    storage change       0.000000
    mismatch             0.000000
    tolerance            0.001300

    """
  mine = Mine {
    ..hillside,
    held_edges: ["west", "east"],
    stages: [Stage { floor_m: 45.0, outline: box(740.0, 760.0, 240.0, 260.0) }],
  }

  expect forecast_for(mine) == CommandResult { stdout: expected }
}

test "thin water that runs down a slope wets a stage at its foot" with scenarios {
  mine = Mine {
    ..hillside,
    held_edges: ["east"],
    stages: [Stage { floor_m: 26.0, outline: box(40.0, 60.0, 240.0, 260.0) }],
  }

  result = forecast_for(mine)
  expect result.exit_code == 1
  verdict = result.stdout.cut_text("WET by ").1 else panic("the stage is wet")
  expect verdict.cut(' ').0.to_float() is some(miss) and 5.5 <= miss <= 6.5
}
