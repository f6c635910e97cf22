import random
import ../aquifer { Aquifer }
import ../exact { Frame, Tenths, center_of, compartments, far_from, random_place, turn }
import ../geometry { Point }
import ../mines { Mine, Stage, basin, basin_stage, tank }
import ../samples { spread }

test "a fault follows the same faces from either end, wherever the basin is on the map" (
  seed: u64,
) {
  var rng = random.new(seed)
  for _ in 0..40 {
    line = List.filled_by(rng.between(2, 4), _ => random_place(edit rng, beyond: 10))
    faces = Frame.all.map(frame => {
      (grid, points) = (frame.grid(), line.map(at => frame.point(at)))
      (Set.of(grid.faces_along(points)), Set.of(grid.faces_along(points.reversed())))
    })

    expect faces.all(((forward, backward)) => forward == faces[0].0 and backward == forward)
  }
}

test "no water passes between sealing faults where one ends on another" (seed: u64) {
  var rng = random.new(seed)
  for frame in Frame.all {
    for _ in 0..40 {
      joint = (rng.between(2, 10) * 5, rng.between(2, 8) * 5)
      (x, y) = (rng.between(-3, 3), rng.between(-3, 3))
      (back, on) = (far_from(joint, (-x, -y)), far_from(joint, (x, y)))
      tip = far_from(joint, (rng.between(-3, 3), rng.between(-3, 3)))
      if turn(back, on, tip) <= 0 { continue }  // The branch is to the main fault's left.

      lines: List<List<Tenths>> = [[back, on], [joint, tip]]
      var mine = frame.basin(lines)
      for edit fault in mine.faults {
        if rng.chance(0.5) { fault.line.reverse() }
      }

      ground = mine.load().aquifer

      // The faults part the basin into three blocks.
      var blocks = Map<Int, (Int, Int)>()
      for cell, number in compartments(ground) {
        side = turn(back, on, center_of(cell))
        block = (side, if side > 0 { turn(joint, tip, center_of(cell)) } else { 1 })
        if block.0 != 0 and block.1 != 0 { expect blocks.get_or_insert(number, block) == block }
      }
    }
  }
}

// A fault that's described by these keys, and as yet has no line.
fn described(leakage: F64? = none, width_m: F64? = none, permeability: F64? = none) -> mines.Fault {
  mines.Fault { line: [], leakage, width_m, permeability_m_per_day: permeability }
}

fn zone(width: F64, permeability: F64) -> mines.Fault { described(none, width, permeability) }

// Two cells, side by side or one above the other, with each of the faults on the face between them.
fn load_pair(size: F64, rock: (F64, F64), is_turned: Bool, faults: [mines.Fault]) -> Aquifer {
  (columns, rows) = if is_turned { (1, 2) } else { (2, 1) }
  line: List<Point> = [if is_turned { (0.0, size) } else { (size, 0.0) }, (size, size)]
  Mine {
    ..basin,
    cell_size: size,
    columns,
    rows,
    permeability: :file("rock.asc", "{rock.0} {rock.1}"),
    faults: faults.map(fault => mines.Fault { ..fault, line }),
    sites: [],
    stages: [Stage { ..basin_stage, outline: [(0.0, 0.0), (size, 0.0), (0.0, size)] }],
  }.load().aquifer
}

// Water crosses half of each cell and the fault in turn, so their resistances add up.
test "a fault's width and permeability add the same resistance on any grid" (seed: u64) {
  var rng = random.new(seed)
  (size, is_turned) = (spread(edit rng, 1.0, 1000.0), rng.chance(0.5))
  rock = (spread(edit rng, 1e-3, 1e3), spread(edit rng, 1e-3, 1e3))
  of_rock = size / 2.0 / rock.0 + size / 2.0 / rock.1
  var descriptions = List<mines.Fault>(), greatest = of_rock
  for _ in 0..rng.between(1, 3) {
    if rng.chance(0.7) {
      (width, permeability) = (spread(edit rng, 0.01, 100.0), spread(edit rng, 1e-6, 1e3))
      descriptions.push(zone(width, permeability))
      greatest = max(greatest, of_rock + width / permeability)
    } else {
      leakage = spread(edit rng, 1e-4, 1.0)
      descriptions.push(described(leakage: leakage))
      greatest = max(greatest, of_rock / leakage)
    }
  }

  ground = load_pair(size, rock, is_turned, descriptions)
  link = if is_turned { ground.north_links[0] } else { ground.east_links[0] }
  expect (size / link.conductance / greatest - 1.0).abs() < 1e-12
}

test "a sealing fault passes no water, however it's described and whatever shares its face" {
  seal =
    each(described(), described(leakage: 0.0), zone(5.0, 0.0), zone(5e-324, 0.0), zone(5.0, -0.0))
  leak = each(described(leakage: 1.0), zone(5.0, 1.0), zone(5e-324, 1e308), zone(1e308, 5e-324))
  rock = each((2.0, 3.0), (0.0, 3.0), (0.0, 0.0))
  ground = load_pair(0.1, rock, each(false, true), [leak, seal, leak])
  expect (ground.east_links[0].conductance, ground.north_links[0].conductance) == (0.0, 0.0)
}

test "a fault that's described in part, twice or out of range is refused by name" {
  in_part = "needs both width_m and permeability_m_per_day"
  twice = "can't have leakage with width_m or permeability_m_per_day"
  (fault, problem) = each(
    (described(width_m: 5.0), in_part),
    (described(permeability: 0.0), in_part),
    (described(leakage: 0.0, width_m: 5.0), twice),
    (described(leakage: 0.0, permeability: 0.0), twice),
    (zone(0.0, 1.0), "needs a width_m above 0"),
    (zone(-5.0, 0.0), "needs a width_m above 0"),
    (zone(5.0, -1.0), "needs a permeability_m_per_day of 0 or more"),
  )
  wall = mines.Fault { ..fault, name: "Wall", line: tank.faults[0].line }
  expect Mine { ..tank, faults: [wall] }.mistake() == "fault Wall {problem}"
}

test "a fault that separates no cells is refused" {
  wall = mines.Fault { ..tank.faults[0], line: [(1100.0, 4000.0), (1100.0, 4500.0)] }
  expect Mine { ..tank, faults: [wall] }.mistake()
    == "fault Wall doesn't pass between any two cells"
}
