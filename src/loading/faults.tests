import random
import ../exact { Frame, Tenths, center_of, compartments, far_from, random_place, turn }

test "a fault follows the same faces from either end, wherever the basin is on the map" (
  seed: u64,
) {
  var rng = random.new(seed)
  for _ in 0..40 {
    line = List.filled_by(rng.between(2, 4), _ => random_place(edit rng, beyond: 10))
    faces = Frame.all.map(frame => {
      (grid, points) = (frame.grid(), line.map(at => frame.point(at)))
      (Set.of(grid.faces_along(points)), Set.of(grid.faces_along(points.reversed())))
    })

    expect faces.all(((forward, backward)) => forward == faces[0].0 and backward == forward)
  }
}

test "no water passes between sealing faults where one ends on another" (seed: u64) {
  var rng = random.new(seed)
  for frame in Frame.all {
    for _ in 0..40 {
      joint = (rng.between(2, 10) * 5, rng.between(2, 8) * 5)
      (x, y) = (rng.between(-3, 3), rng.between(-3, 3))
      (back, on) = (far_from(joint, (-x, -y)), far_from(joint, (x, y)))
      tip = far_from(joint, (rng.between(-3, 3), rng.between(-3, 3)))
      if turn(back, on, tip) <= 0 { continue }  // The branch is to the main fault's left.

      lines: List<List<Tenths>> = [[back, on], [joint, tip]]
      var mine = frame.basin(lines)
      for edit fault in mine.faults {
        if rng.chance(0.5) { fault.line.reverse() }
      }

      ground = mine.load().aquifer

      // The faults part the basin into three blocks.
      var blocks = Map<Int, (Int, Int)>()
      for cell, number in compartments(ground) {
        side = turn(back, on, center_of(cell))
        block = (side, if side > 0 { turn(joint, tip, center_of(cell)) } else { 1 })
        if block.0 != 0 and block.1 != 0 { expect blocks.get_or_insert(number, block) == block }
      }
    }
  }
}
