import random
import ./exact { Frame, Tenths, compartments, meets }
import ./mines { Fault, Mine, basin }

test "faults are refused just if an exact model finds a loose end that would be closed" (
  seed: u64,
) {
  var rng = random.new(seed)
  for frame in Frame.all {
    for _ in 0..20 {
      var lines = frame.random_lines(edit rng, rng.between(1, 5))
      for edit line in lines {
        if line.size < 4 and rng.chance(0.3) { line.push(line[rng.below(line.size)]) }
      }

      var mine = frame.basin(lines)
      for edit fault in mine.faults { fault.leakage = F64(rng.below(3)) / 2.0 }
      lost = frame.lost_openings(lines)
      _ = mine.load() catch e {
        expect lost.any(start => e.message.starts_with(start))
        continue
      }

      expect lost.is_empty()
    }
  }
}

test "water gets around any accepted faults that run north and leave a way between them" (
  seed: u64,
) {
  var rng = random.new(seed)
  for frame in Frame.all {
    for _ in 0..20 {
      (south, north) = (rng.between(20, 40), rng.between(20, 40))
      var lines: List<List<Tenths>> = [[(south, 0), (south, rng.between(6, 49))]]
      tip = (north, rng.between(1, 44))
      top = (north, 50)
      if rng.chance(0.8) and not meets(tip, top, lines[0]) { lines.push([tip, top]) }
      mine = Mine { ..frame.basin(lines), sites: [frame.site((5, 5))] }
      project = mine.load() catch e {
        expect e.message.ends_with("extend the line, or use smaller cells")
        continue
      }

      expect Set.of(compartments(project.aquifer)).size == 1
    }
  }
}

// Each line, and whether it closes a ring.
const lines_by_the_border: List<(List<Point>, Bool)> = [
  ([(400.0, 480.0), (300.0, 300.0), (500.0, 300.0), (400.0, 480.0)], true),
  (
    [
      (400.0, 480.0),
      (300.0, 400.0),
      (500.0, 200.0),
      (300.0, 200.0),
      (500.0, 400.0),
      (400.0, 480.0),
    ],
    true,
  ),
  ([(600.0, 480.0), (300.0, 480.0), (300.0, 300.0), (400.0, 300.0), (400.0, 480.0)], true),
  ([(600.0, 480.0), (300.0, 480.0), (300.0, 300.0), (400.0, 300.0), (400.0, 479.0)], false),
  ([(400.0, 0.0), (400.0, 480.0), (400.0, 480.0), (400.0, 480.0)], false),
  ([(400.0, 0.0), (400.0, 490.0), (400.0, 485.0), (400.0, 480.0)], false),
  ([(400.0, 480.0), (400.0, 300.0), (500.0, 200.0), (400.0, 300.0), (400.0, 480.0)], false),
]

test "an end beside the border is accepted if it closes a ring, and not if it only turns back" {
  (line, is_ring) = each(lines_by_the_border)
  message = Mine { ..basin, faults: [Fault { line }] }.mistake() else "accepted"
  expect message.starts_with(if is_ring { "accepted" } else { "fault F1 ends at (400, 4" })
}
