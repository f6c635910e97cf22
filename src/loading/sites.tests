import ../exact { Frame }
import ../mines { date_after }

type SiteDay = Int where -3 <= it <= 3

// A site near the corner of four cells, and the days on which it opens and closes.
data Sketch {
  east: Int where 18 <= it <= 22,
  north: Int where 18 <= it <= 22,
  opens: SiteDay?,
  closes: SiteDay?,
}

fn Sketch.is_open(self, day: Int) -> Bool { (@opens else day) <= day < (@closes else day + 1) }

test "sites are refused just if two are under a fifth of a cell apart and open on one day" (
  drawn: [Sketch; 4],
) {
  frame = each(Frame.all)
  days = List.filled_by(9, i => i - 4)
  sketches = drawn[..each(2..5)].filter(sketch => days.any(day => sketch.is_open(day)))
  var mine = frame.basin([]), clashes = List<Text>()
  mine.sites = List.filled_by(sketches.size, i => mines.Site {
    ..frame.site((sketches[i].east, sketches[i].north)),
    name: "S{i}",
    opens: sketches[i].opens.map(days_in => date_after(days_in)),
    closes: sketches[i].closes.map(days_in => date_after(days_in)),
  })

  for j, b in sketches {
    for i, a in sketches[..j] {
      is_close = (a.east - b.east).pow(2) + (a.north - b.north).pow(2) < 4
      if is_close and days.any(day => a.is_open(day) and b.is_open(day)) {
        clashes.push("sites S{i} and S{j} are less than a fifth of a cell apart")
      }
    }
  }

  _ = mine.load() catch e {
    expect clashes.any(clash => e.message.starts_with(clash))
    return
  }

  expect clashes.is_empty()
}
