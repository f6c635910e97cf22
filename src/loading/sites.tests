import ../exact { Frame }
import ../mines { Fault, Licence, Mine, date_after, held_tank, tank }

test "a site that can't be used is refused" {
  var mine = copy held_tank
  mine.sites[0].at = (5050.0, 1150.0)
  expect mine.mistake() == "site B1 is off the grid, at (5050, 1150)"
  mine.sites[0].at = (1050.0, 5050.0)
  expect mine.mistake() == "site B1 is on a held edge, where the level can't fall"

  wide = mines.Site { ..tank.sites[0], diameter_m: 21.0 }
  expect Mine { ..tank, sites: [wide] }.mistake()
    == "site B1 has a diameter_m of over a fifth of the cell size"
  never_open = mines.Site { ..tank.sites[0], opens: "2027-01-05", closes: "2027-01-05" }
  expect Mine { ..tank, sites: [never_open] }.mistake() == "site B1 has to open before it closes"
}

fn held_tank_with(wall_easting: F64, site_easting: F64) -> Mine {
  Mine {
    ..held_tank,
    faults: [Fault { line: [(wall_easting, 4000.0), (wall_easting, 6000.0)] }],
    sites: [mines.Site { ..tank.sites[0], at: (site_easting, 5050.0) }],
  }
}

test "a site beside a fault has the rock and the edge of the cell that it lands in" {
  // The fault leaves the middle cell's center to its west, so a site to its east takes cell 2.
  east = held_tank_with(wall_easting: 1160.0, site_easting: 1180.0)
  bore = east.load().sites[0].bore
  expect (bore.cell, bore.base) == (2, 2.0)
  expect Mine { ..east, held_edges: ["east"] }.mistake()
    == "site B1 is on a held edge, where the level can't fall"

  // This one is in the held cell, but cut off from its center.
  expect held_tank_with(wall_easting: 1060.0, site_easting: 1080.0).load().sites[0].bore.cell == 1
}

test "a site's least rate is 0 by default, and may be anything up to its capacity" {
  expect tank.load().sites[0].bore.least_rate == 0.0
  (value, rate) = each(("0", 0.0), ("-0.0", 0.0), ("2.5", 216.0), ("10", 864.0))
  expect tank.with_json("sites.0.min_l_per_s", value).load().sites[0].bore.least_rate == rate
}

test "any other least rate is refused, naming the key, with or without a licence" {
  value =
    each("-1", "-1e-300", "10.000000000000002", "1e999", "null", `"5"`, `"NaN"`, "[5]", "true")
  var mine = tank.with_json("sites.0.min_l_per_s", value)
  if each(false, true) { mine.licence = Licence { ml_per_year: [80.0] } }
  expect mine.mistake() is some(message) and message.contains("min_l_per_s")
}

type SiteDay = Int where -3 <= it <= 3

// A site near the corner of four cells, and the days on which it opens and closes.
data Sketch {
  east: Int where 18 <= it <= 22,
  north: Int where 18 <= it <= 22,
  opens: SiteDay?,
  closes: SiteDay?,
}

fn Sketch.is_open(self, day: Int) -> Bool { (@opens else day) <= day < (@closes else day + 1) }

test "sites are refused just if two are under a fifth of a cell apart and open on one day" (
  drawn: [Sketch; 4],
) {
  frame = each(Frame.all)
  days = List.filled_by(9, i => i - 4)
  sketches = drawn[..each(2..5)].filter(sketch => days.any(day => sketch.is_open(day)))
  var mine = frame.basin([]), clashes = List<Text>()
  mine.sites = List.filled_by(sketches.size, i => mines.Site {
    ..frame.site((sketches[i].east, sketches[i].north)),
    name: "S{i}",
    opens: sketches[i].opens.map(days_in => date_after(days_in)),
    closes: sketches[i].closes.map(days_in => date_after(days_in)),
  })

  for j, b in sketches {
    for i, a in sketches[..j] {
      is_close = (a.east - b.east).pow(2) + (a.north - b.north).pow(2) < 4
      if is_close and days.any(day => a.is_open(day) and b.is_open(day)) {
        clashes.push("sites S{i} and S{j} are less than a fifth of a cell apart")
      }
    }
  }

  _ = mine.load() catch e {
    expect clashes.any(clash => e.message.starts_with(clash))
    return
  }

  expect clashes.is_empty()
}
