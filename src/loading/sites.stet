// Checks each pump site, and that sites which are open together keep their distance.
import time { Date }
import ../aquifer { Aquifer }
import ../bore { Bore }
import ../calendar { tick_on }
import ../geometry { Segment, rounding }
import ../placement
import ../project { Site }
import ../project_file { FaultEntry, Mistake, SiteEntry }
import ../units { litre_per_second }
import ./places { standing_cell }

// A litre a second is 86.4 cubic metres a day.
pub spec fn has_rates_of(bore: Bore, entry: SiteEntry) -> Bool {
  0.0 <= entry.min_l_per_s <= entry.capacity_l_per_s
    and bore.least_rate == entry.min_l_per_s * 86.4
    and bore.capacity == entry.capacity_l_per_s * 86.4
}

pub fn site_of(entry: SiteEntry, aquifer: Aquifer, faults: [FaultEntry], dates: [Date]) -> Site {
  claim if succeeds {
    placement.can_reach(aquifer.grid, faults, entry.at, result.bore.cell)
      and aquifer.is_held.get(result.bore.cell) == false
      and result.bore.intake == entry.intake_m
      and has_rates_of(result.bore, entry)
  }

  owner = "site {entry.name}"
  cell = standing_cell(aquifer, faults, entry.at, owner)
  if entry.diameter_m > bore.widest_diameter(aquifer.grid.cell_size) {
    fail Mistake { message: "{owner} has a diameter_m of over a fifth of the cell size" }
  }

  if entry.opens is some(opens) and entry.closes is some(closes) and closes <= opens {
    fail Mistake { message: "{owner} has to open before it closes" }
  }

  if not (0.0 <= entry.min_l_per_s <= entry.capacity_l_per_s) {
    fail Mistake { message: "{owner} needs a min_l_per_s from 0 up to its capacity_l_per_s" }
  }

  capacity = entry.capacity_l_per_s * litre_per_second
  least_rate = entry.min_l_per_s * litre_per_second
  Site {
    name: entry.name,
    bore: Bore(aquifer, cell, entry.intake_m, capacity, entry.diameter_m, least_rate),
    opens: entry.opens.map(date => tick_on(dates, date)) else 0,
    closes: entry.closes.map(date => tick_on(dates, date)) else dates.size - 1,
  }
}

// Whether two sites are never open together, or else aren't under a fifth of a cell apart by more
// than a ten-thousandth of a millimetre.
pub spec fn keep_apart(a: SiteEntry, b: SiteEntry, cell_size: F64) -> Bool {
  (a.closes is some(a_closes) and b.opens is some(b_opens) and a_closes <= b_opens)
    or (b.closes is some(b_closes) and a.opens is some(a_opens) and b_closes <= a_opens)
    or not ((b.at.0 - a.at.0).hypot(b.at.1 - a.at.1) < 0.2 * cell_size - 1e-7)
}

pub fn check_spacing(sites: [SiteEntry], cell_size: F64) {
  claim succeeds == every j, site in sites {
    every other in sites[..j] { keep_apart(other, site, cell_size) }
  }

  least = bore.least_spacing(cell_size) - rounding
  for j, site in sites {
    for other in sites[..j] {
      is_close = Segment { from: other.at, to: site.at }.length() < least
      if is_close and not makes_way(other, site) and not makes_way(site, other) {
        fail Mistake {
          message: "sites {other.name} and {site.name} are less than a fifth of a cell apart; "
            + "close one by the date that the other opens, move one, or use smaller cells",
        }
      }
    }
  }
}

fn makes_way(site: SiteEntry, next: SiteEntry) -> Bool {
  site.closes is some(closes) and next.opens is some(opens) and closes <= opens
}
