// Divides the calendar into a licence's water years, each with its grant.
import json
import time { Date }
import ../licence { Licence, WaterYear }
import ../project_file { LicenceEntry, Mistake }
import ../units { Litres, megalitres_to_litres }

pub fn licence_of(entry: LicenceEntry, dates: [Date]) -> Licence {
  grants = grants_of(entry.ml_per_year)
  var years = List<WaterYear>()

  // No step begins on the last date, but a forecast that has only that date still has its year.
  for tick in 0..max(dates.size - 1, 1) {
    date = dates[tick]
    begins_in: Int = if date.month >= entry.first_month { date.year } else { date.year - 1 }
    stop = min(tick + 1, dates.size - 1)
    if edit years.last() is some(year) and year.begins_in == begins_in {
      year.stop = stop
    } else {
      grant = grants[min(years.size, grants.size - 1)]
      years.push(WaterYear { begins_in, first: tick, stop, grant })
    }
  }

  Licence {
    first_month: entry.first_month,
    years,
    carry_over: megalitres_to_litres(entry.carry_over_ml),
  }
}

fn grants_of(ml_per_year: json.Tree) -> List<Litres> {
  items: List<json.Tree> = if ml_per_year is :list(list) { list } else { [ml_per_year] }
  amounts = items.filter_map(item => item.as_float()).filter(ml => ml.is_finite() and ml >= 0.0)
  if items.is_empty() or amounts.size < items.size {
    fail Mistake {
      message: "ml_per_year must be a number that's 0 or more, or a list of at least one of those",
    }
  }

  amounts.map(ml => megalitres_to_litres(ml))
}
