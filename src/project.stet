// All that a forecast is made from, checked and placed on the grid.
import time { Date }
import ./aquifer { Aquifer }
import ./bore { Bore }
import ./calendar { tick_on }
import ./licence { Licence, Throttle, WaterYear, full }
import ./stage { Stage }

// A place where a pump may run, from the tick `opens` up to the tick `closes`.
pub data Site { name: Text, bore: Bore, opens: Int, closes: Int }

// A neighbor's well, which is only watched.
pub data Well { name: Text, cell: Int }

pub data Project {
  name: Text,
  aquifer: Aquifer,
  initial_levels: List<F64>,
  dates: List<Date>,    // Levels are worked out for these. A position in the list is called a tick.
  stages: List<Stage>,  // in order of their starts
  sites: List<Site>,
  wells: List<Well>,
  pumps_owned: Size,
  licence: Licence? = none,
  licence_dates: List<Date> = [],  // those of the dates that only the licence adds
}

pub fn Project.last_tick(self) -> Int { @dates.size - 1 }

// The length of the step that begins at `tick`.
pub fn Project.step_days(self, tick: Int) -> F64 {
  F64(time.days_between(@dates[tick], @dates[tick + 1]))
}

// There are none without a licence.
pub fn Project.water_years(self) -> [WaterYear] {
  if @licence is some(terms) { terms.years } else { [] }
}

// The setting for the step that begins at `tick`, given one for each water year. Where there's no
// such year or no setting for it, the pumps aren't turned down.
pub fn Project.setting_at(self, settings: [Throttle], tick: Int) -> Throttle {
  // Without a licence, no pump is turned down.
  claim if @licence is none { result == 1000 }

  terms = @licence else return full
  year =
    terms.years.find_where(each_year => each_year.first <= tick < each_year.stop) else return full
  settings.get(year) else full
}

// The project as it would be loaded with no licence, and so with no steps split for one.
pub fn Project.without_licence(self) -> Project {
  var plain = Project { ..self, licence: none, licence_dates: [] }
  plain.dates.retain(date => not @licence_dates.has(date))
  plain.stages = @stages.map(stage => {
    Stage {
      ..stage,
      first: tick_on(plain.dates, @dates[stage.first]),
      last: tick_on(plain.dates, @dates[stage.last]),
    }
  })

  plain.sites = @sites.map(site => {
    Site {
      ..site,
      opens: tick_on(plain.dates, @dates[site.opens]),
      closes: tick_on(plain.dates, @dates[site.closes]),
    }
  })

  plain
}

pub fn Project.has_least_rates(self) -> Bool { @sites.any(site => site.bore.least_rate > 0.0) }

pub fn Project.without_least_rates(self) -> Project {
  Project {
    ..self,
    sites: @sites.map(site => Site { ..site, bore: Bore { ..site.bore, least_rate: 0.0 } }),
  }
}
