// The forecast date by date, as CSV for a spreadsheet.
import csv
import ./forecast { Forecast }
import ./project { Project }
import ./report { fixed }
import ./units { litre_per_second }

// A site's rate is the one for the step that begins on the row's date, so the last row has none.
pub fn history(project: Project, forecast: Forecast) -> Text {
  runs = forecast.schedule.runs
  sites = Set.of(runs.map(run => run.site))
  var out = csv.Writer.for_people(',', line_ending: :lf)
  out.write_cell("date")
  for well in project.wells {
    out.write_cell("{well.name} level m")
    out.write_cell("{well.name} due to pumps m")
  }

  for site in sites { out.write_cell("{project.sites[site].name} L/s") }
  out.end_row()

  drawdowns = List.filled_by(project.wells.size, well => forecast.drawdowns(well))
  for tick, date in project.dates {
    out.write_cell("{date}")
    for well, levels in forecast.pumped.well_levels {
      out.write_cell(fixed(levels[tick], 3))
      out.write_cell(fixed(drawdowns[well][tick], 3))
    }

    for site in sites {
      running = runs.find_where(run => run.site == site and run.covers(tick))
      rate = running.map(run => fixed(forecast.pumped.rates[run][tick] / litre_per_second, 3))
      out.write_cell(rate else "")
    }

    out.end_row()
  }

  out.take_text()
}
