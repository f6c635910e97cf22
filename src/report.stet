// The report that's printed.
import printf
import unicode
import ./forecast { Forecast }
import ./licence { Licence }
import ./project { Project }
import ./stage { Stage, Watch }
import ./units { CubicMetres, cubic_metres_to_megalitres, litre_per_second, litres_to_megalitres }

// Rounding first keeps a tiny negative number from printing as -0.00.
pub fn fixed(value: F64, places: Int) -> Text { value.round_to(places).to_fixed(places) }

pub fn report(project: Project, forecast: Forecast) -> Text {
  proved require forecast.has_true_verdicts(project)

  var sections: List<Text> = [
    summary(project, forecast),
    stages(project, forecast),
    pumps(project, forecast),
  ]
  if project.licence is some(terms) { sections.push(water_years(terms, forecast)) }
  sections.extend([wells(project, forecast), water_balance(forecast)])
  sections.join("\n")
}

fn summary(project: Project, forecast: Forecast) -> Text {
  proved require forecast.has_true_verdicts(project)

  name = printf.replace_control_chars(project.name)
  verdict = overall_verdict(project, forecast)
  "{name}, {project.dates[0]} to {project.dates[project.last_tick()]}\n{verdict}\n"
}

fn overall_verdict(project: Project, forecast: Forecast) -> Text {
  proved require forecast.has_true_verdicts(project)
  claim (result == "Every stage is dry.")
    == every stage in project.stages { forecast.dries(project, stage) }

  wet = forecast.wet_stages()
  if wet == 0 { "Every stage is dry." } else { "WET stages: {wet} of {project.stages.size}." }
}

fn stages(project: Project, forecast: Forecast) -> Text {
  proved require forecast.has_true_verdicts(project)

  var rows: List<List<Text>> = [
    ["stage", "start", "end", "floor", "target", "highest water", "on", ""],
  ]
  for i in 0..project.stages.size { rows.push(stage_row(project, forecast, i)) }

  "Stages (levels in m)\n"
    + unicode.format_table(rows, [:left, :left, :left, :right, :right, :right])
}

fn stage_row(project: Project, forecast: Forecast, index: Int) -> List<Text> {
  proved require forecast.has_true_verdicts(project)

  // The word "dry" stands beside a stage's name just if that stage is.
  claim result.first() == project.stages[index].name
    and (result.last() == "dry") == forecast.dries(project, project.stages[index])

  (stage, watch) = (project.stages[index], forecast.pumped.watches[index])
  [
    stage.name,
    "{project.dates[stage.first]}",
    "{project.dates[stage.last]}",
    fixed(stage.floor, 2),
    fixed(stage.target(), 2),
    fixed(watch.highest_level, 2),
    "{project.dates[watch.highest_tick]}",
    verdict_of(stage, watch),
  ]
}

fn verdict_of(stage: Stage, watch: Watch) -> Text {
  claim (result == "dry") == watch.is_dry

  if watch.is_dry { return "dry" }

  // This is rounded up, so that a near miss doesn't read as 0.00. A float's own error is dropped
  // first, or an exact 7.10 could read as 7.11.
  centimetres = ((watch.highest_level - stage.target()) * 100.0).round_to(7)
  miss = max(centimetres.ceil(), 1.0) / 100.0
  "WET by {fixed(miss, 2)} m, in {watch.most_wet_cells} of {stage.cells.size.with_noun("cell", "cells")}"
}

fn pumps(project: Project, forecast: Forecast) -> Text {
  runs = forecast.schedule.runs
  most = forecast.schedule.most_running()
  title = "Pumps ({project.pumps_owned} owned, at most {most} running)\n"
  if runs.is_empty() { return title + "none\n" }
  var rows: List<List<Text>> = [
    ["site", "added for", "start", "stop", "pumped ML", "first L/s", "last L/s"],
  ]
  for i, run in runs {
    rows.push([
      project.sites[run.site].name,
      project.stages[run.stage].name,
      "{project.dates[run.start]}",
      "{project.dates[run.stop]}",
      fixed(cubic_metres_to_megalitres(forecast.volume(project, i)), 3),
      fixed(forecast.pumped.rates[i][run.start] / litre_per_second, 1),
      fixed(forecast.pumped.rates[i][run.stop - 1] / litre_per_second, 1),
    ])
  }

  title + unicode.format_table(rows, [:left, :left, :left, :left, :right, :right, :right])
}

fn water_years(terms: Licence, forecast: Forecast) -> Text {
  var rows: List<List<Text>> = [["from", "to", "allowed", "pumped", "left", "setting %"]]
  for i, year in terms.years {
    account = forecast.accounts[i]
    is_pumped = forecast.schedule.runs.any(run => run.start < year.stop and year.first < run.stop)
    rows.push([
      first_of(year.begins_in, terms.first_month),
      first_of(year.begins_in + 1, terms.first_month),
      fixed(litres_to_megalitres(account.allowed), 3),
      fixed(litres_to_megalitres(account.pumped), 3),
      fixed(litres_to_megalitres(account.left()), 3),
      if is_pumped { fixed(F64(account.setting) / 10.0, 1) } else { "-" },
    ])
  }

  "Licence (ML)\n" + unicode.format_table(rows, [:left, :left, :right, :right, :right, :right])
}

// A water year may end after 9999, which is as far as a Date goes.
fn first_of(year: Int, month: Int) -> Text { "{year.zero_pad(4)}-{month.zero_pad(2)}-01" }

// The greatest of a well's drops, and the first date that comes within a millimetre of it.
fn worst_drop(project: Project, drops: [F64]) -> List<Text> {
  worst = drops.max_by(drop => drop) else panic("a project has a date")
  tick = drops.find_where(drop => drop >= worst - 0.001) else panic("the worst is one of them")
  [fixed(worst, 2), if worst < 0.005 { "-" } else { "{project.dates[tick]}" }]
}

fn is_still_growing(drops: [F64]) -> Bool {
  [.., before, last] = drops else return false
  last >= 0.005 and last > before + 1e-5
}

fn wells(project: Project, forecast: Forecast) -> Text {
  title = "Neighbors' wells (m)\n"
  if project.wells.is_empty() { return title + "none\n" }
  var rows: List<List<Text>> = [
    ["well", "at start", "greatest fall", "on", "due to pumps", "on", ""],
  ]
  for i, well in project.wells {
    drawdowns = forecast.drawdowns(i)
    var row: List<Text> = [well.name, fixed(project.initial_levels[well.cell], 2)]
    row += worst_drop(project, forecast.falls(i)) + worst_drop(project, drawdowns)
    row.push(if is_still_growing(drawdowns) { "still growing" } else { "" })
    rows.push(row)
  }

  title + unicode.format_table(rows, [:left, :right, :right, :left, :right])
}

fn water_balance(forecast: Forecast) -> Text {
  balance = forecast.pumped.balance
  volumes: List<(Text, CubicMetres)> = [
    ("recharge", balance.flows.recharge),
    ("in across edges", balance.flows.edges_in),
    ("out across edges", -balance.flows.edges_out),
    ("pumped", -balance.flows.pumped),
    ("storage change", balance.storage_change),
    ("mismatch", balance.mismatch()),
    ("tolerance", balance.tolerance),
  ]

  rows = volumes.map(((name, volume)) => balance_row(name, volume))
  "Water balance (ML)\n" + unicode.format_table(rows, [:left, :right])
}

fn balance_row(name: Str, volume: CubicMetres) -> List<Text> {
  [name, fixed(cubic_metres_to_megalitres(volume), 6)]
}
