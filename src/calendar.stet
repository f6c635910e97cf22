// The dates that levels are worked out for. A position in that list is called a tick.
import time { Date }
import ./project_file { Mistake, ProjectFile, StageEntry }

// `licence_dates` are those of the dates that are there only because a water year begins.
pub data Calendar { dates: List<Date>, licence_dates: List<Date> = [] }

pub spec fn has_stage_dates(dates: [Date], stages: [StageEntry]) -> Bool {
  every stage in stages { dates.has(stage.start) and dates.has(stage.end) }
}

// Regular steps, which are split at each date on which a stage, a site or a water year begins or
// ends.
pub fn Calendar.new(file: ProjectFile) -> Calendar {
  claim if succeeds {
    result.dates.is_sorted() and has_stage_dates(result.dates, file.stages)
  }

  claim if succeeds {
    every stage in file.stages { stage.start <= stage.end }
  }

  dates = dates_without_licence(file)
  terms = file.licence else return Calendar { dates }
  licence_dates = file.start.through(dates[dates.size - 1]).filter(date => {
    date.month == terms.first_month and date.day == 1 and dates[tick_on(dates, date)] != date
  })

  Calendar { dates: (dates + licence_dates).sorted(), licence_dates }
}

fn dates_without_licence(file: ProjectFile) -> List<Date> {
  claim if succeeds { result.is_sorted() and has_stage_dates(result, file.stages) }
  claim if succeeds {
    every stage in file.stages { stage.start <= stage.end }
  }

  last_dig = file.stages.map(stage => stage.end).max() else panic("there's at least one stage")
  end = file.end else last_dig
  for stage in file.stages {
    if stage.end < stage.start {
      fail Mistake { message: "stage {stage.name} ends before it starts" }
    }

    if stage.start < file.start or stage.end > end {
      fail Mistake { message: "stage {stage.name} is outside the forecast, {file.start} to {end}" }
    }
  }

  var dates: List<Date> = [end]
  for i, date in file.start.through(end) {
    if i % file.step_days == 0 { dates.push(date) }
  }

  for i, stage in file.stages {
    invariant has_stage_dates(dates, file.stages[..i])

    dates.extend([stage.start, stage.end])
  }

  for site in file.sites {
    invariant has_stage_dates(dates, file.stages)

    dates.extend([site.opens else file.start, site.closes else end])
  }

  dates.retain(date => file.start <= date <= end)
  prove has_stage_dates(dates, file.stages)
  dates.sort()
  prove has_stage_dates(dates, file.stages)
  dates.dedup()
  dates
}

// A date before the forecast counts as its first tick, and one after it as its last.
pub fn tick_on(dates: [Date], date: Date) -> Int {
  claim if dates.is_sorted() and dates.has(date) {
    dates.get(result) == date and every earlier in 0..result { dates[earlier] < date }
  }

  min(dates.partition_point(each_date => each_date < date), dates.size - 1)
}
