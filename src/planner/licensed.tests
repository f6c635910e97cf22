// The search within a licence as a whole, and the plans that it borrows.
import random
import ../mines { Mine }
import ../samples { add_licence, random_mine }

test "with a licence, planning a stage never costs an earlier one, and leaves a dry one alone" (
  seed: u32,
) {
  project = licensed_mine(seed, each(false, true))
  var schedule = Schedule(project.pumps_owned)
  for stage in 0..project.stages.size {
    (old_runs, before) = (schedule.runs, excesses(project, schedule.runs))
    dry_stage_within_licence(project, stage, edit schedule)
    after = excesses(project, schedule.runs)
    expect every i in 0..=stage { after[i] <= 1.001 * before[i] }
    if before[stage] == 0.0 { expect schedule.runs == old_runs }
  }
}

test "a licence that's never reached wets no stage" (seed: u32) {
  var rng = random.new(u64(seed))
  var project = random_mine(edit rng)
  project.pumps_owned = project.sites.size
  unlicensed = plan(project)
  add_licence(edit project, [(0, 1e9)])
  expect verdicts(project, plan(project)) == verdicts(project, unlicensed)
}

test "no stage is wet if the plan with no licence, or with no least rates, would dry them all" {
  mine = licensed_pits(each(seeds_with_misses))
  project = mine.load()
  if excesses(project, plan(project).runs) == [0.0, 0.0] { return }
  sites = mine.sites.map(site => mines.Site { ..site, min_l_per_s: 0.0 })
  for easier in [Mine { ..mine, licence: none }.load(), Mine { ..mine, sites }.load()] {
    ticks =
      easier.dates.map(date => project.dates.find(date) else panic("a licence only adds dates"))
    runs =
      plan(easier).runs.map(run => Run { ..run, start: ticks[run.start], stop: ticks[run.stop] })
    expect excesses(project, runs) != [0.0, 0.0]
  }
}

// In the pits that these seeds draw, the search by stages leaves one wet, and a borrowed plan
// doesn't.
const borrowing_seeds: List<Int> = [1332, 2662, 2670, 2847, 7836, 9587, 10034]

test "a borrowed plan's runs stop as soon as they can too" {
  project = licensed_pits(each(borrowing_seeds)).load()
  var own = Schedule(project.pumps_owned)
  for stage in 0..2 { dry_stage_within_licence(project, stage, edit own) }
  expect excesses(project, own.runs) != [0.0, 0.0]
  expect excesses(project, plan(project).runs) == [0.0, 0.0]
  expect_no_run_to_be_too_long(project)
}
