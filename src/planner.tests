// What the planner's tests share. The tests are in planner/, beside the steps that they're about.
import random
import ./aquifer { Fault }
import ./grid { Face }
import ./mines { Mine, date_after, two_pits }
import ./samples {
  add_random_least_rates, add_random_licence, add_site, add_stage, grid_of, project_on, random_mine,
  sand, uniform,
}

// A row of sealed cells, over 20 steps. A pump of 100 lowers its own cell by a metre in each step.
fn tanks(count: Int, pumps_owned: Size) -> Project {
  walls = Fault { faces: List.filled_by(count - 1, i => Face.east_of(i)), barrier: :leakage(0.0) }
  project_on(uniform(grid_of(count, 1, 100.0), sand, faults: [walls]), 20, pumps_owned)
}

fn sites_of(schedule: Schedule) -> List<Int> { schedule.runs.map(run => run.site) }

fn verdicts(project: Project, schedule: Schedule) -> List<Bool> {
  watches = watch_stages(project, schedule.runs, project.last_tick())
  watches.map(watch => watch.is_dry)
}

// The first pump could dry both stages by itself, from tick 3.
fn two_benches() -> Project {
  var project = tanks(1, 3)
  for capacity in [100.0, 50.0] { add_site(edit project, 0, capacity) }
  add_stage(edit project, [0], 96.5, 10, 14)
  add_stage(edit project, [0], 89.75, 14, 18)
  project
}

fn licensed_mine(seed: u32, has_least_rates: Bool) -> Project {
  var rng = random.new(u64(seed))
  var project = random_mine(edit rng)
  add_random_licence(edit project, edit rng)
  if has_least_rates { add_random_least_rates(edit project, edit rng) }
  project
}

// Each stage's excess, with the pumps turned down as these runs need. Runs that no setting keeps
// within the licence are worse than any others.
fn excesses(project: Project, runs: [Run]) -> List<F64> {
  terms = project.licence else panic("it has one")
  settled = settle(project, terms, runs, project.last_tick())
  settled.watches()
    .map(watch => if settled.overdraft() > 0.0 { F64.infinity() } else { watch.excess })
}

fn expect_no_run_to_be_too_long(project: Project) {
  runs = plan(project).runs
  planned = excesses(project, runs)
  for i, run in runs {
    expect project.sites[run.site].opens <= run.start < run.stop <= project.sites[run.site].closes
    for stop in [run.start, run.stop - 1] {
      var shorter = copy runs
      shorter[i].stop = stop
      expect any stage, excess in excesses(project, shorter) { excess > planned[stage] }
    }
  }
}

fn with_one_speed(take project: Project) -> Project {
  for edit site in project.sites { site.bore.least_rate = site.bore.capacity }
  project
}

// One or two sealed pits, with more sites than pumps, and a licence that may be tight. It's a Mine,
// because a water year can add a date to the calendar.
fn licensed_pits(seed: Int) -> Mine {
  var rng = random.new(u64(seed))
  pits = rng.between(1, 2)
  falls = [rng.between(2, 10), rng.between(4, 20)]

  // A pit falls by a metre for each 10 ML.
  needed = 10 * if pits == 1 { max(falls[0], falls[1]) } else { falls.sum() }
  var mine = copy two_pits
  grant = F64(rng.between(needed, 3 * needed / 2))
  mine.licence = mines.Licence { ml_per_year: [grant], first_month: rng.between(4, 12) }
  mine.pumps_owned = if rng.chance(0.7) { 1 } else { 2 }
  mine.recharge = :even(F64(200 * rng.below(2)))
  mine.sites = List.filled_by(3, i => {
    capacity = F64(rng.between(3, 25))
    mines.Site {
      name: "S{i}",
      at: (F64(500 * (i % pits) + 100 + 120 * i), 250.0),
      capacity_l_per_s: capacity,
      min_l_per_s: capacity * F64(rng.below(3)) / 2.0,
    }
  })

  mine.stages = List.filled_by(2, i => {
    (first, east) = (rng.between(2, 4) + 3 * i, F64(500 * (i % pits)))
    mines.Stage {
      name: "G{i}",
      start: date_after(30 * first),
      end: date_after(30 * (first + rng.below(3))),
      floor_m: F64(102 - falls[i]),
      outline: [(east + 150.0, 150.0), (east + 350.0, 150.0), (east + 350.0, 350.0)],
    }
  })

  mine
}

// The search by stages misses only about one such mine in 300, so the tests of what mends that take
// a stretch of seeds that has each kind of miss.
const seeds_with_misses = List.filled_by(700, i => 1200 + i)
