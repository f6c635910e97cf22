// What a licence adds to the search. Runs then share the water, so more pumping isn't always better
// for a stage, and a run's dates can't be found just by halving.
part of planner

// A search of a range of ticks tries this many at first, and then looks closer.
const max_probes = 12

// How many of those are tried at once.
const batch_size = 4

// Looks for the first tick that passes. A long list is only sampled, but the tick before the one
// that's returned is known to fail, and so is the last one if none is returned.
fn first_passing<E>(ticks: [Int], passes: pure fn(Int) -> Bool fails E) -> Int? {
  var low = 0, high = ticks.size
  while low < high {
    stride = (high - low).ceil_div(max_probes)
    probes = List.filled_by((high - low).ceil_div(stride), i => low + i * stride)
    for batch in probes.chunks(batch_size) {
      found = parallel.map(batch, at => passes(ticks[at])).find(true)
      failed = found else batch.size
      if failed > 0 { low = batch[failed - 1] + 1 }
      if found is some(i) {
        high = batch[i]
        break
      }
    }
  }

  ticks.get(high)
}

fn ticks_from(first: Int, stop: Int) -> List<Int> { List.filled_by(stop - first, i => first + i) }

// The runs that have anything left of them.
fn live_runs(schedule: Schedule) -> List<Int> {
  ticks_from(0, schedule.runs.size).filter(i => schedule.runs[i].start < schedule.runs[i].stop)
}

// Lets these runs go on for as long as they could, newest first.
fn Job.prolonged(self, take schedule: Schedule, indexes: [Int]) -> Schedule {
  claim result.owned == old schedule.owned

  for index in reverse indexes {
    schedule.prolong(index, @longest_run(schedule.runs[index].site).stop)
  }

  schedule
}

// The planned runs stop as soon as the earlier stages allow. They go on for this stage before any
// other is added, unless that would cost a stage.
fn Job.run_on(self, current: Trial) -> Trial? {
  claim if succeeds and result is some(trial) { trial.schedule.owned == current.schedule.owned }

  longer = @attempt(@prolonged(current.schedule, live_runs(current.schedule)))
  if @does_as_well(longer, current) { longer } else { none }
}

fn stopped(take schedule: Schedule, indexes: [Int], tick: Int) -> Schedule {
  claim result.owned == old schedule.owned

  for index in indexes { schedule.stop_by(index, tick) }
  schedule
}

fn Job.can_stop(self, schedule: Schedule, index: Int, tick: Int, goal: Trial) -> Bool {
  @does_as_well(@attempt(stopped(schedule, [index], tick)), goal)
}

// Stops each run as soon as the stages do as well as in `goal`, newest first. That frees water for
// the others, so it goes on until none could be dropped or stop a step sooner.
fn Job.stop_early(self, edit schedule: Schedule, goal: Trial) {
  claim schedule.owned == old schedule.owned

  var unsettled = live_runs(schedule)
  while not unsettled.is_empty() {
    for index in reverse unsettled {
      run = schedule.runs[index]
      stops = ticks_from(run.start, run.stop)
      stop = first_passing(stops, tick => @can_stop(schedule, index, tick, goal)) else continue
      if stop == run.start { schedule.cancel(index) } else { schedule.stop_by(index, stop) }
    }

    unsettled = parallel.filter(live_runs(schedule), index => {
      run = schedule.runs[index]
      [run.stop - 1, run.start].any(tick => @can_stop(schedule, index, tick, goal))
    })
  }
}
