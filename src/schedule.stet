// Which pumps run when. Times are ticks, which are positions in the project's list of dates.
import ./searching { indexes_of }

// A pump at a site, from the tick `start` up to the tick `stop`. `stage` is the one it's added for.
pub data Run { site: Int, stage: Int, start: Int, stop: Int }

pub fn Run.covers(self, tick: Int) -> Bool {
  claim result == (@start <= tick and tick < @stop)

  @start <= tick < @stop
}

pub fn Run.is_empty(self) -> Bool { @stop <= @start }

// What there is of the runs before this tick.
pub fn parts_before(runs: [Run], tick: Int) -> List<Run> {
  runs.map(run => Run { ..run, stop: min(run.stop, tick) }).filter(run => not run.is_empty())
}

fn Run.adjoins(self, other: Run) -> Bool {
  both_run = not @is_empty() and not other.is_empty()
  both_run and @site == other.site and (@stop == other.start or @start == other.stop)
}

// The runs are in the order in which they were added. One that's left empty keeps its place, so
// that the others keep their indexes.
pub type Schedule { pub readonly owned: Size, pub readonly runs: List<Run> }
  // Running pumps never outnumber those owned.
  claim every tick: Int { @runs.count(run => run.covers(tick)) <= @owned }

pub fn Schedule.new(owned: Size) -> Schedule {
  claim result.owned == owned and result.runs.is_empty()

  Schedule { owned, runs: [] }
}

// The most pumps that run at once.
pub fn Schedule.most_running(self) -> Size {
  @runs.map(run => @runs.count(other => other.covers(run.start))).max() else 0
}

// The indexes of the runs that aren't empty.
pub fn Schedule.live_runs(self) -> List<Int> {
  indexes_of(@runs).filter(i => not @runs[i].is_empty())
}

// The indexes of the runs that start just as this one stops.
pub fn Schedule.waiting_for(self, run: Run) -> List<Int> {
  @live_runs().filter(i => @runs[i].start == run.stop)
}

// The same runs, or as much of them as there's room for, with another number of pumps.
pub fn Schedule.with_fleet(self, owned: Size) -> Schedule {
  claim result.owned == owned

  var schedule = Schedule(owned)
  for run in @runs { schedule.add(run) }
  schedule
}

// Whether both a pump and the site are free.
fn has_room(runs: [Run], owned: Size, site: Int, tick: Int) -> Bool {
  runs.count(run => run.covers(tick)) < owned
    and not runs.any(run => run.site == site and run.covers(tick))
}

// The stretches of a run for which both a pump and its site are free.
pub fn Schedule.free_parts(self, wanted: Run) -> List<Run> {
  var parts = List<Run>()
  for tick in wanted.start..wanted.stop {
    if not has_room(@runs, @owned, wanted.site, tick) { continue }
    if edit parts.last() is some(latest) and latest.stop == tick {
      latest.stop += 1
    } else {
      parts.push(Run { ..wanted, start: tick, stop: tick + 1 })
    }
  }

  parts
}

// Starts a run as much sooner as there's room for, but not before `earliest`.
pub fn Schedule.bring_forward(edit self, index: Int, earliest: Int) {
  claim @owned == old @owned

  run = @runs[index]
  var start = run.start
  while start > earliest and has_room(@runs, @owned, run.site, start - 1) { start -= 1 }

  @runs[index].start = start
}

// Stops a run as much later as there's room for, but not after `latest`.
pub fn Schedule.prolong(edit self, index: Int, latest: Int) {
  claim @owned == old @owned

  run = @runs[index]
  var stop = run.stop
  while stop < latest and has_room(@runs, @owned, run.site, stop) { stop += 1 }

  @runs[index].stop = stop
}

// Adds as much of the end of a run as there's room for, which may be none of it.
pub fn Schedule.add(edit self, wanted: Run) {
  claim @owned == old @owned

  @runs.push(Run { ..wanted, start: wanted.stop })
  @bring_forward(@runs.size - 1, wanted.start)
}

pub fn Schedule.with_run(take self, run: Run) -> Schedule {
  claim result.owned == old @owned

  @add(run)
  self
}

// Starts a run no sooner than `tick`. That may leave nothing of it.
pub fn Schedule.delay(edit self, index: Int, tick: Int) {
  claim @owned == old @owned

  run = @runs[index]
  @runs[index].start = max(run.start, min(tick, run.stop))
}

pub fn Schedule.delayed(take self, indexes: [Int], tick: Int) -> Schedule {
  claim result.owned == old @owned

  for index in indexes { @delay(index, tick) }
  self
}

// Stops a run no later than `tick`. That may leave nothing of it.
pub fn Schedule.stop_by(edit self, index: Int, tick: Int) {
  claim @owned == old @owned

  run = @runs[index]
  @runs[index].stop = min(run.stop, max(tick, run.start))
}

pub fn Schedule.stopped(take self, indexes: [Int], tick: Int) -> Schedule {
  claim result.owned == old @owned

  for index in indexes { @stop_by(index, tick) }
  self
}

// Leaves nothing of a run, and no earlier tick for it to be brought forward to.
pub fn Schedule.cancel(edit self, index: Int) {
  claim @owned == old @owned

  @runs[index] = Run { ..@runs[index], start: 0, stop: 0 }
}

// Where a run begins at a site just as another stops there, the one that was added first takes the
// place of both.
pub fn Schedule.join_runs(edit self) {
  claim @owned == old @owned

  for index in 0..@runs.size {
    while @runs.find_where(other => @runs[index].adjoins(other)) is some(newer) {
      run = @runs[newer]
      @cancel(newer)
      @bring_forward(index, run.start)
      @prolong(index, run.stop)
    }
  }
}

pub fn Schedule.drop_empty_runs(edit self) {
  claim @owned == old @owned

  @runs.retain(run => not run.is_empty())
}
