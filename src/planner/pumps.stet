// Adding, moving and saving whole pumps, as both searches do.
part of planner

// The longest run that a site allows.
fn Job.longest_run(self, site: Int) -> Run {
  stop = min(@project.sites[site].closes, @horizon)
  Run { site, stage: @stage, start: @project.sites[site].opens, stop }
}

// The spells in which both a pump and a site are free.
fn Job.free_spells(self, schedule: Schedule) -> List<Run> {
  indexes_of(@project.sites).flat_map(site => schedule.free_parts(@longest_run(site)))
}

// The schedule with one more pump, for each site where one is free in time to help. It starts as
// early as it could.
fn Job.new_pumps(self, schedule: Schedule) -> List<Schedule> {
  claim result.all(option => option.owned == schedule.owned)

  var options = List<Schedule>()
  for site in 0..@project.sites.size {
    option = (copy schedule).with_run(@longest_run(site))
    run = option.runs[schedule.runs.size]
    if not run.is_empty() and run.start < @project.stages[@stage].last { options.push(option) }
  }

  options
}

// Starts every run as early as it could.
fn Job.brought_forward(self, take schedule: Schedule) -> Schedule {
  claim result.owned == old schedule.owned

  for i in 0..schedule.runs.size {
    schedule.bring_forward(i, @project.sites[schedule.runs[i].site].opens)
  }

  schedule
}

fn Job.start_sooner(self, current: Trial) -> Trial? {
  claim if succeeds and result is some(trial) { trial.schedule.owned == current.schedule.owned }

  schedule = @brought_forward(copy current.schedule)
  if schedule.runs == current.schedule.runs { return none }
  @most_helpful([schedule], current)
}

// Asks `add_pump` where one more pump would help most, and tries moving each planned pump there.
fn Job.move_pump<E>(self, current: Trial, add_pump: fn(Schedule) -> Trial? fails E) -> Trial? {
  claim if succeeds and result is some(trial) { trial.schedule.owned == current.schedule.owned }

  schedule = @brought_forward(copy current.schedule)  // A pump that starts sooner is free sooner.
  runs = schedule.runs
  with_spare = schedule.with_fleet(schedule.owned + 1)
  wanted = (try add_pump(with_spare)).schedule.runs[runs.size]

  // Each move is made as soon as the earlier stages can do without that pump.
  ticks = parallel.filled_by(runs.size, donor => {
    first = max(runs[donor].start, wanted.start)
    bisect(max(first, @project.stages[@stage].last), first - 1, tick => {
      @is_allowed(@attempt(moved(schedule, donor, wanted, tick)), current)
    })
  })

  moves = List.filled_by(runs.size, donor => moved(schedule, donor, wanted, ticks[donor]))
  @most_helpful(moves, current)
}

fn moved(take schedule: Schedule, donor: Int, wanted: Run, tick: Int) -> Schedule {
  claim result.owned == old schedule.owned

  schedule.stop_by(donor, tick)
  schedule.add(wanted)
  schedule
}

// Cancels a run, and starts the others as early as they could without needing another pump.
fn Job.without(self, schedule: Schedule, index: Int) -> Schedule {
  claim result.owned == schedule.owned

  var others = schedule.with_fleet(schedule.most_running())
  others.cancel(index)
  @brought_forward(others).with_fleet(schedule.owned)
}

// The same sites with one pump fewer. Those that stop first get a pump first, as early as they
// could, and the others wait for one to come free.
fn Job.with_a_pump_fewer(self, schedule: Schedule) -> Schedule {
  require schedule.most_running() > 0
  claim result.owned == schedule.owned

  var fewer = Schedule(schedule.most_running() - 1)
  for run in schedule.runs { fewer.add(Run { ..run, start: run.stop }) }
  for i in indexes_of(fewer.runs).sorted_by(i => schedule.runs[i].stop) {
    fewer.bring_forward(i, @project.sites[fewer.runs[i].site].opens)
  }

  fewer.with_fleet(schedule.owned)
}

// A run that helped when it was added may be of no use beside those that came after it, or once
// the others start sooner. This does without runs, newest first, and then without pumps, for as
// long as `made_to_work` accepts what's left, perhaps with other dates.
fn Job.economize<E>(
  self,
  edit schedule: Schedule,
  made_to_work: pure fn(Schedule) -> Schedule? fails E,
) {
  claim schedule.owned == old schedule.owned

  loop {
    var options = schedule.live_runs().reversed().map(i => @without(schedule, i))
    if schedule.most_running() > 1 { options.push(@with_a_pump_fewer(schedule)) }
    passing = parallel.map(options, option => made_to_work(option))
    first = passing.find_where(option => option is not none) else return
    working = passing[first] else panic("that one passed")
    prove options[first].owned == schedule.owned
    prove working.owned == options[first].owned
    schedule = working
  }
}

// Delays a run that was brought forward to its old start, if the stages do as well as in `goal`.
// Most can go all the way back, so this is tried before any search. Returns whether it's back.
fn Job.put_back(self, edit schedule: Schedule, index: Int, start: Int, goal: Trial) -> Bool {
  claim schedule.owned == old schedule.owned

  if schedule.runs[index].start >= start { return true }
  if not @works((copy schedule).delayed([index], start), goal) { return false }
  schedule.delay(index, start)
  true
}

// The runs that were added since the others had these starts.
fn added_runs(schedule: Schedule, old_starts: [Int]) -> List<Int> {
  indexes_of(schedule.runs).filter(i => i >= old_starts.size)
}
