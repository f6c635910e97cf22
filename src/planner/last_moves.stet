// The moves that are tried last, for a stage that would be left wet.
//
// The rest of the search passes a pump from one site to the next on the day that a site closes,
// and then finds both sites taken. These moves can come on any day, so that date doesn't decide.
part of planner

// The pump of the run `donor` spends some steps at a site that's free for a spell, and the rest of
// its run where it was. It goes there first, or else last.
data Move { donor: Int, spell: Run, goes_first: Bool }

// The ticks between which the move could lower the water at the tick `wettest`.
fn Move.window(self, schedule: Schedule, wettest: Int) -> (Int, Int) {
  run = schedule.runs[@donor]
  (max(run.start, @spell.start), min(min(run.stop, @spell.stop), wettest))
}

// Gives the new site this many of the window's steps.
fn Move.made(self, take schedule: Schedule, wettest: Int, steps: Int) -> Schedule {
  claim result.owned == old schedule.owned

  (first, last) = @window(schedule, wettest)
  away = if @goes_first {
    Run { ..@spell, stop: first + steps }
  } else {
    Run { ..@spell, start: last - steps }
  }

  run = schedule.runs[@donor]
  back = Run { ..run, start: min(away.stop, run.stop) }
  if away.start > run.start {
    schedule.stop_by(@donor, away.start)
  } else if back.start < run.stop {
    schedule.delay(@donor, back.start)
  } else {
    schedule.cancel(@donor)
  }

  for wanted in [away, back] {
    for part in schedule.free_parts(wanted) { schedule.add(part) }
  }

  schedule.join_runs()
  schedule
}

// Whether a run ends because its site closes.
fn Job.is_closed_down(self, run: Run) -> Bool {
  run.stop == @project.sites[run.site].closes and run.stop < last_worked(@project.stages)
}

// A move has to dry the stage, since those that only help are too many to try. But a pump that goes
// on to a site when its own closes also goes there sooner if that helps.
fn Job.is_worth_making(self, move: Move, current: Trial, new: Watch) -> Bool {
  (runs, run) = (current.schedule.runs, current.schedule.runs[move.donor])
  goes_sooner = @is_closed_down(run)
    and not move.goes_first
    and current.schedule.waiting_for(run).any(next => runs[next].site == move.spell.site)
  new.is_dry or (goes_sooner and is_better(new, current.watches[@stage]))
}

// Leaves out the moves that wouldn't be worth making even with a spare pump for the whole spell.
fn Job.possible_moves(
  self,
  schedule: Schedule,
  current: Trial,
  may_stop_early: Bool,
) -> List<Move> {
  wettest = current.watches[@stage].highest_tick
  with_spare = schedule.with_fleet(schedule.owned + 1)
  var spells = @free_spells(with_spare).filter(spell => spell.start < wettest)

  if may_stop_early {
    spells.append(spells
      .filter(spell => spell.stop > wettest)
      .map(spell => Run { ..spell, stop: wettest }))
  }

  at_best =
    parallel.map(spells, spell => @attempt_unlimited(with_spare.with_run(spell)).watches[@stage])
  var moves = List<Move>()
  for donor in schedule.live_runs() {
    for i, spell in spells {
      for goes_first in [false, true] {
        move = Move { donor, spell, goes_first }
        (first, last) = move.window(schedule, wettest)
        if first < last and @is_worth_making(move, current, at_best[i]) { moves.push(move) }
      }
    }
  }

  moves
}

// Gives the new site more steps for as long as the earlier stages allow, and this one gains.
fn Job.made_in_full(self, move: Move, schedule: Schedule, current: Trial) -> Schedule {
  claim if succeeds { result.owned == schedule.owned }

  wettest = current.watches[@stage].highest_tick
  (first, last) = move.window(schedule, wettest)
  most = bisect(1, last - first + 1, steps => {
    trial = @attempt(move.made(schedule, wettest, steps))
    if not @is_allowed(trial, current) { return false }
    shorter = @attempt(move.made(schedule, wettest, steps - 1))
    trial.watches[@stage].excess <= shorter.watches[@stage].excess
  })

  move.made(schedule, wettest, most)
}

// Tries each move for one step, and those that gain most in full. Returns any that are worth
// making.
fn Job.worthwhile_moves(self, current: Trial, may_stop_early: Bool) -> List<Schedule> {
  claim if succeeds { result.all(option => option.owned == current.schedule.owned) }

  if current.schedule.runs.is_empty() { return [] }
  schedule = @brought_forward(copy current.schedule)
  moves = @possible_moves(schedule, current, may_stop_early)
  scores = parallel.map(moves, move => {
    @score(@attempt(move.made(schedule, current.watches[@stage].highest_tick, 1)), current)
  })

  gaining = indexes_of(moves).filter(i => scores[i] < @score(current, current))
  promising = gaining.sorted_by(i => scores[i]).first_items(shortlist_size).map(i => moves[i])
  options = parallel.map(promising, move => @made_in_full(move, schedule, current))
  watches = parallel.map(options, option => @attempt(option).watches[@stage])
  indexes_of(options)
    .filter(i => @is_worth_making(promising[i], current, watches[i]))
    .map(i => options[i])
}

// Moves that were fitted around a closing date may be in the way. Where there could be some, this
// also tries from `unmoved`, which is how things stood before the stage's first move.
//
// With `may_stop_early`, each spell is also tried just up to the stage's wettest tick, since water
// that's pumped after that may be better spent before it.
fn Job.last_move(self, best: Trial, unmoved: Trial, may_stop_early: Bool) -> Trial? {
  proved require best.schedule.owned == unmoved.schedule.owned
  claim if succeeds and result is some(trial) { trial.schedule.owned == best.schedule.owned }

  var options = @worthwhile_moves(best, may_stop_early)
  runs = best.schedule.runs
  if runs != unmoved.schedule.runs and runs.any(run => @is_closed_down(run)) {
    options.extend(@worthwhile_moves(unmoved, may_stop_early))
  }

  @most_helpful(options, best)
}
