// A level of the pit, and whether it's dry.

// The stage is worked from the tick `first` to the tick `last`, both included.
pub data Stage { name: Text, cells: List<Int>, floor: F64, margin: F64, first: Int, last: Int }

// The highest level that clears the margin. In floats, 95.1 - 2.2 is a little under 92.9, so this
// is rounded to the nanometre.
pub fn Stage.target(self) -> F64 { (@floor - @margin).round_to(9) }

// Whether every one of the stage's cells clears the margin.
pub spec fn Stage.is_clear(self, levels: [F64]) -> Bool {
  every cell in @cells {
    levels.get(cell) is some(level) and level <= (@floor - @margin).round_to(9)
  }
}

// What has been seen of a stage's water so far.
pub type Watch {
  pub readonly is_dry: Bool,
  pub readonly highest_level: F64,
  pub readonly highest_tick: Int,
  pub readonly most_wet_cells: Int,  // at one time

  // The metres by which cells missed the margin, added up over cells and ticks.
  pub readonly excess: F64,
}

pub fn Watch.new(stage: Stage) -> Watch {
  claim result.is_dry

  Watch {
    is_dry: true,
    highest_level: -F64.infinity(),
    highest_tick: stage.first,
    most_wet_cells: 0,
    excess: 0.0,
  }
}

pub fn Watch.observe(edit self, stage: Stage, tick: Int, levels: [F64]) {
  // While it's worked, a stage stays dry just as long as every one of its cells clears the margin.
  claim if stage.first <= tick <= stage.last {
    @is_dry == (old @is_dry and every cell in stage.cells { levels[cell] <= stage.target() })
  } else {
    @is_dry == old @is_dry
  }

  if tick < stage.first or tick > stage.last { return }
  target = stage.target()
  wet_cells = stage.cells.count(cell => not (levels[cell] <= target))
  if wet_cells > 0 { @is_dry = false }
  @most_wet_cells = max(@most_wet_cells, wet_cells)
  for cell in stage.cells {
    level = levels[cell]
    if level > target { @excess += level - target }
    if level > @highest_level { (@highest_level, @highest_tick) = (level, tick) }
  }
}
