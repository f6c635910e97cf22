const bench = Stage { name: "bench", cells: [0, 2], floor: 50.0, margin: 5.0, first: 1, last: 2 }

fn watch_of(history: [[F64; 3]]) -> Watch {
  var watch = Watch(bench)
  for tick, levels in history { watch.observe(bench, tick, levels) }
  watch
}

test "only the stage's own cells and dates count, and just clearing the margin is enough" {
  watch = watch_of([[99.0; 3], [45.0, 99.0, 40.0], [44.0, 99.0, 40.0], [99.0; 3]])
  expect watch.is_dry and watch.excess == 0.0 and watch.most_wet_cells == 0
  expect watch.highest_level == 45.0 and watch.highest_tick == 1
}

test "one cell inside the margin on one date makes the stage wet" {
  var history = [[40.0; 3]; 3]
  history[each(1, 2)][each(0, 2)] = each(45.001, 0.0 / 0.0)
  expect not watch_of(history).is_dry
}

test "the excess adds up over cells and dates" {
  watch = watch_of([[99.0; 3], [46.0, 0.0, 47.0], [40.0, 0.0, 49.0]])
  expect watch.excess == 7.0 and watch.most_wet_cells == 2
  expect watch.highest_level == 49.0 and watch.highest_tick == 2
}
