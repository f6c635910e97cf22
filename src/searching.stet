// Ways to search a list, or a range of ticks.
import parallel

// A search of a range of ticks tries this many at first, and then looks closer.
pub const max_probes = 12

// How many of those are tried at once.
const batch_size = 4

pub fn indexes_of<T>(items: [T]) -> List<Int> { List.filled_by(items.size, i => i) }

pub fn ticks_from(first: Int, stop: Int) -> List<Int> {
  List.filled_by(stop - first, i => first + i)
}

// Narrows down where a test begins to fail, between a tick that passes and one that fails, in
// either order. Returns the passing tick that's next to that point.
pub fn bisect<E>(passing: Int, failing: Int, passes: fn(Int) -> Bool fails E) -> Int {
  var good = passing, bad = failing
  while (good - bad).abs() > 1 {
    middle = (good + bad) / 2
    if passes(middle) { good = middle } else { bad = middle }
  }

  good
}

// Looks for the first tick that gives something. A long list is only sampled, but the tick before
// that one is known to give none, and so is the last one if nothing is found.
pub fn first_found<T: Copy, E>(ticks: [Int], find: pure fn(Int) -> T? fails E) -> T? {
  var low = 0, high = ticks.size, first: T? = none
  while low < high {
    stride = (high - low).ceil_div(max_probes)
    probes = List.filled_by((high - low).ceil_div(stride), i => low + i * stride)
    for batch in probes.chunks(batch_size) {
      found = parallel.map(batch, at => find(ticks[at]))
      misses = found.find_where(answer => answer is not none) else batch.size
      if misses > 0 { low = batch[misses - 1] + 1 }
      if misses < batch.size {
        (high, first) = (batch[misses], found[misses])
        break
      }
    }
  }

  first
}
