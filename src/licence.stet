// How much water the mine may take. Volumes here are whole numbers of litres.
import time
import ./units { Litres }

// The part of a water year that the forecast covers, from the tick `first` up to the tick `stop`.
pub data WaterYear {
  begins_in: Int,  // a calendar year
  first: Int,
  stop: Int,
  grant: Litres,  // what it's allowed before any carry-over
}

// The years are in order, and each step of the forecast is in just one of them.
pub data Licence { first_month: time.Month, years: List<WaterYear>, carry_over: Litres }

// A setting of the pumps, in tenths of a percent of their capacity.
pub type Throttle = Int where 0 <= it <= 1000

pub const full: Throttle = 1000

// A water year's figures.
pub data Account { allowed: Litres, pumped: Litres, setting: Throttle }

pub fn Account.left(self) -> Litres { @allowed - @pumped }

// The allowance of the year that follows these.
pub fn Licence.allowance(self, earlier: [Account]) -> Litres {
  grant = @years[earlier.size].grant
  if earlier.last() is some(before) { grant + min(before.left(), @carry_over) } else { grant }
}

// After this many guesses, the search for a setting just halves its range.
const max_guesses = 8

// Returns 0 if no higher setting fits, though the pumps' least rates may take too much even then.
// They never take less at a higher setting. Each try costs a year's simulation, so `likely` comes
// first, and the next is guessed from the line through the last two.
pub fn highest_setting<E>(
  allowed: Litres,
  likely: Throttle,
  pumped_at: fn(Throttle) -> Litres fails E,
) -> Throttle {
  var fits: Throttle = 0, too_high: Int = full + 1, next = likely
  var last_setting = 0.0, last_pumped = 0.0, tries = 0
  loop {
    (setting, pumped) = (F64(next), pumped_at(next))
    if pumped <= allowed { fits = next } else { too_high = next }
    if too_high - fits <= 1 { return fits }

    guess = setting + (allowed - pumped) * (setting - last_setting) / (pumped - last_pumped)
    (last_setting, last_pumped, tries) = (setting, pumped, tries + 1)
    next = if tries <= max_guesses and (F64(fits) <= guess <= F64(too_high) or too_high > full) {
      guess.to_int_clamped(fits + 1, too_high - 1)
    } else {
      (fits + too_high) / 2
    }
  }
}
