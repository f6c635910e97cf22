// How much water the mine may take. Volumes here are whole numbers of litres.
import time

// The part of a water year that the forecast covers, from the tick `first` up to the tick `stop`.
pub data WaterYear {
  begins_in: Int,  // a calendar year
  first: Int,
  stop: Int,
  grant: F64,  // what it's allowed before any carry-over
}

// The years are in order, and each step of the forecast is in just one of them.
pub data Licence { first_month: time.Month, years: List<WaterYear>, carry_over: F64 }

// A setting of the pumps, in tenths of a percent of their capacity.
pub type Throttle = Int where 0 <= it <= 1000

pub const full: Throttle = 1000
