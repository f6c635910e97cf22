import ../mines { Mine, Values, tank }

test "rock that can't exist is refused" {
  expect Mine { ..tank, storage: :even(0.0) }.mistake() == "storage must be 0.000001 to 1"
  expect tank.with_json("aquifer.storage", "[]").mistake()
    == "storage must be a number or a file's name"
  expect Mine { ..tank, base: :file("base.asc", "0 1 2e9") }.mistake()
    == "base.asc: row 1, column 3 is 2000000000, but base_m must be -10000 to 10000"
  expect Mine { ..tank, base: :file("base.asc", "0 1") }.mistake()
    == "base.asc: it has 2 values, for 3 cells"
  expect Mine { ..tank, base: :file("base.asc", "0 101 2") }.mistake()
    == "initial_level_m is below base_m at row 1, column 2"
}

// Ways to mark a gap in a grid file: the header's line for it, and what's in the cell.
const gap_marks: List<(Text, Text)> = [
  ("", "-9999"),
  ("", "-9999.000"),
  ("NODATA_value -9999", "-9999.0"),
  ("nodata_value 1", "1"),
  ("NODATA_value nan", "nan"),
  ("NODATA_value -3.4028235e+38", "-3.40282346639e+38"),
]

test "a gap is refused and located, in any property's grid file and however it's marked" {
  (property, column) = (each(Property.all), each(0..3))
  (header_line, mark) = each(gap_marks)
  values = List.filled_by(3, i => if i == column { copy mark } else { "0.5" }).join(" ")
  gapped: Values = :file("gap.asc", "{header_line}\n{values}")
  mine = match property {
    :permeability_m_per_day => Mine { ..tank, permeability: gapped }
    :storage => Mine { ..tank, storage: gapped }
    :base_m => Mine { ..tank, base: gapped }
    :initial_level_m => Mine { ..tank, initial_level: gapped }
    :recharge_mm_per_year => Mine { ..tank, recharge: gapped }
  }

  expect mine.mistake() is some(message)
    and message.starts_with("gap.asc: row 1, column {column + 1} ")
}
