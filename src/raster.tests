const small = Grid { west: 100.0, south: 200.0, cell_size: 10.0, columns: 3, rows: 2 }

const sample = """
  ncols 3
  nrows 2
  xllcorner 100
  yllcorner 200
  cellsize 10
  NODATA_value -9999
  1 2 3
  4 5e-1 -6.5
  """

// The sample, with `to` in place of `from`, which has to be there.
fn edited(from: Str, to: Str) -> Text {
  expect sample.contains(from)
  sample.replace(from, to)
}

// Why the text can't be read for the small grid, if it can't.
fn flaw_in(text: Str) -> Text? {
  _ = parse(text, small) catch e { return e.reason }
  none
}

test "the file's last row is the grid's first" {
  expect parse(sample, small) == [4.0, 0.5, -6.5, 1.0, 2.0, 3.0]
}

test "other programs' spellings are read" {
  expect flaw_in(edited("\n", "\r\n")) is none
  expect flaw_in(edited("ncols", "\u{feff}NCOLS")) is none
  expect flaw_in(edited("-9999", "nan")) is none
  expect flaw_in(edited("xllcorner 100\nyllcorner 200", "xllcenter 105\nyllcenter 205")) is none
}

test "a file that doesn't fit the grid is refused" {
  expect flaw_in(edited("ncols 3", "ncols 2")) == "its ncols is 2, but the project's grid needs 3"
  expect flaw_in(edited("200", "210")) == "its yllcorner is 210, but the project's grid needs 200"
  expect flaw_in(edited("cellsize 10\n", "")) == "its header has no cellsize"
  expect flaw_in(edited("nrows 2", "nrows two")) == "its nrows isn't a number"
  expect flaw_in(edited("nrows 2", "ncols 3")) == "its header has ncols twice"
  expect flaw_in(edited(" -6.5", "")) == "it has 5 values, for 6 cells"
  expect flaw_in(edited("-6.5", "-9999.0")) == "row 2, column 3 has no data"
  expect flaw_in(edited("1 2 3", "1 nan 3")) == "row 1, column 2 isn't a number"
}

test "-9999 is a gap even if the header doesn't say so" {
  text = edited("NODATA_value -9999\n1 2 3\n4 5e-1 -6.5", "1 2 3\n4 5e-1 -9999")
  expect parse(text, small) fails BadRaster { reason: "row 2, column 3 has no data" }
}
