// Reads an Esri ASCII grid (.asc), which any GIS can export.
import ./grid { Grid }

pub data BadRaster { reason: Text }

const header_names: List<Text> = [
  "ncols", "nrows", "xllcorner", "yllcorner", "xllcenter", "yllcenter", "cellsize", "nodata_value",
]

// What marks a gap if the header has no NODATA_value, as the format allows.
const default_no_data = -9999.0

// Where a cell is in the file, whose first row is the northern one.
pub fn place_of(grid: Grid, cell: Int) -> Text {
  "row {grid.rows - cell / grid.columns}, column {cell % grid.columns + 1}"
}

// Returns a value for each cell. The file has to cover just the project's grid, with no gaps.
pub fn parse(text: Str, grid: Grid) -> List<F64> {
  words = text.trim_prefix("\u{feff}").words().list()
  var header = Map<Text, F64>(), at = 0
  while at + 1 < words.size and header_names.has(words[at].lower_ascii()) {
    name = words[at].lower_ascii()
    value = words[at + 1].to_float()
      else words[at + 1].to_inf_or_nan()
      else fail BadRaster { reason: "its {name} isn't a number" }
    if header.has(name) { fail BadRaster { reason: "its header has {name} twice" } }
    header[name] = value
    at += 2
  }

  check_header(header, grid)
  cells = words[at..]
  if cells.size != grid.cell_count() {
    fail BadRaster { reason: "it has {cells.size} values, for {grid.cell_count()} cells" }
  }

  no_data = header.get("nodata_value") else default_no_data
  List.filled_by(cells.size, cell => {
    word = cells[(grid.rows - 1 - cell / grid.columns) * grid.columns + cell % grid.columns]
    value = word.to_float() else fail BadRaster { reason: "{place_of(grid, cell)} isn't a number" }
    if no_data == value {
      fail BadRaster { reason: "{place_of(grid, cell)} has no data" }
    }

    value
  })
}

fn check_header(header: Map<Text, F64>, grid: Grid) {
  half = grid.cell_size / 2.0
  slack = grid.cell_size / 1000.0  // A GIS may round its coordinates.
  check_entry(header, "ncols", F64(grid.columns), 0.0)
  check_entry(header, "nrows", F64(grid.rows), 0.0)
  check_entry(header, "cellsize", grid.cell_size, slack / F64(max(grid.columns, grid.rows)))
  if header.has("xllcenter") {
    check_entry(header, "xllcenter", grid.west + half, slack)
    check_entry(header, "yllcenter", grid.south + half, slack)
  } else {
    check_entry(header, "xllcorner", grid.west, slack)
    check_entry(header, "yllcorner", grid.south, slack)
  }
}

fn check_entry(header: Map<Text, F64>, name: Str, wanted: F64, slack: F64) {
  value = header.get(name) else fail BadRaster { reason: "its header has no {name}" }
  if not ((value - wanted).abs() <= slack) {
    fail BadRaster { reason: "its {name} is {value}, but the project's grid needs {wanted}" }
  }
}
