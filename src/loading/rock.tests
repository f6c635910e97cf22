import ../samples { base_asc, project_json }

// Ways to mark a gap in a grid file: the header's line for it, and what's in the cell.
const gap_marks: List<(Text, Text)> = [
  ("", "-9999"),
  ("", "-9999.000"),
  ("NODATA_value -9999", "-9999.0"),
  ("nodata_value 1", "1"),
  ("NODATA_value nan", "nan"),
  ("NODATA_value -3.4028235e+38", "-3.40282346639e+38"),
]

test "a gap is refused and located, in any property's grid file and however it's marked" {
  (property, column) = (each(Property.all), each(0..3))
  (header_line, mark) = each(gap_marks)
  values = List.filled_by(3, i => if i == column { copy mark } else { "0.5" }).join(" ")
  text = base_asc.replace("0 1 2", "{header_line}\n{values}")
  (grid, source) = (project_file.parse(project_json).grid, json.decode<json.Tree>(`"gap.asc"`))
  var message = "accepted"
  _ = values_of(property, source, grid, _ => copy text) catch e { message = e.message }
  expect message.starts_with("gap.asc: row 1, column {column + 1} ")
}
