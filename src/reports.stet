// Reads the reports file.
import unicode
import ./geometry { Point }
import ./meters { Length }
import ./rows { Row }
import ./street_names

pub const columns: [Str] = ["report", "x", "y", "street"]

pub data Report {
  id: Text,
  point: Point,
  street_key: Text = "",  // This is from `street_names.key`, and is empty if no street was named.
  accuracy: Length? = none,  // How far out the point may be, if the phone said.
}

// Whether a line that's split at its commas has an x and a y.
fn looks_like_report(parts: [Str]) -> Bool {
  parts.count(part => unicode.trim(part).to_float() is not none) >= 2
}

fn read_accuracy(row: Row) -> Length? {
  cell = row.optional_cell("accuracy")
  if cell.is_empty() { return none }

  accuracy = meters.read_length(cell)
    else fail row.error("accuracy must be blank or a number of meters, from 0 to 10,000,000")
  accuracy
}

// No two reports may have the same id, or one pothole could be sent to two crews.
pub fn read(text: Str) -> List<Report> {
  var found = List<Report>(), ids = Set<Text>()
  rows.each_row(text, columns, optional: ["accuracy"], row => {
    row.refuse_suspected_join(looks_like_report)
    id = row.required_cell("report")
    if not ids.add(id) { fail row.error("report {id} appears twice") }

    point = meters.read_point(row.cell("x"), row.cell("y"))
      else fail row.error("x and y must be numbers of meters, up to 10,000,000 either way")
    found.push(Report {
      id,
      point,
      street_key: street_names.key(row.cell("street")),
      accuracy: read_accuracy(row),
    })
  })

  found
}
