// Reads the reviewers' answers from the decisions file.
import unicode
import ./assignments { unguard }
import ./reports { Report }
import ./rows { BadInput, Row }

const columns: [Str] = ["report", "owner"]

// A row that gives an owner for one of the reports.
pub data Answer {
  position: Size,  // Where the report is in the reports file.
  owner: Str,      // This may still be guarded, as `assign` printed it.
  status: Str,
  line: Int,
}

// Passes on each answer as it's read, so that the first bad row is the one that's named, whatever
// is wrong with it. `owners` are all of those on the map.
pub fn each_answer(text: Str, owners: Set<Str>, filed: [Report], visit: fn(Answer) fails BadInput) {
  var positions = Map<Str, Size>()
  for i, report in filed { positions[report.id] = i }

  rows.each_row(text, columns, optional: ["status"], row => {
    if may_have_notes(row) {
      row.refuse_suspected_join(parts => looks_like_answer(parts, positions, owners))
    }

    if read_answer(row, positions) is some(answer) { visit(answer) }
  })
}

// The guess at stray quotes is for notes that people type, and `assign`'s columns have no place for
// those. It quotes its cells properly, so they're trusted whatever they hold (rule 11). The price
// is that stray quotes typed into its extra columns go unnoticed.
fn may_have_notes(row: Row) -> Bool { row.names != assignments.header }

// Whether a line that's split at its commas names a report or an owner.
fn looks_like_answer(parts: [Str], positions: Map<Str, Size>, owners: Set<Str>) -> Bool {
  parts.any(part => {
    name = unicode.trim(part)
    positions.has(name) or owners.has(name)
  })
}

// A row isn't an answer if its owner is blank, or its report isn't in the reports file.
fn read_answer(row: Row, positions: Map<Str, Size>) -> Answer? {
  owner = row.cell("owner")
  if owner == "" { return none }

  // An id has just one reading. With two, a new report could take an earlier one's answer.
  position = try positions.get(unguard(row.cell("report")))
  Answer { position, owner, status: row.optional_cell("status"), line: row.line() }
}
