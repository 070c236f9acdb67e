// Writes what became of each report, as CSV.
import csv
import ./meters
import ./reports { Report }
import ./verdicts { Sighting, Verdict }

pub const header: List<Text> = [
  "report", "status", "owner", "road", "street", "meters", "reason", "candidates",
]

// The status column. decisions.stet reads it back, to tell `assign`'s own rows from reviewers'
// answers (rule 17).
pub table Status | word: Str {
  assigned       | "assigned"
  review         | "review"
  off_network    | "off-network"
}

// What a reviewer chooses from, as in "City (A12 Mill Lane, 0.40 m, named) or County (B7, 2.10 m)".
pub fn describe_candidates(candidates: [Sighting]) -> Text {
  candidates
    .map(each => {
      mark = if each.is_named { ", named" } else { "" }
      "{each.stretch.owner} ({each.stretch.label()}, {meters.show(each.gap)} m{mark})"
    })
    .join(" or ")
}

// The owner is blank unless the report is assigned, so that nobody sends a crew to the others.
fn row(report: Report, verdict: Verdict) -> List<Text> {
  match verdict {
    :assigned(Sighting { stretch, gap, .. }) => [
      report.id,
      Status.assigned.word,
      stretch.owner,
      stretch.road,
      stretch.street,
      meters.show(gap),
      "",
      "",
    ]
    :review(doubt, candidates) => [
      report.id,
      Status.review.word,
      "",
      "",
      "",
      "",
      doubt.explanation,
      describe_candidates(candidates),
    ]
    :off_network => [report.id, Status.off_network.word, "", "", "", "", "", ""]
  }
}

pub fn to_csv(filed: [Report], outcomes: [Verdict]) -> Text {
  require filed.size == outcomes.size

  var writer = csv.Writer.for_people(',', line_ending: :lf)
  writer.write_row(header)
  for i, report in filed { writer.write_row(row(report, outcomes[i])) }
  writer.take_text()
}

// Takes off the ' marks that `to_csv` guards a cell with. A ' that it wouldn't have written, as in
// '007, is part of the text, though `unescape_formula` would take that off too.
pub fn unguard(cell: Str) -> Text {
  plain = csv.unescape_formula(cell)
  if plain == cell { return plain }

  var writer = csv.Writer.for_people(',')
  writer.write_row([plain])
  written = csv.rows(writer.take_text(), ',') catch _ { panic("a written row can be read") }
  if written[0][0] == cell { plain } else { cell }
}

expect unguard("'=1") == "=1" and unguard("''=1") == "'=1" and unguard("a,'@b") == "a,@b"

test "a cell that wasn't guarded is left as it is" {
  cell = each("", "P1", "=1", "'", "'tis", "'007", "'-5")
  expect unguard(cell) == cell
}
