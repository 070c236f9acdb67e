// Writes what became of each report, as CSV.
import csv
import ./meters
import ./reports { Report }
import ./verdicts { Sighting, Verdict }

const header: List<Text> = [
  "report", "status", "owner", "road", "street", "meters", "reason", "candidates",
]

// What a reviewer chooses from, as in "City (A12 Mill Lane, 0.40 m, named) or County (B7, 2.10 m)".
pub fn describe_candidates(candidates: [Sighting]) -> Text {
  candidates
    .map(each => {
      mark = if each.is_named { ", named" } else { "" }
      "{each.stretch.owner} ({each.stretch.label()}, {meters.show(each.gap)} m{mark})"
    })
    .join(" or ")
}

// The owner is blank unless the report is assigned, so that nobody sends a crew to the others.
fn row(report: Report, verdict: Verdict) -> List<Text> {
  match verdict {
    :assigned(Sighting { stretch, gap, .. }) => [
      report.id,
      "assigned",
      stretch.owner,
      stretch.road,
      stretch.street,
      meters.show(gap),
      "",
      "",
    ]
    :review(doubt, candidates) => [
      report.id,
      "review",
      "",
      "",
      "",
      "",
      doubt.explanation,
      describe_candidates(candidates),
    ]
    :off_network => [report.id, "off-network", "", "", "", "", "", ""]
  }
}

pub fn to_csv(filed: [Report], outcomes: [Verdict]) -> Text {
  require filed.size == outcomes.size

  var writer = csv.Writer.for_people(',', line_ending: :lf)
  writer.write_row(header)
  for i, report in filed { writer.write_row(row(report, outcomes[i])) }
  writer.take_text()
}
