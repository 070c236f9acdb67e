// Makes the list that the crews work from, and writes it as CSV.
import csv
import ./jobs { Pothole }
import ./meters { Length }
import ./reports { Report }
import ./verdicts { Verdict }

// A row of the list: a job, or a report that stands alone. It has its reports' positions in the
// reports file, and takes its place and its verdict from the first.
pub data Entry { first: Size, reports: List<Size> }

fn potholes(filed: [Report], outcomes: [Verdict]) -> List<Pothole> {
  require filed.size == outcomes.size

  List.filled_by(filed.size, i => Pothole { point: filed[i].point, owner: outcomes[i].owner() })
}

// Jobs come first, by owner and then with the most reports first. The sort keeps the rest in order.
fn rank(verdict: Verdict, count: Size) -> (Int, Str, Int) {
  match verdict {
    :assigned(on) => (0, on.stretch.owner, -count)
    :review(_, _) => (1, "", 0)
    :off_network => (2, "", 0)
  }
}

pub fn full_list(filed: [Report], outcomes: [Verdict], radius: Length) -> List<Entry> {
  require filed.size == outcomes.size

  var entries = List.filled_by(filed.size, first => Entry { first, reports: [] })
  for i, first in jobs.find_firsts(potholes(filed, outcomes), radius) {
    entries[first].reports.push(i)
  }

  entries.retain(entry => not entry.reports.is_empty())
  entries.sort_by(entry => rank(outcomes[entry.first], entry.reports.size))
  entries
}

const header: List<Text> = ["status", "owner", "road", "street", "x", "y", "count", "reports"]

fn Entry.row(self, filed: [Report], outcomes: [Verdict]) -> List<Text> {
  whose: List<Text> = match outcomes[@first] {
    :assigned(on) => ["job", on.stretch.owner, on.stretch.road, on.stretch.street]
    :review(_, _) => ["review", "", "", ""]
    :off_network => ["off-network", "", "", ""]
  }

  point = filed[@first].point
  ids = @reports.map(i => filed[i].id).join(" and ")
  whose + [meters.show(point.x), meters.show(point.y), "{@reports.size}", ids]
}

pub fn to_csv(entries: [Entry], filed: [Report], outcomes: [Verdict]) -> Text {
  var writer = csv.Writer.for_people(',', line_ending: :lf)
  writer.write_row(header)
  for entry in entries { writer.write_row(entry.row(filed, outcomes)) }
  writer.take_text()
}
