// Makes the list that the crews work from, and writes it as CSV.
part job_promises, proofs/dispatch

import csv
import ./geometry
import ./jobs { Pothole }
import ./meters { Length }
import ./reports { Report }
import ./verdicts { Verdict }

// A row of the list: a job, or a report that stands alone. It has its reports' positions in the
// reports file, and takes its place and its verdict from the first.
pub data Entry { first: Size, reports: List<Size> }

fn potholes(filed: [Report], outcomes: [Verdict]) -> List<Pothole> {
  require filed.size == outcomes.size

  claim result.size == filed.size
  claim every i, pothole in result {
    pothole.point == filed[i].point and pothole.owner == outcomes[i].owner()
  }

  List.filled_by(filed.size, i => Pothole { point: filed[i].point, owner: outcomes[i].owner() })
}

// Jobs come first, by owner and then with the most reports first. The sort keeps the rest in order.
fn rank(verdict: Verdict, count: Size) -> (Int, Str, Int) {
  match verdict {
    :assigned(on) => (0, on.stretch.owner, -count)
    :review(_, _) => (1, "", 0)
    :off_network => (2, "", 0)
  }
}

spec fn times_listed(entries: [Entry], report: Int) -> Int {
  entries.sum(entry => entry.reports.count(each => each == report))
}

// Whether the entry has just the reports whose job begins with its first one.
spec fn Entry.gathers(self, firsts: [Size]) -> Bool {
  @first < firsts.size
    and (every i in @reports { i < firsts.size and firsts[i] == @first })
    and every i in 0..firsts.size {
      if firsts[i] == @first { @reports.has(i) }
    }
}

// Returns an entry for each report that's the first of some, in order.
fn gather(firsts: [Size]) -> List<Entry> {
  require every first in firsts { first < firsts.size }

  claim every i in 0..firsts.size { times_listed(result, i) == 1 }
  claim every entry in result { entry.gathers(firsts) and entry.reports.size > 0 }

  var entries = List.filled_by(firsts.size, first => Entry { first, reports: [] })
  for i, first in firsts {
    invariant every at, entry in entries {
      entry.first == at
        and (every each in entry.reports { each < i and firsts[each] == at })
        and every each in 0..i {
          if firsts[each] == at { entry.reports.has(each) }
        }
    }

    invariant every each in 0..firsts.size {
      times_listed(entries, each) == if each < i { 1 } else { 0 }
    }

    entries[first].reports.push(i)
  }

  entries.retain(entry => not entry.reports.is_empty())
  entries
}

pub fn full_list(filed: [Report], outcomes: [Verdict], radius: Length) -> List<Entry> {
  require filed.size == outcomes.size

  // Rule 8: every report is in exactly one row.
  claim every i in 0..filed.size { times_listed(result, i) == 1 }
  claim every entry in result {
    entry.gathers(jobs.find_firsts(potholes(filed, outcomes), radius)) and entry.reports.size > 0
  }

  var entries = gather(jobs.find_firsts(potholes(filed, outcomes), radius))
  entries.sort_by(entry => rank(outcomes[entry.first], entry.reports.size))
  entries
}

const header: List<Text> = ["status", "owner", "road", "street", "x", "y", "count", "reports"]

fn Entry.row(self, filed: [Report], outcomes: [Verdict]) -> List<Text> {
  whose: List<Text> = match outcomes[@first] {
    :assigned(on) => ["job", on.stretch.owner, on.stretch.road, on.stretch.street]
    :review(_, _) => ["review", "", "", ""]
    :off_network => ["off-network", "", "", ""]
  }

  point = filed[@first].point
  ids = @reports.map(i => filed[i].id).join(" and ")
  whose + [meters.show(point.x), meters.show(point.y), "{@reports.size}", ids]
}

pub fn to_csv(entries: [Entry], filed: [Report], outcomes: [Verdict]) -> Text {
  var writer = csv.Writer.for_people(',', line_ending: :lf)
  writer.write_row(header)
  for entry in entries { writer.write_row(entry.row(filed, outcomes)) }
  writer.take_text()
}
