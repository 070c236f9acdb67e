// Sets each verdict beside the old lookup's choice, and lists where they differ.
import unicode
import ./assignments { describe_candidates }
import ./midpoint { Midpoints }
import ./reports { Report }
import ./roads { Roads, Stretch }
import ./verdicts { Verdict }

// Returns, for each report, the stretch at the midpoint of the road that the old lookup picks.
pub fn old_choices(map: Roads, filed: [Report]) -> List<Frozen<Stretch>> {
  // The lookup is asked about these roads and reports, and its answers are used as they came.
  claim any Midpoints.look_up(lines, points) returned picks {
    lines.size == map.size
      and (every i, road in map { lines[i] == road.centerline() })
      and points == filed.map(report => report.point)
      and result.size == picks.size
      and every i, pick in picks { result[i] == map[pick.road].segments[pick.segment].stretch }
  }

  picks = Midpoints.look_up(map.map(road => road.centerline()), filed.map(report => report.point))
  picks.map(pick => map[pick.road].segments[pick.segment].stretch)
}

// One report: the stretch whose owner was sent, and the verdict by distance to the road itself.
pub data Case { report: Text, sent: Frozen<Stretch>, verdict: Verdict }

pub type Finding = right_crew | wrong_crew | set_aside | off_network

// Only the owner matters, so another road of the right owner still counts as the right crew.
pub fn Case.finding(self) -> Finding {
  // Rule 6.
  claim (result == :wrong_crew)
    == (@verdict is :assigned(_) and not @verdict.is_assigned_to(@sent.owner))
  claim (result == :right_crew) == @verdict.is_assigned_to(@sent.owner)
  claim (result == :set_aside) == (@verdict is :review(_, _))

  match @verdict {
    :assigned(nearest) => if nearest.stretch.owner == @sent.owner {
      :right_crew
    } else {
      :wrong_crew
    }
    :review(_, _) => :set_aside
    :off_network => :off_network
  }
}

pub fn cases(filed: [Report], sent: [Frozen<Stretch>], outcomes: [Verdict]) -> List<Case> {
  require sent.size == filed.size, outcomes.size == filed.size

  claim result.size == filed.size
  claim every i, case in result {
    case.report == filed[i].id and case.sent == sent[i] and case.verdict == outcomes[i]
  }

  List.filled_by(filed.size, i => Case { report: filed[i].id, sent: sent[i], verdict: outcomes[i] })
}

fn Case.row(self) -> List<Text> {
  var cells: List<Text> = [@report, "{@sent.owner} ({@sent.label()})"]
  match @verdict {
    :assigned(nearest) => cells.push(describe_candidates([nearest]))
    :review(doubt, candidates) => cells.append([doubt.explanation, describe_candidates(candidates)])
    :off_network => {}
  }

  cells
}

fn section(all: [Case], finding: Finding, title: Str, more_columns: [Text]) -> Text {
  var lines: List<List<Text>> = [["Report", "Sent to"] + more_columns]
  for case in all {
    if case.finding() == finding { lines.push(case.row()) }
  }

  if lines.size == 1 { "" } else { "\n{title}\n{unicode.format_table(lines, [])}" }
}

fn count_row(all: [Case], finding: Finding, label: Str) -> List<Text> {
  [all.count(case => case.finding() == finding).with_commas(), label]
}

pub fn to_text(all: [Case]) -> Text {
  totals: List<List<Text>> = [
    [all.size.with_commas(), "in all"],
    count_row(all, :right_crew, "went to the right crew"),
    count_row(all, :wrong_crew, "went to the wrong crew"),
    count_row(all, :set_aside, "set aside for review"),
    count_row(all, :off_network, "off the network"),
  ]

  "Reports\n"
    + unicode.format_table(totals, [:right])
    + section(all, :wrong_crew, "Wrong crew", ["Belongs to"])
    + section(all, :set_aside, "Set aside for review", ["Why", "Could belong to"])
    + section(all, :off_network, "Off the network", [])
}
