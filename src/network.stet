// Gives each report its verdict, from the roads that the search finds around it.
part promises, proofs/network

import ./geometry { Point }
import ./measuring { gap, sight, sight_all }
import ./reports { Report }
import ./roads { Segment }
import ./search { Index }
import ./verdicts { Limits, Verdict }

// Returns one verdict for each report, in order.
pub fn route(segments: [Segment], reports: [Report], limits: Limits) -> List<Verdict> {
  claim result.size == reports.size

  // The verdicts are those of measuring to every segment, so the search never misses a road.
  claim every i, report in reports {
    result[i].follows_from(sight_all(segments, report), limits_for(report, limits))
  }

  claim every i, report in reports {
    result[i].describes(sight_all(segments, report), limits_for(report, limits))
  }

  // Nothing is carried over from one report to the next.
  claim every i, report in reports { result[i] == decide(Index.of(segments), report, limits) }

  index = Index.of(segments)
  var outcomes = List<Verdict>()
  for report in reports {
    own = limits_for(report, limits)
    sightings = index.sightings_for(report, own)
    verdict = verdicts.judge(sightings, own)
    proof search.finds_enough(segments, index, report, own, sightings)
    proof verdicts.near_part_is_enough(sightings, sight_all(segments, report), own, verdict)
    proof verdicts.same_description(sightings, sight_all(segments, report), own, verdict)
    outcomes.push(verdict)
  }

  outcomes
}

spec fn decide(index: Index, report: Report, limits: Limits) -> Verdict {
  own = limits_for(report, limits)
  verdicts.judge(index.sightings_for(report, own), own)
}

// A report's accuracy takes the place of the margin, and has the same floor.
fn limits_for(report: Report, limits: Limits) -> Limits {
  accuracy = report.accuracy else return limits
  Limits { ..limits, margin: max(accuracy, verdicts.least_margin) }
}
