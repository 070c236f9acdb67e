// Finds the roads around each report, and gives it a verdict.
part promises, proofs/network

import ./geometry { Bounds, Point }
import ./meters { Length }
import ./reports { Report }
import ./roads { Segment }
import ./verdicts { Limits, Sighting, Verdict }

// Returns one verdict for each report, in order.
pub fn route(segments: [Segment], reports: [Report], limits: Limits) -> List<Verdict> {
  claim result.size == reports.size

  // The verdicts are those of measuring to every segment, so the search never misses a road.
  claim every i, report in reports {
    result[i].follows_from(sight_all(segments, report), limits_for(report, limits))
  }

  claim every i, report in reports {
    result[i].describes(sight_all(segments, report), limits_for(report, limits))
  }

  // Nothing is carried over from one report to the next.
  claim every i, report in reports { result[i] == decide(group(segments), report, limits) }

  blocks = group(segments)
  var outcomes = List<Verdict>()
  for report in reports {
    own = limits_for(report, limits)
    sightings = look_around(blocks, report, own.horizon())
    verdict = verdicts.judge(sightings, own)
    proof search_is_enough(segments, blocks, report, own, sightings)
    proof verdicts.same_verdict(sightings, sight_all(segments, report), own, verdict)
    proof verdicts.same_description(sightings, sight_all(segments, report), own, verdict)
    outcomes.push(verdict)
  }

  outcomes
}

spec fn decide(blocks: [Block], report: Report, limits: Limits) -> Verdict {
  own = limits_for(report, limits)
  verdicts.judge(look_around(blocks, report, own.horizon()), own)
}

// A report's accuracy takes the place of the margin, and has the same floor.
fn limits_for(report: Report, limits: Limits) -> Limits {
  accuracy = report.accuracy else return limits
  Limits { ..limits, margin: max(accuracy, verdicts.least_margin) }
}

spec fn sight_all(segments: [Segment], report: Report) -> [Sighting] {
  segments.map(segment => sight(segment, report))
}

// The distance to the edge of the pavement. It's 0 anywhere on the pavement, so that a wide road
// doesn't win a crossing just by being wide.
fn gap(segment: Segment, point: Point) -> Size {
  max(segment.line.distance(point) - segment.stretch.width / 2, 0)
}

fn sight(segment: Segment, report: Report) -> Sighting {
  Sighting {
    stretch: segment.stretch,
    gap: gap(segment, report.point),
    is_named: report.street_key != "" and report.street_key == segment.stretch.street_key,
  }
}

// Segments that are near each other, so that a search can skip them all at once.
type Block { segments: List<Segment>, bounds: Bounds, widest: Length }
  claim every each in @segments {
    @bounds.encloses(each.line.bounds()) and each.stretch.width <= @widest
  }

spec fn holds(blocks: [Block], segment: Segment) -> Bool {
  any block in blocks { block.segments.has(segment) }
}

const block_size = 256

fn Block.of(take segment: Segment) -> Block {
  Block { bounds: segment.line.bounds(), widest: segment.stretch.width, segments: [segment] }
}

fn Block.add(edit self, take segment: Segment) {
  @bounds = @bounds.union(segment.line.bounds())
  @widest = max(@widest, segment.stretch.width)
  @segments.push(segment)
}

fn group(segments: [Segment]) -> List<Block> {
  claim every segment: Segment { holds(result, segment) == segments.has(segment) }

  var in_order = copy segments
  in_order.sort_by_int(segment => segment.line.start.z_order())

  var blocks = List<Block>()
  for done, segment in in_order {
    invariant every each: Segment { holds(blocks, each) == in_order[..done].has(each) }

    if edit blocks.last() is some(block) and block.segments.size < block_size {
      block.add(segment)
    } else {
      blocks.push(Block.of(segment))
    }
  }

  blocks
}

// Whether these are sightings of the blocks' segments, with none missing that's within `horizon`.
spec fn is_full_view(sightings: [Sighting], blocks: [Block], report: Report, horizon: Int) -> Bool {
  (every segment: Segment {
    if holds(blocks, segment) and gap(segment, report.point) <= horizon {
      sightings.has(sight(segment, report))
    }
  })
    and every each in sightings {
      any segment: Segment { holds(blocks, segment) and each == sight(segment, report) }
    }
}

fn look_around(blocks: [Block], report: Report, horizon: Size) -> List<Sighting> {
  claim is_full_view(result, blocks, report, horizon)

  var sightings = List<Sighting>()
  for done, block in blocks {
    invariant is_full_view(sightings, blocks[..done], report, horizon)

    proof bounds_are_safe(block.segments, report.point)
    if block.bounds.clearance(report.point) <= horizon + block.widest / 2 {
      sightings.append(block.look_around(report, horizon))
    }
  }

  sightings
}

fn Block.look_around(self, report: Report, horizon: Size) -> List<Sighting> {
  claim every each in @segments {
    if gap(each, report.point) <= horizon { result.has(sight(each, report)) }
  }

  claim every each in result {
    any segment in @segments { each == sight(segment, report) }
  }

  proof bounds_are_safe(@segments, report.point)
  @segments.filter_map(each => {
    is_near = each.line.bounds().clearance(report.point) <= horizon + each.stretch.width / 2
    if is_near { sight(each, report) } else { none }
  })
}
