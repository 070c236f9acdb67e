// The steps behind search.stet's claims.
part of search

proof fn bounds_are_safe(segments: [Segment], point: Point) {
  claim every each in segments {
    each.line.distance(point) >= each.line.bounds().clearance(point)
  } by {
    geometry.nothing_is_closer_than_its_bounds(each.line, point)
  }
}

proof fn block_is_safe(block: Block, point: Point, cutoff: Size) {
  claim every each in block.segments {
    if gap(each, point) <= cutoff { block.bounds.is_within(cutoff + block.widest / 2, point) }
  } by {
    geometry.bounds_are_as_near_as_their_lines(block.bounds, each.line, point)
  }
}

// What the search found is all that a verdict needs of the whole map.
pub proof fn finds_enough(
  segments: [Segment],
  index: Index,
  report: Report,
  limits: Limits,
  sightings: [Sighting],
) {
  require every segment: Segment { holds(index.all, segment) == segments.has(segment) }
  require is_view_of(sightings, index.all, report)
  require every each in segments {
    verdicts.accounts_for(sightings, sight(each, report), limits)
  }

  claim verdicts.is_near_part_of(sightings, sight_all(segments, report), limits)
}
