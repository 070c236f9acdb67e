// The steps behind network.stet's claims.
part of network

proof fn bounds_are_safe(segments: [Segment], point: Point) {
  claim every each in segments {
    each.line.distance(point) >= each.line.bounds().clearance(point)
  } by {
    geometry.nothing_is_closer_than_its_bounds(each.line, point)
  }
}

proof fn search_is_enough(
  segments: [Segment],
  blocks: [Block],
  report: Report,
  limits: Limits,
  sightings: [Sighting],
) {
  require every segment: Segment { holds(blocks, segment) == segments.has(segment) }
  require is_full_view(sightings, blocks, report, limits.horizon())

  claim verdicts.covers(sightings, sight_all(segments, report), limits)
  claim verdicts.covers(sight_all(segments, report), sightings, limits)
}
