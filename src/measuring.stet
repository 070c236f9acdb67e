// Measures how a piece of road lies from a report. The search and the promises both go by this.
import ./geometry { Point }
import ./reports { Report }
import ./roads { Segment }
import ./verdicts { Sighting }

// The distance to the edge of the pavement. It's 0 anywhere on the pavement, so that a wide road
// doesn't win a crossing just by being wide.
pub fn gap(segment: Segment, point: Point) -> Size {
  max(segment.line.distance(point) - segment.stretch.width / 2, 0)
}

pub fn sight(segment: Segment, report: Report) -> Sighting {
  Sighting {
    stretch: segment.stretch,
    gap: gap(segment, report.point),
    is_named: report.street_key != "" and report.street_key == segment.stretch.street_key,
  }
}

// What a report would see with no search to skip any road.
pub spec fn sight_all(segments: [Segment], report: Report) -> [Sighting] {
  segments.map(segment => sight(segment, report))
}
