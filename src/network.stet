// Finds the roads around each report, and gives it a verdict.
import ./geometry { Bounds, Point }
import ./meters { Length }
import ./reports { Report }
import ./roads { Segment }
import ./verdicts { Limits, Sighting, Verdict }

// Returns one verdict for each report, in order.
pub fn route(segments: [Segment], reports: [Report], limits: Limits) -> List<Verdict> {
  blocks = group(segments)
  reports.map(report => verdicts.judge(look_around(blocks, report, limits.horizon()), limits))
}

// The distance to the edge of the pavement. It's 0 anywhere on the pavement, so that a wide road
// doesn't win a crossing just by being wide.
fn gap(segment: Segment, point: Point) -> Size {
  max(segment.line.distance(point) - segment.stretch.width / 2, 0)
}

fn sight(segment: Segment, report: Report) -> Sighting {
  Sighting {
    stretch: segment.stretch,
    gap: gap(segment, report.point),
    is_named: report.street_key != "" and report.street_key == segment.stretch.street_key,
  }
}

// Segments that are near each other, so that a search can skip them all at once.
type Block { segments: List<Segment>, bounds: Bounds, widest: Length }

const block_size = 256

fn Block.of(take segment: Segment) -> Block {
  Block { bounds: segment.line.bounds(), widest: segment.stretch.width, segments: [segment] }
}

fn Block.add(edit self, take segment: Segment) {
  @bounds = @bounds.union(segment.line.bounds())
  @widest = max(@widest, segment.stretch.width)
  @segments.push(segment)
}

fn group(segments: [Segment]) -> List<Block> {
  var in_order = copy segments
  in_order.sort_by_int(segment => segment.line.start.z_order())

  var blocks = List<Block>()
  for segment in in_order {
    if edit blocks.last() is some(block) and block.segments.size < block_size {
      block.add(segment)
    } else {
      blocks.push(Block.of(segment))
    }
  }

  blocks
}

// Sights every segment whose pavement is within `horizon`, and maybe a few more.
fn look_around(blocks: [Block], report: Report, horizon: Size) -> List<Sighting> {
  var sightings = List<Sighting>()
  for block in blocks {
    if block.bounds.clearance(report.point) > horizon + block.widest / 2 { continue }

    for segment in block.segments {
      if segment.line.bounds().clearance(report.point) <= horizon + segment.stretch.width / 2 {
        sightings.push(sight(segment, report))
      }
    }
  }

  sightings
}
