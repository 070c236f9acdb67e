// An index of the map, which finds the roads that matter to a report without measuring to them all.
part proofs/search

import ./geometry { Bounds, Point }
import ./measuring { gap, sight, sight_all }
import ./meters { Length }
import ./reports { Report }
import ./roads { Segment }
import ./verdicts { Limits, Sighting }

// Segments that are near each other, so that a search can skip them all at once.
type Block { segments: List<Segment>, bounds: Bounds, widest: Length }
  claim @segments.size > 0
  claim every each in @segments {
    @bounds.encloses(each.line.bounds()) and each.stretch.width <= @widest
  }

spec fn holds(blocks: [Block], segment: Segment) -> Bool {
  any block in blocks { block.segments.has(segment) }
}

// A search tests every block, and then every segment of the near ones, so small blocks slow the
// first part and large ones the second. Of the powers of two from 64 to 1,024, this was the
// quickest on the town of 100,000 roads. The size changes no verdict.
const block_size = 256

fn Block.of(take segment: Segment) -> Block {
  Block { bounds: segment.line.bounds(), widest: segment.stretch.width, segments: [segment] }
}

fn Block.add(edit self, take segment: Segment) {
  @bounds = @bounds.union(segment.line.bounds())
  @widest = max(@widest, segment.stretch.width)
  @segments.push(segment)
}

fn z_order(segment: Segment) -> Int { segment.line.start.z_order() }

fn group(segments: [Segment]) -> List<Block> {
  claim every segment: Segment { holds(result, segment) == segments.has(segment) }

  var in_order = copy segments
  in_order.sort_by_int(z_order)

  var blocks = List<Block>()
  for done, segment in in_order {
    invariant every each: Segment { holds(blocks, each) == in_order[..done].has(each) }

    if edit blocks.last() is some(block) and block.segments.size < block_size {
      block.add(segment)
    } else {
      blocks.push(Block.of(segment))
    }
  }

  blocks
}

// The segment that comes next after the point in the blocks' order, or else the last. It's likely
// to be near, and a poor guess only makes the search slower.
fn guess_nearest(blocks: [Block], point: Point) -> Segment? {
  claim never panics
  claim if result is some(guess) { holds(blocks, guess) } else { blocks.is_empty() }

  order = point.z_order()
  passed = blocks.partition_point(block => z_order(block.segments[block.segments.size - 1]) < order)
  block = blocks.get(passed) else return blocks.last()?.segments.last()
  block.segments[block.segments.partition_point(each => z_order(each) < order)]
}

// Whether these are all sightings of the blocks' segments.
spec fn is_view_of(sightings: [Sighting], blocks: [Block], report: Report) -> Bool {
  every each in sightings {
    any segment: Segment { holds(blocks, segment) and each == sight(segment, report) }
  }
}

// Whether none of the blocks' segments is missing that's within `cutoff`.
spec fn is_full_view(sightings: [Sighting], blocks: [Block], report: Report, cutoff: Int) -> Bool {
  every segment: Segment {
    if holds(blocks, segment) and gap(segment, report.point) <= cutoff {
      sightings.has(sight(segment, report))
    }
  }
}

// Finds the segments that are nearly as close as the blocks' nearest, if that's within reach. The
// cutoff is never beyond `limits.horizon()`, and shrinks as nearer segments are found, so a large
// reach costs little more than a small one.
fn search_blocks(blocks: [Block], report: Report, limits: Limits) -> List<Sighting> {
  claim is_view_of(result, blocks, report)
  claim is_full_view(result, blocks, report, limits.horizon()) or any seen in result {
    is_full_view(result, blocks, report, seen.gap + limits.wide_margin())
  }

  guess = guess_nearest(blocks, report.point) else return []
  var sightings: List<Sighting> = [sight(guess, report)]
  var least = min(sightings[0].gap, limits.reach)
  for done, block in blocks {
    invariant is_full_view(sightings, blocks[..done], report, least + limits.wide_margin())
    invariant least == limits.reach or any seen in sightings { seen.gap == least }

    cutoff = least + limits.wide_margin()
    proof block_is_safe(block, report.point, cutoff)
    if block.bounds.is_within(cutoff + block.widest / 2, report.point) {
      found = block.sight_within(report, cutoff)
      if found.min_by(each => each.gap) is some(nearest) { least = min(least, nearest.gap) }
      sightings.append(found)
    }
  }

  sightings
}

// Sights the segments that are within `cutoff`, and any others that their bounds don't rule out.
fn Block.sight_within(self, report: Report, cutoff: Size) -> List<Sighting> {
  claim every each in @segments {
    if gap(each, report.point) <= cutoff { result.has(sight(each, report)) }
  }

  claim every each in result {
    any segment in @segments { each == sight(segment, report) }
  }

  proof bounds_are_safe(@segments, report.point)
  @segments.filter_map(each => {
    // This uses the block's width, since fetching each stretch's own would double the search's
    // time.
    is_near = each.line.bounds().clearance(report.point) <= cutoff + @widest / 2
    if is_near { sight(each, report) } else { none }
  })
}

// The whole map's blocks, and each street's own, since a named street counts however many roads are
// nearer than it.
pub type Index { all: List<Block>, by_street: Map<Text, List<Block>> }
  claim every segment: Segment {
    if holds(@all, segment) and segment.stretch.street_key != "" {
      @by_street.get(segment.stretch.street_key) is some(blocks) and holds(blocks, segment)
    }
  }

  claim every street, blocks in @by_street {
    street != "" and every segment: Segment {
      if holds(blocks, segment) {
        holds(@all, segment) and segment.stretch.street_key == street
      }
    }
  }

pub fn Index.of(segments: [Segment]) -> Index {
  claim every segment: Segment { holds(result.all, segment) == segments.has(segment) }

  var by_street = Map<Text, List<Block>>()
  streets = segments.group_by(each => each.stretch.street_key)
  for street, parts in streets {
    invariant every each in segments {
      key = each.stretch.street_key
      key == "" or _rest.has(key) or (by_street.get(key) is some(blocks) and holds(blocks, each))
    }

    invariant every key, blocks in by_street {
      key != "" and every segment: Segment {
        if holds(blocks, segment) { segments.has(segment) and segment.stretch.street_key == key }
      }
    }

    if street != "" { by_street[street] = group(parts) }
  }

  Index { all: group(segments), by_street }
}

// Finds every segment that could affect the report's verdict, and perhaps some others.
//
// A segment may come up to four times, since both searches may find it, and each may also start
// from it. That's harmless, because `judge` never counts sightings, and a review lists each road
// once. `route` proves that the verdict is the one from sighting every segment just once.
pub fn Index.sightings_for(self, report: Report, limits: Limits) -> List<Sighting> {
  claim is_view_of(result, @all, report)
  claim every segment: Segment {
    if holds(@all, segment) {
      verdicts.accounts_for(result, sight(segment, report), limits)
    }
  }

  var sightings = search_blocks(@all, report, limits)
  if @by_street.get(report.street_key) is some(blocks) {
    sightings.append(search_blocks(blocks, report, limits))
  }

  sightings
}
