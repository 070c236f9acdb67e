// Decides who is responsible for a report, from how far it is from each road around it.
import ./meters { Length }
import ./roads { Stretch }

pub data Limits {
  reach: Length,  // A report that's farther than this from every road is off the network.
  margin: Length,  // A road that's at most this much farther than the nearest is nearly as close.
  bridge_margin: Length,  // This is added to the margin beside a bridge.
}

// No road that's farther than this can affect a verdict.
pub fn Limits.horizon(self) -> Size { @reach + @margin + @bridge_margin }

// A piece of road as seen from a report. `gap` is the distance to the edge of its pavement, and
// `is_named` says whether the report named its street.
pub data Sighting { stretch: Stretch, gap: Size, is_named: Bool }

// Why a report could belong to more than one owner.
pub table Doubt | explanation: Str {
  bridge        | "at a bridge"
  handover      | "the road changes owner"
  close_roads   | "close to two owners' roads"
  other_street  | "names another owner's street"
}

pub type Verdict = assigned(Sighting) | review(Doubt, candidates: List<Sighting>) | off_network

pub fn Verdict.is_assigned_to(self, owner: Str) -> Bool {
  self is :assigned(nearest) and nearest.stretch.owner == owner
}

pub fn judge(sightings: [Sighting], limits: Limits) -> Verdict {
  nearest = sightings.min_by(rank) else return :off_network
  if nearest.gap > limits.reach { return :off_network }

  // A point has no height to tell a deck from the road below, and a phone's position is poor there.
  wide_margin = limits.margin + limits.bridge_margin
  is_at_bridge =
    sightings.any(each => each.stretch.is_bridge and each.gap <= nearest.gap + wide_margin)
  margin = if is_at_bridge { wide_margin } else { limits.margin }

  // A name can add a candidate but never removes one, so it can't settle a close call.
  named =
    sightings.filter(each => each.is_named and each.gap <= limits.reach).min_by(each => each.gap)
  candidates = sightings.filter(
    each => each.gap <= nearest.gap + margin
      or (each.is_named
        and each.gap <= limits.reach
        and named is some(best)
        and each.gap <= best.gap + margin)
  )

  rivals = candidates.filter(each => each.stretch.owner != nearest.stretch.owner)
  if rivals.is_empty() { return :assigned(nearest) }

  :review(doubt(nearest, rivals, margin, is_at_bridge), one_for_each_road(candidates))
}

// Nearest first. The rest only decides which of several equally near roads is shown.
fn rank(sighting: Sighting) -> (Int, Bool, Str) {
  (sighting.gap, not sighting.is_named, sighting.stretch.road)
}

fn doubt(nearest: Sighting, rivals: [Sighting], margin: Int, is_at_bridge: Bool) -> Doubt {
  close = rivals.filter(rival => rival.gap <= nearest.gap + margin)
  if close.is_empty() { return :other_street }
  if is_at_bridge { return :bridge }
  if close.all(rival => rival.stretch.road == nearest.stretch.road) {
    :handover
  } else {
    :close_roads
  }
}

// Keeps the nearest sighting of each owner's part of each road, so that bends don't repeat it.
fn one_for_each_road(take sightings: List<Sighting>) -> List<Sighting> {
  sightings.sort_by(rank)
  var seen = Set<(Text, Text, Bool)>()
  sightings.filter(each => seen.add((each.stretch.road, each.stretch.owner, each.is_named)))
}
