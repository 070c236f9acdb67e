// Decides who is responsible for a report, from how far it is from each road around it.
part proofs/verdicts

import ./meters { Length }
import ./roads { Stretch }

// A split that's rounded to a centimeter can change a road's distance by this much. With a smaller
// margin, it could move a report from one owner to another.
pub const least_margin = 2

pub type Margin = Length where it >= least_margin

pub data Limits {
  reach: Length,  // A report that's farther than this from every road is off the network.
  margin: Margin,  // A road that's at most this much farther than the nearest is nearly as close.
  bridge_margin: Length,  // This is added to the margin beside a bridge.
}

// No road that's farther than this can affect a verdict.
pub fn Limits.horizon(self) -> Size { @reach + @margin + @bridge_margin }

// A piece of road as seen from a report. `gap` is the distance to the edge of its pavement, and
// `is_named` says whether the report named its street.
pub data Sighting { stretch: Stretch, gap: Size, is_named: Bool }

// Why a report could belong to more than one owner.
pub table Doubt | explanation: Str {
  bridge        | "at a bridge"
  handover      | "the road changes owner"
  close_roads   | "close to two owners' roads"
  other_street  | "names another owner's street"
}

pub type Verdict = assigned(Sighting) | review(Doubt, candidates: List<Sighting>) | off_network

pub spec fn Verdict.is_assigned_to(self, owner: Text) -> Bool {
  self is :assigned(nearest) and nearest.stretch.owner == owner
}

pub spec fn is_nearest(sightings: [Sighting], sighting: Sighting) -> Bool {
  every other in sightings { sighting.gap <= other.gap }
}

pub spec fn is_out_of_reach(sightings: [Sighting], limits: Limits) -> Bool {
  every each in sightings { each.gap > limits.reach }
}

// The margin that applies when the nearest road is `least` away.
pub spec fn margin_at(sightings: [Sighting], limits: Limits, least: Int) -> Int {
  wide = limits.margin + limits.bridge_margin
  if any each in sightings { each.stretch.is_bridge and each.gap <= least + wide } {
    wide
  } else {
    limits.margin
  }
}

// Whether this is on the street that the report named, at or near its closest part.
pub spec fn is_named_part(
  sightings: [Sighting],
  limits: Limits,
  margin: Int,
  sighting: Sighting,
) -> Bool {
  sighting.is_named and sighting.gap <= limits.reach and every other in sightings {
    if other.is_named { sighting.gap <= other.gap + margin }
  }
}

// Whether no other owner's road is nearly as close as `nearest`, or is the one that was named.
pub spec fn is_unrivaled(sightings: [Sighting], limits: Limits, nearest: Sighting) -> Bool {
  margin = margin_at(sightings, limits, nearest.gap)
  every other in sightings {
    if other.stretch.owner != nearest.stretch.owner {
      other.gap > nearest.gap + margin and not is_named_part(sightings, limits, margin, other)
    }
  }
}

pub spec fn belongs_to(sightings: [Sighting], limits: Limits, owner: Text) -> Bool {
  any each in sightings {
    each.stretch.owner == owner
      and each.gap <= limits.reach
      and is_nearest(sightings, each)
      and is_unrivaled(sightings, limits, each)
  }
}

// The whole rule. Whatever is neither assigned nor off the network goes to review.
pub spec fn Verdict.follows_from(self, sightings: [Sighting], limits: Limits) -> Bool {
  (self is :off_network) == is_out_of_reach(sightings, limits) and every owner: Text {
    @is_assigned_to(owner) == belongs_to(sightings, limits, owner)
  }
}

pub fn judge(sightings: [Sighting], limits: Limits) -> Verdict {
  claim result.follows_from(sightings, limits)

  nearest = sightings.min_by(rank) else return :off_network
  if nearest.gap > limits.reach { return :off_network }

  // A point has no height to tell a deck from the road below, and a phone's position is poor there.
  wide_margin = limits.margin + limits.bridge_margin
  is_at_bridge =
    sightings.any(each => each.stretch.is_bridge and each.gap <= nearest.gap + wide_margin)
  margin = if is_at_bridge { wide_margin } else { limits.margin }

  // A name can add a candidate but never removes one, so it can't settle a close call.
  named =
    sightings.filter(each => each.is_named and each.gap <= limits.reach).min_by(each => each.gap)
  candidates = sightings.filter(
    each => each.gap <= nearest.gap + margin
      or (each.is_named
        and each.gap <= limits.reach
        and named is some(best)
        and each.gap <= best.gap + margin)
  )

  rivals = candidates.filter(each => each.stretch.owner != nearest.stretch.owner)
  prove margin == margin_at(sightings, limits, nearest.gap)
  prove rivals.is_empty() == is_unrivaled(sightings, limits, nearest)
  if rivals.is_empty() { return :assigned(nearest) }

  :review(doubt(nearest, rivals, margin, is_at_bridge), one_for_each_road(candidates))
}

// Nearest first. The rest only decides which of several equally near roads is shown. It covers all
// that's printed, since a tie would be left to the order of the search, which a split can change.
fn rank(sighting: Sighting) -> (Int, Bool, Str, Str, Str) {
  stretch = sighting.stretch
  (sighting.gap, not sighting.is_named, stretch.road, stretch.owner, stretch.street)
}

fn doubt(nearest: Sighting, rivals: [Sighting], margin: Int, is_at_bridge: Bool) -> Doubt {
  close = rivals.filter(rival => rival.gap <= nearest.gap + margin)
  if close.is_empty() { return :other_street }
  if is_at_bridge { return :bridge }
  if close.all(rival => rival.stretch.road == nearest.stretch.road) {
    :handover
  } else {
    :close_roads
  }
}

// Keeps the nearest sighting of each owner's part of each road, so that bends don't repeat it.
fn one_for_each_road(take sightings: List<Sighting>) -> List<Sighting> {
  sightings.sort_by(rank)
  var seen = Set<(Text, Text, Bool)>()
  sightings.filter(each => seen.add((each.stretch.road, each.stretch.owner, each.is_named)))
}
