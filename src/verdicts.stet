// Decides who is responsible for a report, from how far it is from each road around it.
part proofs/verdicts

import ./meters { Length }
import ./roads { Stretch }

// A split that's rounded to a centimeter can change a road's distance by this much. With a smaller
// margin, it could move a report from one owner to another.
pub const least_margin = 2

pub type Margin = Length where it >= least_margin

pub data Limits {
  reach: Length,  // A report that's farther than this from every road is off the network.
  margin: Margin,  // A road that's at most this much farther than the nearest is nearly as close.
  bridge_margin: Length,  // This is added to the margin beside a bridge.
}

// The margin beside a bridge, which is the largest that can apply.
pub fn Limits.wide_margin(self) -> Size { @margin + @bridge_margin }

// No road that's farther than this can affect a verdict.
pub fn Limits.horizon(self) -> Size { @reach + @wide_margin() }

// A piece of road as seen from a report. `gap` is the distance to the edge of its pavement, and
// `is_named` says whether the report named its street.
pub data Sighting { stretch: Frozen<Stretch>, gap: Size, is_named: Bool }

// Why a report could belong to more than one owner.
pub table Doubt | explanation: Str {
  bridge        | "at a bridge"
  handover      | "the road changes owner"
  close_roads   | "close to two owners' roads"
  other_street  | "names another owner's street"
}

pub type Verdict = assigned(Sighting) | review(Doubt, candidates: List<Sighting>) | off_network

pub fn Verdict.owner(self) -> Str? {
  if self is :assigned(nearest) { nearest.stretch.owner } else { none }
}

pub spec fn Verdict.is_assigned_to(self, owner: Text) -> Bool {
  self is :assigned(nearest) and nearest.stretch.owner == owner
}

pub spec fn is_nearest(sightings: [Sighting], sighting: Sighting) -> Bool {
  every other in sightings { sighting.gap <= other.gap }
}

pub spec fn is_out_of_reach(sightings: [Sighting], limits: Limits) -> Bool {
  every each in sightings { each.gap > limits.reach }
}

// Whether a report whose nearest road is `least` away is beside a bridge.
pub spec fn is_beside_bridge(sightings: [Sighting], limits: Limits, least: Int) -> Bool {
  any each in sightings {
    each.stretch.is_bridge and each.gap <= least + limits.margin + limits.bridge_margin
  }
}

// The margin that applies when the nearest road is `least` away.
pub spec fn margin_at(sightings: [Sighting], limits: Limits, least: Int) -> Int {
  limits.margin + if is_beside_bridge(sightings, limits, least) { limits.bridge_margin } else { 0 }
}

// Whether this is on the street that the report named, at or near its closest part.
pub spec fn is_named_part(
  sightings: [Sighting],
  limits: Limits,
  margin: Int,
  sighting: Sighting,
) -> Bool {
  sighting.is_named and sighting.gap <= limits.reach and every other in sightings {
    if other.is_named { sighting.gap <= other.gap + margin }
  }
}

// Whether no other owner's road is nearly as close as `nearest`, or is the one that was named.
pub spec fn is_unrivaled(sightings: [Sighting], limits: Limits, nearest: Sighting) -> Bool {
  margin = margin_at(sightings, limits, nearest.gap)
  every other in sightings {
    if other.stretch.owner != nearest.stretch.owner {
      other.gap > nearest.gap + margin and not is_named_part(sightings, limits, margin, other)
    }
  }
}

pub spec fn belongs_to(sightings: [Sighting], limits: Limits, owner: Text) -> Bool {
  any each in sightings {
    each.stretch.owner == owner
      and each.gap <= limits.reach
      and is_nearest(sightings, each)
      and is_unrivaled(sightings, limits, each)
  }
}

// The whole rule. Whatever is neither assigned nor off the network goes to review.
pub spec fn Verdict.follows_from(self, sightings: [Sighting], limits: Limits) -> Bool {
  (self is :off_network) == is_out_of_reach(sightings, limits) and every owner: Text {
    @is_assigned_to(owner) == belongs_to(sightings, limits, owner)
  }
}

// Whether a reviewer should be shown this, when the nearest road is `least` away.
pub spec fn is_candidate(
  sightings: [Sighting],
  limits: Limits,
  least: Int,
  sighting: Sighting,
) -> Bool {
  margin = margin_at(sightings, limits, least)
  sighting.gap <= least + margin or is_named_part(sightings, limits, margin, sighting)
}

// Whether `listed` has the same owner's part of the same road, at least as near as `sighting`.
pub spec fn lists(listed: [Sighting], sighting: Sighting) -> Bool {
  any shown in listed {
    shown.stretch.road == sighting.stretch.road
      and shown.stretch.owner == sighting.stretch.owner
      and shown.is_named == sighting.is_named
      and shown.gap <= sighting.gap
  }
}

// Whether `other` is another owner's road, and is nearly as close as `nearest`.
pub spec fn is_close_rival(
  sightings: [Sighting],
  limits: Limits,
  nearest: Sighting,
  other: Sighting,
) -> Bool {
  other.stretch.owner != nearest.stretch.owner
    and other.gap <= nearest.gap + margin_at(sightings, limits, nearest.gap)
}

// The reason to give for a review. It's a handover only if no other road is in the running.
pub spec fn reason_for(sightings: [Sighting], limits: Limits, nearest: Sighting) -> Doubt {
  if not (any other in sightings { is_close_rival(sightings, limits, nearest, other) }) {
    :other_street
  } else if is_beside_bridge(sightings, limits, nearest.gap) {
    :bridge
  } else if any other in sightings {
    is_close_rival(sightings, limits, nearest, other) and other.stretch.road != nearest.stretch.road
  } {
    :close_roads
  } else {
    :handover
  }
}

// Whether a review gives the right reason, and lists all of the candidates and nothing else.
pub spec fn is_fair_review(
  why: Doubt,
  listed: [Sighting],
  sightings: [Sighting],
  limits: Limits,
  nearest: Sighting,
) -> Bool {
  is_nearest(sightings, nearest)
    and why == reason_for(sightings, limits, nearest)
    and (every each in listed {
      sightings.has(each) and is_candidate(sightings, limits, nearest.gap, each)
    })
    and every each in sightings {
      if is_candidate(sightings, limits, nearest.gap, each) { lists(listed, each) }
    }
}

// The rule for what's shown with a verdict.
pub spec fn Verdict.describes(self, sightings: [Sighting], limits: Limits) -> Bool {
  match self {
    :assigned(nearest) => sightings.has(nearest) and is_nearest(sightings, nearest)
    :review(why, listed) => any nearest in sightings {
      is_fair_review(why, listed, sightings, limits, nearest)
    }
    :off_network => true
  }
}

pub fn judge(sightings: [Sighting], limits: Limits) -> Verdict {
  claim result.follows_from(sightings, limits)
  claim result.describes(sightings, limits)

  nearest = sightings.min_by(rank) else return :off_network
  if nearest.gap > limits.reach { return :off_network }

  // A point has no height to tell a deck from the road below, and a phone's position is poor there.
  wide_margin = limits.wide_margin()
  is_at_bridge =
    sightings.any(each => each.stretch.is_bridge and each.gap <= nearest.gap + wide_margin)
  margin = if is_at_bridge { wide_margin } else { limits.margin }

  // A name can add a candidate but never removes one, so it can't settle a close call.
  named =
    sightings.filter(each => each.is_named and each.gap <= limits.reach).min_by(each => each.gap)
  candidates = sightings.filter(
    each => each.gap <= nearest.gap + margin
      or (each.is_named
        and each.gap <= limits.reach
        and named is some(best)
        and each.gap <= best.gap + margin)
  )

  rivals = candidates.filter(each => each.stretch.owner != nearest.stretch.owner)
  prove margin == margin_at(sightings, limits, nearest.gap)
  prove rivals.is_empty() == is_unrivaled(sightings, limits, nearest)
  if rivals.is_empty() { return :assigned(nearest) }

  why = doubt(nearest, rivals, margin, is_at_bridge)
  proof doubt_gives_the_reason(sightings, limits, nearest, rivals, margin, is_at_bridge)

  listed = one_for_each_road(candidates)
  prove is_fair_review(why, listed, sightings, limits, nearest)
  :review(why, listed)
}

// Nearest first. The rest only decides which of several equally near roads is shown. It covers all
// that's printed, since a tie would be left to the order of the search, which a split can change.
fn rank(sighting: Sighting) -> (Int, Bool, Str, Str, Str) {
  stretch = sighting.stretch
  (sighting.gap, not sighting.is_named, stretch.road, stretch.owner, stretch.street)
}

fn doubt(nearest: Sighting, rivals: [Sighting], margin: Int, is_at_bridge: Bool) -> Doubt {
  close = rivals.filter(rival => rival.gap <= nearest.gap + margin)
  if close.is_empty() { return :other_street }
  if is_at_bridge { return :bridge }
  if close.all(rival => rival.stretch.road == nearest.stretch.road) {
    :handover
  } else {
    :close_roads
  }
}

// Keeps the nearest sighting of each owner's part of each road, so that bends don't repeat it.
fn one_for_each_road(take sightings: List<Sighting>) -> List<Sighting> {
  claim every each in result { (old sightings).has(each) }
  claim every each in old sightings { lists(result, each) }

  sightings.sort_by(rank)
  prove every i in 0..sightings.size {
    every j in 0..i { sightings[j].gap <= sightings[i].gap }
  }

  var listed = List<Sighting>(), seen = Set<(Text, Text, Bool)>()
  for done, each in sightings {
    invariant every shown in listed { sightings[..done].has(shown) }
    invariant every earlier in sightings[..done] { lists(listed, earlier) }
    invariant every key in seen {
      any shown in listed { shown.road_key() == key }
    }

    if seen.add(each.road_key()) { listed.push(each) }
  }

  listed
}

fn Sighting.road_key(self) -> (Text, Text, Bool) { (@stretch.road, @stretch.owner, @is_named) }
