// Why a verdict doesn't depend on the order of the sightings, or on those that add nothing.
part of verdicts

// Whether `twin` says all that `sighting` does: it's the same kind of road, and is no farther.
pub spec fn stands_in_for(twin: Sighting, sighting: Sighting) -> Bool {
  twin.gap <= sighting.gap
    and twin.is_named == sighting.is_named
    and twin.stretch.owner == sighting.stretch.owner
    and twin.stretch.is_bridge == sighting.stretch.is_bridge
}

pub spec fn covers(twins: [Sighting], sightings: [Sighting], limits: Limits) -> Bool {
  every each in sightings {
    if each.gap <= limits.horizon() {
      any twin in twins { stands_in_for(twin, each) }
    }
  }
}

proof fn no_new_rival(
  a: [Sighting],
  b: [Sighting],
  limits: Limits,
  nearest: Sighting,
  other: Sighting,
) {
  require covers(a, b, limits), covers(b, a, limits), nearest.gap <= limits.reach
  require is_unrivaled(a, limits, nearest),
    b.has(other),
    other.stretch.owner != nearest.stretch.owner

  claim other.gap > nearest.gap + margin_at(a, limits, nearest.gap)
  claim not is_named_part(b, limits, margin_at(a, limits, nearest.gap), other)
}

proof fn owner_carries_over(a: [Sighting], b: [Sighting], limits: Limits, owner: Text) {
  require covers(a, b, limits), covers(b, a, limits)
  claim if belongs_to(a, limits, owner) { belongs_to(b, limits, owner) }

  if a.first_where(
    each => each.stretch.owner == owner
      and each.gap <= limits.reach
      and is_nearest(a, each)
      and is_unrivaled(a, limits, each)
  ) is some(nearest) {
    prove any twin in b { stands_in_for(twin, nearest) }
    if b.first_where(each => stands_in_for(each, nearest)) is some(twin) {
      prove every other in b { nearest.gap <= other.gap }
      margin = margin_at(a, limits, nearest.gap)
      prove every other in b {
        if other.stretch.owner != owner {
          other.gap > nearest.gap + margin and not is_named_part(b, limits, margin, other)
        }
      } by {
        no_new_rival(a, b, limits, nearest, other)
      }
    }
  }
}

pub proof fn same_verdict(a: [Sighting], b: [Sighting], limits: Limits, verdict: Verdict) {
  require covers(a, b, limits), covers(b, a, limits), verdict.follows_from(a, limits)
  claim verdict.follows_from(b, limits)

  prove every owner: Text { belongs_to(a, limits, owner) == belongs_to(b, limits, owner) } by {
    // The lists cover each other, so the same argument works in both directions.
    owner_carries_over(a, b, limits, owner)  // This is from `a` to `b`,
    owner_carries_over(b, a, limits, owner)  // and this is back again.
  }
}

pub proof fn rival_forces_review(
  sightings: [Sighting],
  limits: Limits,
  nearest: Sighting,
  rival: Sighting,
) {
  require sightings.has(nearest), is_nearest(sightings, nearest), nearest.gap <= limits.reach
  require sightings.has(rival), rival.stretch.owner != nearest.stretch.owner
  require rival.gap <= nearest.gap + margin_at(sightings, limits, nearest.gap)

  claim every verdict: Verdict {
    if verdict.follows_from(sightings, limits) { verdict is :review(_, _) }
  } by {
    if verdict is :assigned(chosen) { prove verdict.is_assigned_to(chosen.stretch.owner) }
  }
}

pub proof fn name_keeps_others_out(
  sightings: [Sighting],
  limits: Limits,
  named: Sighting,
  owner: Text,
) {
  require sightings.has(named), named.is_named, named.gap <= limits.reach
  require every each in sightings {
    if each.is_named { each.stretch.owner == named.stretch.owner }
  }

  claim if belongs_to(sightings, limits, owner) { owner == named.stretch.owner }

  if sightings.filter(each => each.is_named).min_by(each => each.gap) is some(closest) {
    prove is_named_part(sightings, limits, 0, closest)
  }
}

pub proof fn narrower_margin_keeps_owner(
  sightings: [Sighting],
  narrow: Limits,
  wide: Limits,
  owner: Text,
) {
  require narrow.margin <= wide.margin, narrow == Limits { ..wide, margin: narrow.margin }
  claim if belongs_to(sightings, wide, owner) { belongs_to(sightings, narrow, owner) }
}

// This is a lemma of its own because the search is slow among all that's known in `judge`.
proof fn doubt_gives_the_reason(
  sightings: [Sighting],
  limits: Limits,
  nearest: Sighting,
  rivals: [Sighting],
  margin: Int,
  is_at_bridge: Bool,
) {
  require margin == margin_at(sightings, limits, nearest.gap)
  require is_at_bridge == is_beside_bridge(sightings, limits, nearest.gap)
  require every each in rivals {
    sightings.has(each) and each.stretch.owner != nearest.stretch.owner
  }

  require every each in sightings {
    if is_close_rival(sightings, limits, nearest, each) { rivals.has(each) }
  }

  claim doubt(nearest, rivals, margin, is_at_bridge) == reason_for(sightings, limits, nearest)
}

// Whether `nearer` keeps `sighting` from being a candidate. Only its own street can do that to a
// named one.
pub spec fn overshadows(nearer: Sighting, sighting: Sighting, limits: Limits) -> Bool {
  nearer.gap + limits.wide_margin() < sighting.gap and (nearer.is_named or not sighting.is_named)
}

// Whether `near` has this sighting, or can do without it.
pub spec fn accounts_for(near: [Sighting], sighting: Sighting, limits: Limits) -> Bool {
  near.has(sighting)
    or sighting.gap > limits.horizon()
    or any nearer in near { overshadows(nearer, sighting, limits) }
}

// Whether `near` is `all` without some of the sightings that can't affect a verdict.
pub spec fn is_near_part_of(near: [Sighting], all: [Sighting], limits: Limits) -> Bool {
  (every each in near { all.has(each) }) and every each in all { accounts_for(near, each, limits) }
}

pub proof fn near_part_is_enough(
  near: [Sighting],
  all: [Sighting],
  limits: Limits,
  verdict: Verdict,
) {
  require is_near_part_of(near, all, limits), verdict.follows_from(near, limits)
  claim verdict.follows_from(all, limits)

  prove every each in all {
    if each.gap <= limits.reach and is_nearest(all, each) {
      near.has(each) and is_nearest(near, each)
    }
  }

  prove every each in near {
    if each.gap <= limits.reach and is_nearest(near, each) {
      is_nearest(all, each) and is_unrivaled(all, limits, each) == is_unrivaled(near, limits, each)
    }
  }
}

proof fn same_review(
  why: Doubt,
  listed: [Sighting],
  near: [Sighting],
  all: [Sighting],
  limits: Limits,
  nearest: Sighting,
) {
  require is_near_part_of(near, all, limits), nearest.gap <= limits.reach
  require is_fair_review(why, listed, near, limits, nearest)
  claim is_fair_review(why, listed, all, limits, nearest)
}

pub proof fn same_description(near: [Sighting], all: [Sighting], limits: Limits, verdict: Verdict) {
  require is_near_part_of(near, all, limits)
  require verdict.follows_from(near, limits), verdict.describes(near, limits)
  claim verdict.describes(all, limits)

  if verdict is :review(why, listed)
      and near.first_where(each => is_fair_review(why, listed, near, limits, each))
        is some(nearest) {
    same_review(why, listed, near, all, limits, nearest)
  }
}

// Whether each sighting's owner has a road among `twins` that's at most 2 cm farther.
pub spec fn nearly_covers(twins: [Sighting], sightings: [Sighting]) -> Bool {
  every each in sightings {
    any twin in twins {
      twin.stretch.owner == each.stretch.owner and twin.gap <= each.gap + 2
    }
  }
}

pub proof fn margin_absorbs_rounding(
  a: [Sighting],
  b: [Sighting],
  limits: Limits,
  was: Text,
  now: Text,
) {
  require nearly_covers(a, b), nearly_covers(b, a)
  claim if belongs_to(a, limits, was) and belongs_to(b, limits, now) { was == now }
}
