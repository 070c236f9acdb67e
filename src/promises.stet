// The rules in NOTES.md, proved of `route` for every map, report and limit.
part of network

spec fn is_nearest(segments: [Segment], segment: Segment, point: Point) -> Bool {
  segments.has(segment) and every other in segments { gap(segment, point) <= gap(other, point) }
}

// Rule 12's margin, said without `limits_for`, so that the rules would fail if that were wrong.
spec fn margin_of(report: Report, limits: Limits) -> Int {
  if report.accuracy is some(accuracy) { max(accuracy, 2) } else { limits.margin }
}

// Whether `first` and `second` are `whole` cut in two. They may get road ids of their own.
spec fn is_split_into(whole: Segment, first: Segment, second: Segment) -> Bool {
  whole.line.passes_through(first.line.end)
    and first.line.start == whole.line.start
    and first.line.end == second.line.start
    and second.line.end == whole.line.end
    and first.stretch == roads.Stretch { ..whole.stretch, road: first.stretch.road }
    and second.stretch == roads.Stretch { ..whole.stretch, road: second.stretch.road }
}

// Rule 1. `after` is the map `before` with one segment split, and may be in any order.
pub proof fn splitting_changes_no_owner(
  before: [Segment],
  after: [Segment],
  whole: Segment,
  first: Segment,
  second: Segment,
  reports: [Report],
  limits: Limits,
  i: Size,
) {
  require i < reports.size, is_split_into(whole, first, second)
  require before.has(whole), after.has(first), after.has(second)
  require every each in before { each == whole or after.has(each) }
  require every each in after { each == first or each == second or before.has(each) }

  claim every owner: Text {
    route(after, reports, limits)[i].is_assigned_to(owner)
      == route(before, reports, limits)[i].is_assigned_to(owner)
  }

  claim (route(after, reports, limits)[i] is :off_network)
    == (route(before, reports, limits)[i] is :off_network)

  own = limits_for(reports[i], limits)
  split_is_covered(before, after, whole, first, second, reports[i], own)
  (old_view, new_view) = (sight_all(before, reports[i]), sight_all(after, reports[i]))
  prove every verdict: Verdict {
    if verdict.follows_from(old_view, own) { verdict.follows_from(new_view, own) }
  } by {
    verdicts.same_verdict(old_view, new_view, own, verdict)
  }
}

// Whether `piece` is the part of `whole` that ends at point `j` of the path, under any road id.
spec fn is_piece(piece: Segment, whole: Segment, path: [Point], j: Int) -> Bool {
  1 <= j < path.size
    and piece.line == geometry.piece_of(path, j)
    and piece.stretch == roads.Stretch { ..whole.stretch, road: piece.stretch.road }
}

// Whether `after` is `before` with each segment cut at the points of its path, which may have been
// rounded. The path of a segment that isn't cut is just its two ends.
spec fn is_cut_along(before: [Segment], paths: [List<Point>], after: [Segment]) -> Bool {
  paths.size == before.size
    and (every k, whole in before { whole.line.is_traced_by(paths[k]) })
    and (every k, whole in before {
      every j in 1..paths[k].size {
        any piece in after { is_piece(piece, whole, paths[k], j) }
      }
    })
    and every piece in after {
      any k, whole in before {
        any j in 1..paths[k].size { is_piece(piece, whole, paths[k], j) }
      }
    }
}

// Rule 1, for any number of splits that are rounded to a point beside the road.
pub proof fn rounded_splits_move_no_report_between_owners(
  before: [Segment],
  paths: [List<Point>],
  after: [Segment],
  was: Text,
  now: Text,
  reports: [Report],
  limits: Limits,
  i: Size,
) {
  require i < reports.size, is_cut_along(before, paths, after)

  claim if route(before, reports, limits)[i].is_assigned_to(was)
      and route(after, reports, limits)[i].is_assigned_to(now) {
    was == now
  }

  cuts_are_nearly_covered(before, paths, after, reports[i])
  (old_view, new_view) = (sight_all(before, reports[i]), sight_all(after, reports[i]))

  // To swap owners, a lead of more than the margin would have to become one the other way.
  verdicts.margin_absorbs_rounding(old_view, new_view, limits_for(reports[i], limits), was, now)
}

// Rule 2. It holds whatever street the report names.
pub proof fn close_calls_are_reviewed(
  segments: [Segment],
  nearest: Segment,
  rival: Segment,
  reports: [Report],
  limits: Limits,
  i: Size,
) {
  require i < reports.size, is_nearest(segments, nearest, reports[i].point)
  require gap(nearest, reports[i].point) <= limits.reach
  require segments.has(rival), rival.stretch.owner != nearest.stretch.owner
  require gap(rival, reports[i].point) - gap(nearest, reports[i].point)
    <= margin_of(reports[i], limits)
      + if nearest.stretch.is_bridge or rival.stretch.is_bridge { limits.bridge_margin } else { 0 }

  claim route(segments, reports, limits)[i] is :review(_, _)

  (view, own) = (sight_all(segments, reports[i]), limits_for(reports[i], limits))
  verdicts.rival_forces_review(view, own, sight(nearest, reports[i]), sight(rival, reports[i]))
}

// Rule 3, with the size that `route` claims.
pub proof fn only_distant_reports_are_off_the_network(
  segments: [Segment],
  reports: [Report],
  limits: Limits,
  i: Size,
) {
  require i < reports.size

  claim (route(segments, reports, limits)[i] is :off_network)
    == every each in segments { gap(each, reports[i].point) > limits.reach }
}

// Rule 4.
pub proof fn crews_get_only_their_own_roads(
  segments: [Segment],
  nearest: Segment,
  owner: Text,
  reports: [Report],
  limits: Limits,
  i: Size,
) {
  require i < reports.size, is_nearest(segments, nearest, reports[i].point)

  claim if route(segments, reports, limits)[i].is_assigned_to(owner) {
    nearest.stretch.owner == owner and gap(nearest, reports[i].point) <= limits.reach
  }
}

// Rule 4, said without `gap`, so that it would fail if a road were taken to be narrower than it is.
// The report is on the pavement of `under`, around the place that's `n / d` of the way along it.
pub proof fn no_crew_is_sent_to_anothers_pavement(
  segments: [Segment],
  under: Segment,
  n: Int,
  d: Int,
  reports: [Report],
  limits: Limits,
  i: Size,
) {
  require i < reports.size, segments.has(under), 0 <= n <= d, d > 0
  require under.line.comes_within(n, d, reports[i].point, under.stretch.width / 2 + 1)

  claim match route(segments, reports, limits)[i] {
    :assigned(shown) => shown.stretch.owner == under.stretch.owner and shown.gap == 0
    :review(_, listed) => any shown in listed { shown.stretch.owner == under.stretch.owner }
    :off_network => false
  }

  geometry.within_radius(under.line, n, d, reports[i].point, under.stretch.width / 2 + 1)
  if route(segments, reports, limits)[i] is :assigned(shown) {
    crews_get_only_their_own_roads(segments, under, shown.stretch.owner, reports, limits, i)
  }
}

// Rule 4 again, which would fail if a road were taken to be wider than it is.
pub proof fn no_crew_is_sent_beyond_its_reach(
  segments: [Segment],
  owner: Text,
  reports: [Report],
  limits: Limits,
  i: Size,
) {
  require i < reports.size

  claim if route(segments, reports, limits)[i].is_assigned_to(owner) {
    any each in segments {
      each.stretch.owner == owner
        and 2 * (each.line.distance(reports[i].point) - limits.reach) <= each.stretch.width
    }
  }
}

// Rule 4, for names. If the named street is within reach and all of it is one owner's, nobody else
// is sent. This doesn't use `sight`, so it would fail if a name were missed.
pub proof fn no_crew_is_sent_to_anothers_named_street(
  segments: [Segment],
  named: Segment,
  owner: Text,
  reports: [Report],
  limits: Limits,
  i: Size,
) {
  require i < reports.size, segments.has(named), gap(named, reports[i].point) <= limits.reach
  require reports[i].street_key != "", named.stretch.street_key == reports[i].street_key
  require every each in segments {
    if each.stretch.street_key == reports[i].street_key {
      each.stretch.owner == named.stretch.owner
    }
  }

  claim if route(segments, reports, limits)[i].is_assigned_to(owner) {
    owner == named.stretch.owner
  }

  (view, own) = (sight_all(segments, reports[i]), limits_for(reports[i], limits))
  verdicts.name_keeps_others_out(view, own, sight(named, reports[i]), owner)
}

// Rule 5. Without it, sending every report to review would keep the other rules.
pub proof fn plain_cases_are_assigned(
  segments: [Segment],
  nearest: Segment,
  reports: [Report],
  limits: Limits,
  i: Size,
) {
  require i < reports.size, is_nearest(segments, nearest, reports[i].point)
  require gap(nearest, reports[i].point) <= limits.reach
  require every other in segments {
    if other.stretch.owner != nearest.stretch.owner {
      gap(other, reports[i].point)
          > gap(nearest, reports[i].point) + margin_of(reports[i], limits) + limits.bridge_margin
        and (reports[i].street_key == "" or reports[i].street_key != other.stretch.street_key)
    }
  }

  claim route(segments, reports, limits)[i].is_assigned_to(nearest.stretch.owner)
}

// Rule 7. An assigned report is shown with the nearest road, and its distance from that road.
pub proof fn the_nearest_road_is_shown(
  segments: [Segment],
  reports: [Report],
  limits: Limits,
  i: Size,
) {
  require i < reports.size

  claim if route(segments, reports, limits)[i] is :assigned(shown) {
    any each in segments {
      is_nearest(segments, each, reports[i].point)
        and shown.stretch == each.stretch
        and shown.gap == gap(each, reports[i].point)
    }
  }
}

// Rule 7. `close` is any road that's nearly as close as the nearest, or is the nearest.
pub proof fn no_close_road_is_hidden_from_review(
  segments: [Segment],
  nearest: Segment,
  close: Segment,
  reports: [Report],
  limits: Limits,
  i: Size,
) {
  require i < reports.size, is_nearest(segments, nearest, reports[i].point), segments.has(close)
  require gap(close, reports[i].point) - gap(nearest, reports[i].point)
    <= margin_of(reports[i], limits)
      + if nearest.stretch.is_bridge or close.stretch.is_bridge { limits.bridge_margin } else { 0 }

  claim if route(segments, reports, limits)[i] is :review(_, listed) {
    any shown in listed {
      shown.stretch.owner == close.stretch.owner
        and shown.stretch.road == close.stretch.road
        and shown.gap <= gap(close, reports[i].point)
    }
  }
}

// Rule 12, with no accuracy. This is the whole rule for a verdict, with the limits as they were
// given.
pub proof fn no_accuracy_leaves_the_limits_alone(
  segments: [Segment],
  reports: [Report],
  limits: Limits,
  i: Size,
) {
  require i < reports.size, reports[i].accuracy is none

  claim route(segments, reports, limits)[i].follows_from(sight_all(segments, reports[i]), limits)
  claim route(segments, reports, limits)[i].describes(sight_all(segments, reports[i]), limits)
}

// Rule 13. The two files may differ in all but this report, and not just in their accuracies.
pub proof fn other_reports_change_no_verdict(
  segments: [Segment],
  reports: [Report],
  others: [Report],
  limits: Limits,
  i: Size,
  j: Size,
) {
  require i < reports.size, j < others.size, reports[i] == others[j]

  claim route(segments, reports, limits)[i] == route(segments, others, limits)[j]
}

// Rule 14. A report whose accuracy figure grows goes to review, or else stays where it was.
pub proof fn a_larger_accuracy_only_adds_doubt(
  segments: [Segment],
  before: [Report],
  after: [Report],
  limits: Limits,
  i: Size,
) {
  require i < before.size, i < after.size
  require after[i] == Report { ..before[i], accuracy: after[i].accuracy }
  require before[i].accuracy is some(was) and after[i].accuracy is some(now) and was <= now

  claim match route(segments, after, limits)[i] {
    :assigned(shown) => route(segments, before, limits)[i].is_assigned_to(shown.stretch.owner)
    :review(_, _) => route(segments, before, limits)[i] is not :off_network
    :off_network => route(segments, before, limits)[i] is :off_network
  }

  view = sight_all(segments, before[i])
  if route(segments, after, limits)[i] is :assigned(shown) {
    (narrow, wide) = (limits_for(before[i], limits), limits_for(after[i], limits))
    verdicts.narrower_margin_keeps_owner(view, narrow, wide, shown.stretch.owner)
  }
}
