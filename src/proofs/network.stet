// The steps behind promises.stet's claims.
part of network

proof fn split_is_covered(
  before: [Segment],
  after: [Segment],
  whole: Segment,
  first: Segment,
  second: Segment,
  report: Report,
  limits: Limits,
) {
  require is_split_into(whole, first, second)
  require before.has(whole), after.has(first), after.has(second)
  require every each in before { each == whole or after.has(each) }
  require every each in after { each == first or each == second or before.has(each) }

  claim verdicts.covers(sight_all(before, report), sight_all(after, report), limits)
  claim verdicts.covers(sight_all(after, report), sight_all(before, report), limits)

  geometry.splitting_keeps_distance(whole.line, first.line.end, report.point)
  prove gap(whole, report.point) == min(gap(first, report.point), gap(second, report.point))
  prove sight_all(before, report).has(sight(whole, report))
  prove sight_all(after, report).has(sight(first, report))
  prove sight_all(after, report).has(sight(second, report))
}

proof fn pieces_are_nearly_as_far(whole: Segment, path: [Point], after: [Segment], point: Point) {
  require whole.line.is_traced_by(path)
  require every j in 1..path.size {
    any piece in after { is_piece(piece, whole, path, j) }
  }

  claim any piece in after {
    piece.stretch.owner == whole.stretch.owner and gap(piece, point) <= gap(whole, point) + 2
  }

  claim every piece in after {
    every j in 1..path.size {
      if is_piece(piece, whole, path, j) { gap(whole, point) <= gap(piece, point) + 2 }
    }
  }

  geometry.tracing_nearly_keeps_distance(whole.line, path, point)
}

proof fn cuts_are_nearly_covered(
  before: [Segment],
  paths: [List<Point>],
  after: [Segment],
  report: Report,
) {
  require is_cut_along(before, paths, after)

  claim verdicts.nearly_covers(sight_all(before, report), sight_all(after, report))
  claim verdicts.nearly_covers(sight_all(after, report), sight_all(before, report))

  point = report.point
  prove every k, whole in before {
    (any piece in after {
      piece.stretch.owner == whole.stretch.owner and gap(piece, point) <= gap(whole, point) + 2
    })
      and every piece in after {
        every j in 1..paths[k].size {
          if is_piece(piece, whole, paths[k], j) { gap(whole, point) <= gap(piece, point) + 2 }
        }
      }
  } by {
    pieces_are_nearly_as_far(whole, paths[k], after, point)
  }
}
