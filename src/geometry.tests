pub fn at(x: Coordinate, y: Coordinate) -> Point { Point { x, y } }

const level_line = Line { start: at(0, 0), end: at(100, 0) }

expect level_line.distance(at(40, 0)) == 0
expect level_line.distance(at(40, -7)) == 7
expect level_line.distance(at(-3, 4)) == 5
expect level_line.distance(at(105, 12)) == 13
expect Line { start: at(1, 1), end: at(1, 1) }.distance(at(4, 5)) == 5

test "a rectangle is as far as its nearest side or corner" {
  bounds = Line { start: at(0, 0), end: at(100, 50) }.bounds()
  (point, away) = each((at(40, 20), 0), (at(40, 57), 7), (at(-3, -4), 5), (at(105, 62), 13))
  expect bounds.is_within(away, point) and not bounds.is_within(away - 1, point)
}

test "a distance is rounded down" {
  expect Line { start: at(0, 0), end: at(10, 10) }.distance(at(0, 7)) == 4  // It's 4.95.
  expect at(1, 1).distance(at(-6, 8)) == 9                                  // It's 9.90.
}

test "the map's far corners don't overflow" {
  (low, high) = (-1_000_000_000, 1_000_000_000)
  expect Line { start: at(low, low), end: at(high, high) }.distance(at(low, high)) == 1_414_213_562
  expect Line { start: at(low, low), end: at(low, low) }.distance(at(high, high)) == 2_828_427_124
  expect at(low, low).distance(at(high, high)) == 2_828_427_124
}

test "it agrees with projecting onto the line in floats" (line: Line, point: Point) {
  (run, rise) = (F64(line.end.x - line.start.x), F64(line.end.y - line.start.y))
  (x, y) = (F64(point.x - line.start.x), F64(point.y - line.start.y))
  share = if line.start == line.end {
    0.0
  } else {
    ((x * run + y * rise) / (run * run + rise * rise)).clamp(0.0, 1.0)
  }

  expected = (x - share * run).hypot(y - share * rise)
  expect -0.001 < expected - F64(line.distance(point)) < 1.001
}
