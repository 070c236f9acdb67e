// Why cutting a line keeps its distance. This measures each part of a line along and across the
// whole line, so that the parts' distances are fractions with one denominator.
part of geometry

// How far `position` is outside the range from `low` to `high`.
spec fn overshoot(position: Int, low: Int, high: Int) -> Int {
  if position < low { low - position } else if position > high { position - high } else { 0 }
}

spec fn square(n: Int) -> Int { n * n }

spec fn Line.along(self, point: Point) -> Int { dot(@start, @end, point) }
spec fn Line.across(self, point: Point) -> Int { cross(@start, @end, point) }

proof fn equal_fractions(a: Int, b: Int, c: Int, d: Int) {
  require a >= 0, b > 0, c >= 0, d > 0, a * d == c * b
  claim a / b == c / d
}

// Products can be worked out along and across any line.
proof fn products_by_line(line: Line, origin: Point, a: Point, b: Point) {
  claim line.along(line.end) * dot(origin, a, b)
    == (line.along(a) - line.along(origin)) * (line.along(b) - line.along(origin))
      + (line.across(a) - line.across(origin)) * (line.across(b) - line.across(origin))
  claim line.along(line.end) * cross(origin, a, b)
    == (line.along(a) - line.along(origin)) * (line.across(b) - line.across(origin))
      - (line.across(a) - line.across(origin)) * (line.along(b) - line.along(origin))
}

proof fn perpendicular_is_shortest(line: Line, point: Point) {
  require line.along(line.end) > 0
  claim 0 <= square(line.across(point)) / line.along(line.end) <= dot(line.start, point, point)

  products_by_line(line, line.start, point, point)
}

proof fn square_of_part(line: Line, piece: Line, point: Point) {
  require line.along(line.end) > 0
  require line.across(piece.start) == 0, line.across(piece.end) == 0
  require line.along(piece.start) <= line.along(piece.end)

  claim piece.squared_distance(point)
    == (
      square(line.across(point))
        + square(overshoot(line.along(point), line.along(piece.start), line.along(piece.end)))
    ) / line.along(line.end)

  products_by_line(line, piece.start, piece.end, point)
  products_by_line(line, piece.start, piece.end, piece.end)
  products_by_line(line, piece.start, point, point)
  products_by_line(line, piece.end, point, point)
  scaled_cases(
    line.along(line.end),
    line.along(piece.end) - line.along(piece.start),
    line.along(point) - line.along(piece.start),
    line.across(point),
    piece.along(point),
    piece.along(piece.end),
    piece.across(point),
    dot(piece.start, point, point),
    dot(piece.end, point, point),
  )
}

// The three cases of `squared_distance`, for a piece that's `span` long and a point at (x, y) from
// its start, as `along` and `across` measure them on a line whose squared length is `scale`.
proof fn scaled_cases(
  scale: Int,
  span: Int,
  x: Int,
  y: Int,
  along: Int,
  length: Int,
  across: Int,
  to_start: Int,
  to_end: Int,
) {
  require scale > 0, span >= 0
  require scale * along == span * x, scale * length == span * span, scale * across == span * y
  require scale * to_start == x * x + y * y, scale * to_end == (x - span) * (x - span) + y * y

  claim (square(y) + square(overshoot(x, 0, span))) / scale
    == if along <= 0 {
      to_start
    } else if along >= length {
      to_end
    } else {
      across * across / length
    }

  if 0 < along < length { equal_fractions(across * across, length, y * y, scale) }
}

proof fn splitting_keeps_square(line: Line, cut: Point, point: Point) {
  require line.passes_through(cut)

  claim line.squared_distance(point) == min(
    Line { ..line, end: cut }.squared_distance(point),
    Line { ..line, start: cut }.squared_distance(point),
  )

  length = line.along(line.end)
  if length > 0 {
    square_of_part(line, line, point)
    square_of_part(line, Line { ..line, end: cut }, point)
    square_of_part(line, Line { ..line, start: cut }, point)
    nearer_range(line.along(point), line.across(point), line.along(cut), length)
  } else {
    prove cut == line.start
  }
}

proof fn nearer_range(x: Int, y: Int, cut: Int, length: Int) {
  require 0 <= cut <= length, length > 0

  claim (square(y) + square(overshoot(x, 0, length))) / length == min(
    (square(y) + square(overshoot(x, 0, cut))) / length,
    (square(y) + square(overshoot(x, cut, length))) / length,
  )
}
