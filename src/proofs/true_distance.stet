// Why `distance` is the least distance to any place on a line.
part of geometry

// The line's nearest place to the point is `foot / scale` of the way along.
spec fn Line.scale(self) -> Int { max(@along(@end), 1) }
spec fn Line.foot(self, point: Point) -> Int { max(min(@along(point), @along(@end)), 0) }

// The vector from the point to the place that's `n / d` of the way along, times d.
spec fn Line.east(self, n: Int, d: Int, point: Point) -> Int {
  d * (@start.x - point.x) + n * (@end.x - @start.x)
}

spec fn Line.north(self, n: Int, d: Int, point: Point) -> Int {
  d * (@start.y - point.y) + n * (@end.y - @start.y)
}

spec fn Line.square_at(self, n: Int, d: Int, point: Point) -> Int {
  square(@east(n, d, point)) + square(@north(n, d, point))
}

// That vector's squared length, from the products that `squared_distance` uses.
proof fn expand_square(line: Line, n: Int, d: Int, point: Point) {
  claim line.square_at(n, d, point)
    == d * d * dot(line.start, point, point)
      - 2 * d * n * line.along(point)
      + n * n * line.along(line.end)
  claim dot(line.end, point, point)
    == dot(line.start, point, point) - 2 * line.along(point) + line.along(line.end)
  claim line.along(line.end) * dot(line.start, point, point)
    == square(line.along(point)) + square(line.across(point))
  claim if line.along(line.end) == 0 { line.along(point) == 0 }
}

// `squared_distance`, from those products alone.
spec fn least_square(length: Int, along: Int, across: Int, to_start: Int) -> Int {
  if along <= 0 {
    to_start
  } else if along >= length {
    to_start - 2 * along + length
  } else {
    across * across / length
  }
}

proof fn least_of_parabola(
  length: Int,
  along: Int,
  across: Int,
  to_start: Int,
  n: Int,
  d: Int,
  root: Int,
) {
  require 0 <= n <= d, length >= 0, length * to_start == square(along) + square(across)
  require root * root <= least_square(length, along, across, to_start)

  claim d * d * to_start - 2 * d * n * along + n * n * length >= square(d * root)

  value = d * d * to_start - 2 * d * n * along + n * n * length
  least = least_square(length, along, across, to_start)
  mul_monotonic(root * root, least, d * d)
  if along <= 0 {
    // The point is behind the start, so going on only adds distance.
    mul_nonnegative(d * n, -along)
  } else if along >= length {
    mul_monotonic(d + n, 2 * d, length)
  } else {
    prove length * value == d * d * square(across) + square(n * length - d * along)
    prove length * value >= length * (least * d * d)
  }
}

proof fn square_is_least(line: Line, n: Int, d: Int, point: Point) {
  require 0 <= n <= d
  claim line.square_at(n, d, point) >= square(d * line.distance(point))

  expand_square(line, n, d, point)
  least_of_parabola(
    line.along(line.end),
    line.along(point),
    line.across(point),
    dot(line.start, point, point),
    n,
    d,
    line.distance(point),
  )
}

proof fn foot_of_parabola(
  length: Int,
  along: Int,
  across: Int,
  to_start: Int,
  n: Int,
  d: Int,
  root: Int,
) {
  require length >= 0, length * to_start == square(along) + square(across)
  require n == max(min(along, length), 0), d == max(length, 1), length > 0 or along == 0
  require least_square(length, along, across, to_start) < root * root

  claim d * d * to_start - 2 * d * n * along + n * n * length < square(d * root)

  least = least_square(length, along, across, to_start)
  if 0 < along < length {
    mul_monotonic(square(across) + 1, (least + 1) * length, length)
  }
}

proof fn square_is_reached(line: Line, point: Point) {
  claim line.square_at(line.foot(point), line.scale(), point)
    < square(line.scale() * (line.distance(point) + 1))

  expand_square(line, line.foot(point), line.scale(), point)
  foot_of_parabola(
    line.along(line.end),
    line.along(point),
    line.across(point),
    dot(line.start, point, point),
    line.foot(point),
    line.scale(),
    line.distance(point) + 1,
  )
}

// If any place on the line is within a radius, `distance` is less than that radius.
pub proof fn within_radius(line: Line, n: Int, d: Int, point: Point, radius: Int) {
  require 0 <= n <= d, d > 0, radius >= 0, line.comes_within(n, d, point, radius)
  claim line.distance(point) < radius

  square_is_least(line, n, d, point)
  smaller_root(d * radius, d * line.distance(point))
}
