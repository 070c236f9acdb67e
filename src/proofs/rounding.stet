// Why a piece whose ends are less than 2 cm from a line is nearly as far away as that part of the
// line. Each place on the piece has a twin on the line, as far between the feet of the piece's
// ends, and the two are at most 2 cm apart.
part of geometry

spec fn is_no_longer(x: Int, y: Int, length: Int) -> Bool { x * x + y * y <= length * length }

proof fn product_is_bounded(x: Int, y: Int, a: Int, u: Int, v: Int, b: Int) {
  require a >= 0, b >= 0, is_no_longer(x, y, a), is_no_longer(u, v, b)
  claim x * u + y * v <= a * b

  mul_monotonic(x * x + y * y, a * a, u * u + v * v)
  mul_monotonic(u * u + v * v, b * b, a * a)
  prove square(x * u + y * v) + square(x * v - y * u) == (x * x + y * y) * (u * u + v * v)
  smaller_root(x * u + y * v, a * b)
}

proof fn smaller_root(a: Int, b: Int) {
  require b >= 0
  claim if a * a <= b * b { a <= b }
}

proof fn triangle(x: Int, y: Int, a: Int, u: Int, v: Int, b: Int) {
  require a >= 0, b >= 0, is_no_longer(x, y, a), is_no_longer(u, v, b)

  claim is_no_longer(x + u, y + v, a + b)
  claim if is_shorter(x, y, a) { is_shorter(x + u, y + v, a + b) }

  product_is_bounded(x, y, a, u, v, b)
}

// The twin of the place that's `n / d` along the piece is `twin / (d * scale)` along the line.
spec fn Line.twin(self, piece: Line, n: Int, d: Int) -> Int {
  (d - n) * @foot(piece.start) + n * @foot(piece.end)
}

// The step from a place to its twin is a blend of the steps from the piece's ends to their feet.
proof fn step_to_twin(
  line: Line,
  piece: Line,
  n: Int,
  d: Int,
  first: Int,
  last: Int,
  scale: Int,
  point: Point,
) {
  claim line.east((d - n) * first + n * last, d * scale, point) - scale * piece.east(n, d, point)
    == (d - n) * line.east(first, scale, piece.start) + n * line.east(last, scale, piece.end)
  claim line.north((d - n) * first + n * last, d * scale, point) - scale * piece.north(n, d, point)
    == (d - n) * line.north(first, scale, piece.start) + n * line.north(last, scale, piece.end)
}

proof fn blend_is_short(x: Int, y: Int, u: Int, v: Int, length: Int, n: Int, d: Int) {
  require 0 <= n <= d, length >= 0, is_shorter(x, y, length), is_shorter(u, v, length)
  claim is_no_longer((d - n) * x + n * u, (d - n) * y + n * v, d * length)

  triangle((d - n) * x, (d - n) * y, (d - n) * length, n * u, n * v, n * length)
}

// A place is at (x, y) / d, and its twin at (u, v) / (d * scale).
proof fn near_twins(x: Int, y: Int, u: Int, v: Int, d: Int, scale: Int, radius: Int) {
  require d > 0, scale > 0, radius >= 0
  require is_no_longer(u - scale * x, v - scale * y, d * (scale * 2))

  claim if is_shorter(x, y, d * radius) { is_shorter(u, v, d * scale * (radius + 2)) }
  claim if is_shorter(u, v, d * scale * radius) { is_shorter(x, y, d * (radius + 2)) }

  (near, step) = (d * scale * radius, d * (scale * 2))
  if is_shorter(x, y, d * radius) {
    triangle(scale * x, scale * y, near, u - scale * x, v - scale * y, step)
  }

  if is_shorter(u, v, near) { triangle(u, v, near, scale * x - u, scale * y - v, step) }
}

proof fn foot_is_close(line: Line, point: Point) {
  require line.distance(point) < 2
  claim line.comes_within(line.foot(point), line.scale(), point, 2)

  some_place_is_as_near(line, point)
}

proof fn twins_are_close(line: Line, piece: Line, n: Int, d: Int, point: Point, radius: Int) {
  require line.distance(piece.start) < 2, line.distance(piece.end) < 2
  require 0 <= n <= d, d > 0, radius >= 0

  claim if piece.comes_within(n, d, point, radius) {
    line.comes_within(line.twin(piece, n, d), d * line.scale(), point, radius + 2)
  }

  claim if line.comes_within(line.twin(piece, n, d), d * line.scale(), point, radius) {
    piece.comes_within(n, d, point, radius + 2)
  }

  (first, last, scale) = (line.foot(piece.start), line.foot(piece.end), line.scale())
  foot_is_close(line, piece.start)
  foot_is_close(line, piece.end)  // Both ends are close to the line, so all between them is too.
  step_to_twin(line, piece, n, d, first, last, scale, point)
  blend_is_short(
    line.east(first, scale, piece.start),
    line.north(first, scale, piece.start),
    line.east(last, scale, piece.end),
    line.north(last, scale, piece.end),
    scale * 2,
    n,
    d,
  )
  near_twins(
    piece.east(n, d, point),
    piece.north(n, d, point),
    line.east(line.twin(piece, n, d), d * scale, point),
    line.north(line.twin(piece, n, d), d * scale, point),
    d,
    scale,
    radius,
  )
}

proof fn piece_is_not_much_nearer(line: Line, piece: Line, point: Point) {
  require line.distance(piece.start) < 2, line.distance(piece.end) < 2
  claim piece.distance(point) >= line.distance(point) - 2

  (n, d, radius) = (piece.foot(point), piece.scale(), piece.distance(point) + 1)
  some_place_is_as_near(piece, point)
  twins_are_close(line, piece, n, d, point, radius)
  within_radius(line, line.twin(piece, n, d), d * line.scale(), point, radius + 2)
}

proof fn piece_is_not_much_farther(line: Line, piece: Line, point: Point) {
  require line.distance(piece.start) < 2, line.distance(piece.end) < 2
  require line.foot(piece.start) <= line.foot(point) <= line.foot(piece.end)
  claim piece.distance(point) <= line.distance(point) + 2

  // This is the place whose twin is the point's own foot.
  n = line.foot(point) - line.foot(piece.start)
  d = max(line.foot(piece.end) - line.foot(piece.start), 1)
  prove line.twin(piece, n, d) == d * line.foot(point)

  radius = line.distance(point) + 1
  some_place_is_as_near(line, point)
  same_place(line, line.foot(point), line.scale(), d, point, radius)
  twins_are_close(line, piece, n, d, point, radius)
  within_radius(piece, n, d, point, radius + 2)
}

proof fn same_place(line: Line, n: Int, d: Int, k: Int, point: Point, radius: Int) {
  require k > 0, line.comes_within(n, d, point, radius)
  claim line.comes_within(k * n, k * d, point, radius)
}

// The path's feet go from one end of the line to the other, so some piece spans the point's foot.
spec fn piece_beside(line: Line, path: [Point], point: Point, last: Int) -> Int {
  require 1 <= last < path.size, path[0] == line.start, line.foot(point) <= line.foot(path[last])
  decreases last

  claim 1 <= result <= last
  claim line.foot(path[result - 1]) <= line.foot(point) <= line.foot(path[result])

  if line.foot(path[last - 1]) <= line.foot(point) {
    last
  } else {
    piece_beside(line, path, point, last - 1)
  }
}
