// Points and straight lines on a flat map, in whole centimeters. There are no floats here, since
// their rounding would make a distance depend on where a road happens to be split.
part proofs/geometry, proofs/true_distance, proofs/bounds, proofs/rounding

// Up to 10,000 km from the origin, which covers a UTM zone from the equator to the pole.
pub type Coordinate = Int where -1_000_000_000 <= it <= 1_000_000_000

pub data Point { x: Coordinate, y: Coordinate }

// The straight line between two points, which may be the same point.
pub data Line { start: Point, end: Point }

// The dot product of the vectors from `origin` to `a` and to `b`.
fn dot(origin: Point, a: Point, b: Point) -> Int {
  (a.x - origin.x) * (b.x - origin.x) + (a.y - origin.y) * (b.y - origin.y)
}

// Their cross product, which is 0 if the three points are in line.
fn cross(origin: Point, a: Point, b: Point) -> Int {
  (a.x - origin.x) * (b.y - origin.y) - (a.y - origin.y) * (b.x - origin.x)
}

// The exact distance between two points, rounded down to a centimeter.
pub fn Point.distance(self, other: Point) -> Int {
  claim never panics

  // It's the true distance, and so it's no less than the distance along either axis.
  claim not is_shorter(other.x - @x, other.y - @y, result)
  claim is_shorter(other.x - @x, other.y - @y, result + 1)
  claim result >= (other.x - @x).abs() and result >= (other.y - @y).abs()

  dot(self, other, other).isqrt()
}

// The square of the distance to the line's nearest point, rounded down.
fn Line.squared_distance(self, point: Point) -> Int {
  claim never panics
  claim result >= 0

  along = dot(@start, @end, point)
  squared_length = dot(@start, @end, @end)
  if along <= 0 { return dot(@start, point, point) }
  if along >= squared_length { return dot(@end, point, point) }

  across = i128(cross(@start, @end, point))
  proof perpendicular_is_shortest(self, point)
  Int(across * across / squared_length)
}

// The exact distance to the line's nearest point, rounded down to a centimeter.
pub fn Line.distance(self, point: Point) -> Int {
  claim never panics

  @squared_distance(point).isqrt()
}

// Whether the place that's `n / d` of the way along is less than `radius` from the point. This is
// just Pythagoras, with both sides multiplied by d * d, and shares nothing with `distance`.
pub spec fn Line.comes_within(self, n: Int, d: Int, point: Point, radius: Int) -> Bool {
  is_shorter(
    d * (@start.x - point.x) + n * (@end.x - @start.x),
    d * (@start.y - point.y) + n * (@end.y - @start.y),
    d * radius,
  )
}

pub spec fn is_shorter(x: Int, y: Int, length: Int) -> Bool { x * x + y * y < length * length }

// `distance` is the true distance, rounded down: no place on the line is nearer than it says,
pub proof fn no_place_is_nearer(line: Line, n: Int, d: Int, point: Point) {
  require 0 <= n <= d, d > 0
  claim not line.comes_within(n, d, point, line.distance(point))

  square_is_least(line, n, d, point)
}

// and some place is less than a centimeter farther.
pub proof fn some_place_is_as_near(line: Line, point: Point) {
  claim 0 <= line.foot(point) <= line.scale() and line.scale() > 0
  claim line.comes_within(line.foot(point), line.scale(), point, line.distance(point) + 1)

  square_is_reached(line, point)
}

// Whether the point is exactly on the line.
pub spec fn Line.passes_through(self, point: Point) -> Bool {
  cross(@start, @end, point) == 0 and dot(point, @start, @end) <= 0
}

// A line is exactly as far away as the nearer of its two parts, wherever it's cut.
pub proof fn splitting_keeps_distance(line: Line, cut: Point, point: Point) {
  require line.passes_through(cut)

  claim line.distance(point)
    == min(Line { ..line, end: cut }.distance(point), Line { ..line, start: cut }.distance(point))

  splitting_keeps_square(line, cut, point)
}

// Whether the path goes from one end of the line to the other, by points that are less than 2 cm
// from it. Rounding a line's ends and a cut to a centimeter leaves them at most 1.42 cm out.
pub spec fn Line.is_traced_by(self, path: [Point]) -> Bool {
  path.size >= 2
    and path[0] == @start
    and path[path.size - 1] == @end
    and every each in path { @distance(each) < 2 }
}

// The piece of a path that ends at its point `i`.
pub spec fn piece_of(path: [Point], i: Int) -> Line {
  require 1 <= i < path.size

  Line { start: path[i - 1], end: path[i] }
}

// The nearest piece of such a path is as far away as the line, to within 2 cm.
pub proof fn tracing_nearly_keeps_distance(line: Line, path: [Point], point: Point) {
  require line.is_traced_by(path)

  claim every i in 1..path.size {
    piece_of(path, i).distance(point) >= line.distance(point) - 2
  } by {
    piece_is_not_much_nearer(line, piece_of(path, i), point)
  }

  claim any i in 1..path.size {
    piece_of(path, i).distance(point) <= line.distance(point) + 2
  }

  i = piece_beside(line, path, point, path.size - 1)
  piece_is_not_much_farther(line, piece_of(path, i), point)
}

// A rectangle, with its edges included.
pub data Bounds { left: Coordinate, right: Coordinate, bottom: Coordinate, top: Coordinate }

pub fn Line.bounds(self) -> Bounds {
  Bounds {
    left: min(@start.x, @end.x),
    right: max(@start.x, @end.x),
    bottom: min(@start.y, @end.y),
    top: max(@start.y, @end.y),
  }
}

pub fn Bounds.union(self, other: Bounds) -> Bounds {
  Bounds {
    left: min(@left, other.left),
    right: max(@right, other.right),
    bottom: min(@bottom, other.bottom),
    top: max(@top, other.top),
  }
}

pub spec fn Bounds.encloses(self, other: Bounds) -> Bool {
  @left <= other.left and other.right <= @right and @bottom <= other.bottom and other.top <= @top
}

// How far outside the point is, going by one axis alone. Nothing inside can be closer than that.
pub fn Bounds.clearance(self, point: Point) -> Int {
  max(max(@left - point.x, point.x - @right), max(@bottom - point.y, point.y - @top))
}

// Whether any of the rectangle is at most `distance` away. The first test is only for speed.
pub fn Bounds.is_within(self, distance: Int, point: Point) -> Bool {
  @clearance(point) <= distance and point.distance(@nearest_to(point)) <= distance
}

fn Bounds.nearest_to(self, point: Point) -> Point {
  Point { x: max(@left, min(point.x, @right)), y: max(@bottom, min(point.y, @top)) }
}

pub proof fn nothing_is_closer_than_its_bounds(line: Line, point: Point) {
  claim line.distance(point) >= line.bounds().clearance(point)

  clearance = line.bounds().clearance(point)
  if clearance > 0 { square_exceeds_clearance(line, point, clearance) }
}

pub proof fn bounds_are_as_near_as_their_lines(bounds: Bounds, line: Line, point: Point) {
  require bounds.encloses(line.bounds())
  claim every distance: Int {
    if line.distance(point) <= distance { bounds.is_within(distance, point) }
  }

  some_place_is_as_near(line, point)
  nearest_to_is_nearest(
    bounds,
    line,
    line.foot(point),
    line.scale(),
    point,
    line.distance(point) + 1,
  )
}

// Interleaves the bits of x and y. Points that are close in this order tend to be close on the map.
pub fn Point.z_order(self) -> Int {
  (x, y) = (@x + 1_000_000_000, @y + 1_000_000_000)
  var order = 0
  for bit in reverse 0..31 { order = order * 4 + ((x >> bit) & 1) * 2 + ((y >> bit) & 1) }
  order
}
