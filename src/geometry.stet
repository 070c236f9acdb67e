// Points and straight lines on a flat map, in whole centimeters. There are no floats here, since
// their rounding would make a distance depend on where a road happens to be split.
part proofs/geometry

// Up to 10,000 km from the origin, which covers a UTM zone from the equator to the pole.
pub type Coordinate = Int where -1_000_000_000 <= it <= 1_000_000_000

pub data Point { x: Coordinate, y: Coordinate }

// The straight line between two points, which may be the same point.
pub data Line { start: Point, end: Point }

// The dot product of the vectors from `origin` to `a` and to `b`.
fn dot(origin: Point, a: Point, b: Point) -> Int {
  (a.x - origin.x) * (b.x - origin.x) + (a.y - origin.y) * (b.y - origin.y)
}

// Their cross product, which is 0 if the three points are in line.
fn cross(origin: Point, a: Point, b: Point) -> Int {
  (a.x - origin.x) * (b.y - origin.y) - (a.y - origin.y) * (b.x - origin.x)
}

// The square of the distance to the line's nearest point, rounded down.
fn Line.squared_distance(self, point: Point) -> Int {
  claim never panics
  claim result >= 0

  along = dot(@start, @end, point)
  squared_length = dot(@start, @end, @end)
  if along <= 0 { return dot(@start, point, point) }
  if along >= squared_length { return dot(@end, point, point) }

  across = i128(cross(@start, @end, point))
  proof perpendicular_is_shortest(self, point)
  Int(across * across / squared_length)
}

// The exact distance to the line's nearest point, rounded down to a centimeter.
pub fn Line.distance(self, point: Point) -> Int {
  claim never panics

  @squared_distance(point).isqrt()
}

// Whether the point is exactly on the line.
pub spec fn Line.passes_through(self, point: Point) -> Bool {
  cross(@start, @end, point) == 0 and dot(point, @start, @end) <= 0
}

// A line is exactly as far away as the nearer of its two parts, wherever it's cut.
pub proof fn splitting_keeps_distance(line: Line, cut: Point, point: Point) {
  require line.passes_through(cut)

  claim line.distance(point)
    == min(Line { ..line, end: cut }.distance(point), Line { ..line, start: cut }.distance(point))

  splitting_keeps_square(line, cut, point)
  roots_keep_order(line.squared_distance(point), Line { ..line, end: cut }.squared_distance(point))
  roots_keep_order(
    line.squared_distance(point),
    Line { ..line, start: cut }.squared_distance(point),
  )
}
