// Points and straight lines on a flat map, in whole centimeters. There are no floats here, since
// their rounding would make a distance depend on where a road happens to be split.

// Up to 10,000 km from the origin, which covers a UTM zone from the equator to the pole.
pub type Coordinate = Int where -1_000_000_000 <= it <= 1_000_000_000

pub data Point { x: Coordinate, y: Coordinate }

// The straight line between two points, which may be the same point.
pub data Line { start: Point, end: Point }

// The dot product of the vectors from `origin` to `a` and to `b`.
fn dot(origin: Point, a: Point, b: Point) -> Int {
  (a.x - origin.x) * (b.x - origin.x) + (a.y - origin.y) * (b.y - origin.y)
}

// Their cross product, which is 0 if the three points are in line.
fn cross(origin: Point, a: Point, b: Point) -> Int {
  (a.x - origin.x) * (b.y - origin.y) - (a.y - origin.y) * (b.x - origin.x)
}

// The square of the distance to the line's nearest point, rounded down.
fn Line.squared_distance(self, point: Point) -> Int {
  along = dot(@start, @end, point)
  squared_length = dot(@start, @end, @end)
  if along <= 0 { return dot(@start, point, point) }
  if along >= squared_length { return dot(@end, point, point) }

  across = i128(cross(@start, @end, point))
  Int(across * across / squared_length)
}

// The exact distance to the line's nearest point, rounded down to a centimeter.
pub fn Line.distance(self, point: Point) -> Int { @squared_distance(point).isqrt() }
