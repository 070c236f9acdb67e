// Why a line is no nearer than a rectangle around it, whether that's measured along one axis or to
// its nearest point. The search relies on this to skip roads.
part of geometry

// The foot of the perpendicular is between the line's ends, which are `near` and `far` along one
// axis from the point. `sideways` is the line's extent on the other axis.
proof fn foot_is_between(
  length: Int,
  along: Int,
  across: Int,
  sideways: Int,
  near: Int,
  far: Int,
  least: Int,
) {
  require 0 < along < length, 0 < least <= near, least <= far, sideways * sideways <= length
  require across * sideways == (length - along) * near + along * far

  claim across * across / length >= least * least

  prove across * sideways >= length * least

  mul_monotonic(sideways * sideways, length, across * across)
}

proof fn square_exceeds_clearance(line: Line, point: Point, least: Int) {
  require 0 < least <= line.bounds().clearance(point)
  claim line.squared_distance(point) >= least * least

  (length, along, across) = (line.along(line.end), line.along(point), line.across(point))
  (run, rise) = (line.end.x - line.start.x, line.end.y - line.start.y)
  (x1, y1) = (line.start.x - point.x, line.start.y - point.y)
  (x2, y2) = (line.end.x - point.x, line.end.y - point.y)
  if along <= 0 {
    prove square(x1) >= square(least) or square(y1) >= square(least)
  } else if along >= length {
    prove square(x2) >= square(least) or square(y2) >= square(least)
  } else if min(x1, x2) >= least {
    foot_is_between(length, along, across, rise, x1, x2, least)
  } else if max(x1, x2) <= -least {
    foot_is_between(length, along, across, -rise, -x1, -x2, least)
  } else if min(y1, y2) >= least {
    foot_is_between(length, along, across, -run, y1, y2, least)
  } else {
    foot_is_between(length, along, across, run, -y1, -y2, least)
  }
}

// Along one axis, a place between `start` and `end` is no nearer to 0 than `nearest` is.
proof fn place_is_no_nearer(start: Int, end: Int, n: Int, d: Int, nearest: Int) {
  require 0 <= n <= d
  require nearest == 0 or 0 < nearest <= min(start, end) or max(start, end) <= nearest < 0

  claim square(d * start + n * (end - start)) >= d * d * square(nearest)

  place = d * start + n * (end - start)
  if nearest > 0 {
    squares_keep_order(d * nearest, place)
  } else if nearest < 0 {
    squares_keep_order(-d * nearest, -place)
  }
}

proof fn squares_keep_order(a: Int, b: Int) {
  require 0 <= a <= b
  claim square(a) <= square(b)
}

proof fn nearest_to_is_nearest(
  bounds: Bounds,
  line: Line,
  n: Int,
  d: Int,
  point: Point,
  radius: Int,
) {
  require bounds.encloses(line.bounds()), 0 <= n <= d, d > 0, radius > 0
  require line.comes_within(n, d, point, radius)

  claim point.distance(bounds.nearest_to(point)) < radius

  nearest = bounds.nearest_to(point)
  (x, y) = (nearest.x - point.x, nearest.y - point.y)
  place_is_no_nearer(line.start.x - point.x, line.end.x - point.x, n, d, x)
  place_is_no_nearer(line.start.y - point.y, line.end.y - point.y, n, d, y)
  prove d * d * (square(x) + square(y)) < d * d * square(radius)
  prove square(x) + square(y) < square(radius)
}
