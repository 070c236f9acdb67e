// The steps behind jobs.stet's claims.
part of jobs

// The rule leaves no choice, and looks only at earlier reports.
proof fn only_one_placing(
  before: [Pothole],
  after: [Pothole],
  radius: Int,
  was: [Size],
  now: [Size],
  count: Size,
) {
  require count <= was.size <= before.size, count <= now.size <= after.size
  require every i in 0..count { before[i] == after[i] }
  require every i in 0..count {
    is_placed(before, radius, was, i) and is_placed(after, radius, now, i)
  }

  claim every i in 0..count { was[i] == now[i] }

  if count > 0 { only_one_placing(before, after, radius, was, now, count - 1) }
}

proof fn between_two_squares(center: Coordinate, near: Coordinate, radius: Length) {
  require center - radius <= near <= center + radius

  claim square(near, radius) == square(center - radius, radius)
    or square(near, radius) == square(center + radius, radius)
}

proof fn squares_cover_the_circle(center: Point, radius: Length) {
  claim every near: Point {
    if near.distance(center) <= radius {
      (square(near.x, radius) == square(center.x - radius, radius)
          or square(near.x, radius) == square(center.x + radius, radius))
        and (square(near.y, radius) == square(center.y - radius, radius)
          or square(near.y, radius) == square(center.y + radius, radius))
    }
  } by {
    if near.distance(center) <= radius {
      between_two_squares(center.x, near.x, radius)
      between_two_squares(center.y, near.y, radius)
    }
  }
}
