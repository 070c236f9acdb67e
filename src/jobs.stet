// Groups one owner's reports that are near each other into jobs. A report is known here by its
// position in the reports file, and a job by its first report.
part proofs/jobs

import ./geometry { Coordinate, Point }
import ./meters { Length }

// Where a report is, and who has to mend it, if anyone does yet.
pub data Pothole { point: Point, owner: Str? }

// Whether report `job` started a job of report `i`'s owner, which is at most the radius away.
pub spec fn may_join(potholes: [Pothole], radius: Int, firsts: [Size], i: Int, job: Int) -> Bool {
  0 <= job < i < potholes.size
    and job < firsts.size
    and firsts[job] == job
    and potholes[i].owner is not none
    and potholes[job].owner == potholes[i].owner
    and potholes[job].point.distance(potholes[i].point) <= radius
}

// The whole rule. Report `i` joins the nearest job that it may, or the earliest of several, and
// stands first if there's none.
pub spec fn is_placed(potholes: [Pothole], radius: Int, firsts: [Size], i: Int) -> Bool {
  0 <= i < firsts.size <= potholes.size
    and (firsts[i] == i or may_join(potholes, radius, firsts, i, firsts[i]))
    and every job in 0..i {
      if may_join(potholes, radius, firsts, i, job) {
        chosen = potholes[firsts[i]].point.distance(potholes[i].point)
        other = potholes[job].point.distance(potholes[i].point)
        firsts[i] != i and (chosen < other or (chosen == other and firsts[i] <= job))
      }
    }
}

// The first reports of the jobs so far, by owner and by square of the map. An owner's jobs are more
// than the radius apart, so a square holds only a few of them, whatever the radius is.
type Grid = Map<(Str?, Int, Int), List<Size>>

// A square is wide enough that the circle around a report touches at most two by two of them.
fn square(coordinate: Int, radius: Length) -> Int { coordinate.floor_div(2 * radius + 1) }

fn Pothole.key(self, radius: Length) -> (Str?, Int, Int) {
  (@owner, square(@point.x, radius), square(@point.y, radius))
}

spec fn is_filed(grid: Grid, key: (Str?, Int, Int), job: Int) -> Bool {
  grid.get(key) is some(jobs) and any each in jobs { each == job }
}

// The owner's jobs in the squares that the circle around the pothole touches, perhaps with repeats.
fn jobs_around(grid: Grid, pothole: Pothole, radius: Length) -> List<Size> {
  claim every job in result {
    any column: Int {
      any row: Int { is_filed(grid, (pothole.owner, column, row), job) }
    }
  }

  claim every other: Pothole {
    every job: Size {
      if other.owner == pothole.owner
          and other.point.distance(pothole.point) <= radius
          and is_filed(grid, other.key(radius), job) {
        result.has(job)
      }
    }
  }

  Point { x, y } = pothole.point
  (left, right) = (square(x - radius, radius), square(x + radius, radius))
  (bottom, top) = (square(y - radius, radius), square(y + radius, radius))
  proof squares_cover_the_circle(pothole.point, radius)

  var found = List<Size>()
  for column in [left, right] {
    for row in [bottom, top] {
      if grid.get((pothole.owner, column, row)) is some(jobs) { found.extend(jobs) }
    }
  }

  found
}

// Returns, for each report, the first report of its job. One with no owner is its own first.
pub fn find_firsts(potholes: [Pothole], radius: Length) -> List<Size> {
  claim result.size == potholes.size
  claim every i in 0..potholes.size { is_placed(potholes, radius, result, i) }

  var firsts = List<Size>(), grid: Grid = Map()
  for i, pothole in potholes {
    invariant firsts.size == i
    invariant every done in 0..i { is_placed(potholes, radius, firsts, done) }
    invariant every key: (Str?, Int, Int) {
      every job: Int {
        is_filed(grid, key, job)
          == (0 <= job < i
            and firsts[job] == job
            and potholes[job].owner is not none
            and potholes[job].key(radius) == key)
      }
    }

    nearest = jobs_around(grid, pothole, radius)
      .min_by(job => (potholes[job].point.distance(pothole.point), job))
    if nearest is some(job) and potholes[job].point.distance(pothole.point) <= radius {
      firsts.push(job)
    } else {
      firsts.push(i)
      if pothole.owner is not none { grid.get_or_insert(pothole.key(radius), []).push(i) }
    }
  }

  firsts
}

// Rule 10. If two files begin with the same `count` reports, those are in the same jobs in both.
pub proof fn later_reports_move_none(
  before: [Pothole],
  after: [Pothole],
  radius: Length,
  count: Size,
) {
  require count <= before.size, count <= after.size
  require every i in 0..count { before[i] == after[i] }

  claim every i in 0..count {
    find_firsts(before, radius)[i] == find_firsts(after, radius)[i]
  }

  only_one_placing(
    before,
    after,
    radius,
    find_firsts(before, radius),
    find_firsts(after, radius),
    count,
  )
}
