// Groups one owner's reports that are near each other into jobs. A report is known here by its
// position in the reports file, and a job by its first report.
import ./geometry { Point }
import ./meters { Length }

// Where a report is, and who has to mend it, if anyone does yet.
pub data Pothole { point: Point, owner: Str? }

// The first reports of the jobs so far, by owner and by square of the map. An owner's jobs are more
// than the radius apart, so a square holds only a few of them, whatever the radius is.
type Grid = Map<(Str?, Int, Int), List<Size>>

// A square is wide enough that the circle around a report touches at most two by two of them.
fn square(coordinate: Int, radius: Length) -> Int { coordinate.floor_div(2 * radius + 1) }

// The owner's jobs in the squares that are within the radius of the pothole.
fn jobs_around(grid: Grid, pothole: Pothole, radius: Length) -> List<Size> {
  Point { x, y } = pothole.point
  var found = List<Size>()
  for column in square(x - radius, radius)..=square(x + radius, radius) {
    for row in square(y - radius, radius)..=square(y + radius, radius) {
      if grid.get((pothole.owner, column, row)) is some(jobs) { found.extend(jobs) }
    }
  }

  found
}

// Returns, for each report, the first report of its job. One with no owner is its own first.
pub fn find_firsts(potholes: [Pothole], radius: Length) -> List<Size> {
  var firsts = List<Size>(), grid: Grid = Map()
  for i, pothole in potholes {
    nearest = jobs_around(grid, pothole, radius)
      .min_by(job => (potholes[job].point.distance(pothole.point), job))
    if nearest is some(job) and potholes[job].point.distance(pothole.point) <= radius {
      firsts.push(job)
    } else {
      firsts.push(i)
      if pothole.owner is not none {
        key = (pothole.owner, square(pothole.point.x, radius), square(pothole.point.y, radius))
        grid.get_or_insert(key, []).push(i)
      }
    }
  }

  firsts
}
