import random
import ./geometry { at }

fn city(x: Int, y: Int) -> Pothole { Pothole { point: at(x, y), owner: "City" } }

expect find_firsts([], 1000).is_empty()

test "a report joins a job that's at most the radius away, rounded down" {
  expect find_firsts([city(0, 0), city(-1000, 0), city(40, 1000), city(1001, 0)], 1000)
    == [0, 0, 0, 3]
}

test "a job stays at its first report, and doesn't creep along the road" {
  expect find_firsts([city(0, 0), city(800, 0), city(1600, 0)], 1000) == [0, 0, 2]
}

test "a report joins the nearest job, or the earlier of two that round to the same distance" {
  side = each(1, -1)
  jobs: List<Pothole> = [city(side * 800, 30), city(side * -800, 0)]
  expect find_firsts(jobs + [city(0, 0), city(-side, 0)], 1000) == [0, 1, 0, 1]
}

test "owners share no job, and a report with no owner stands alone" {
  owners: [Str?] = [none, "City", "city", none, "City"]
  expect find_firsts(owners.map(owner => Pothole { point: at(5, 5), owner }), 1000)
    == [0, 1, 2, 3, 1]
}

test "the radius may be nothing, or as large as the map" {
  expect find_firsts([city(7, 7), city(7, 8), city(7, 7)], 0) == [0, 1, 0]

  edge = 1_000_000_000
  expect find_firsts([city(-edge, -edge), city(edge, edge), city(0, edge), city(0, 0)], edge)
    == [0, 1, 1, 3]
}

// Distances are a few centimeters, so that ties and the squares' edges come up all the time.
test "the grid finds what trying every job would" (seed: u32) {
  var rng = random.new(seed)
  radius = rng.below(12)
  owners: [Str?] = [none, "City", "County"]
  potholes = List.filled_by(60, _ => Pothole {
    point: at(rng.between(-15, 15), rng.between(-15, 15)),
    owner: owners[rng.below(owners.size)],
  })

  var expected = List<Size>()
  for i, pothole in potholes {
    var first = i, least = radius + 1
    for job, other in potholes[..i] {
      (east, north) = (other.point.x - pothole.point.x, other.point.y - pothole.point.y)
      distance = (east * east + north * north).isqrt()
      is_owners_job =
        expected[job] == job and other.owner is not none and other.owner == pothole.owner
      if is_owners_job and distance < least {
        first = job
        least = distance
      }
    }

    expected.push(first)
  }

  expect find_firsts(potholes, radius) == expected
}
