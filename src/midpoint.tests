// These tests call the real C code.
import ./geometry { at }

test "a report on a long road goes to a short one whose midpoint is closer" {
  roads: List<Centerline> = [[at(0, 0), at(1000, 0)], [at(50, 100), at(50, 200)]]
  expect Midpoints.look_up(roads, [at(50, 0), at(450, 0)])
    == [Pick { road: 1, segment: 0 }, Pick { road: 0, segment: 0 }]
}

test "the midpoint is halfway along the bends, and not between the ends" {
  hook: Centerline = [at(0, 0), at(0, 10), at(0, 1000), at(200, 1000), at(200, 0)]
  stub: Centerline = [at(90, 300), at(110, 300)]
  expect Midpoints.look_up([hook, stub], [at(100, 0), at(100, 651), at(100, 649)])
    == [Pick { road: 1, segment: 0 }, Pick { road: 0, segment: 2 }, Pick { road: 1, segment: 0 }]
}

test "ties go to the earlier road and the earlier segment" {
  road: Centerline = [at(0, 0), at(10, 0), at(20, 0)]
  expect Midpoints.look_up([road, road], [at(3, 3)]) == [Pick { road: 0, segment: 0 }]
}

test "a road may have no length, and there may be no reports" {
  roads: List<Centerline> = [[at(0, 0), at(10, 0)], [at(90, 90), at(90, 90)]]
  expect Midpoints.look_up(roads, [at(80, 80)]) == [Pick { road: 1, segment: 0 }]
  expect Midpoints.look_up(roads, []).is_empty()
}

test "each report gets a segment that exists" (
  first: Centerline,
  others: List<Centerline>,
  reports: List<Point>,
) {
  roads = [first] + others
  picks = Midpoints.look_up(roads, reports)
  expect picks.size == reports.size
  for pick in picks { expect pick.segment < roads[pick.road].size - 1 }
}
