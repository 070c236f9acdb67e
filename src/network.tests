import random
import tasks
import ./geometry { Line, at }
import ./meters { Length }
import ./reports
import ./roads { Stretch }
import ./verdicts { limits, summary }

// Routes reports such as "10,2,Elm St" on the roads in some rows of a roads file.
pub fn outcomes(road_rows: Str, places: [Str]) -> List<Text> {
  segments = roads.from_rows(road_rows).flat_map(road => road.segments)
  route(segments, reports.from_places(places), limits).map(summary)
}

test "distance follows the bends, and not the line between a road's ends" {
  map = """
    A,Hook Road,City,6,,"LINESTRING (0 0, 0 200, 200 200, 200 0)"
    """
  expect outcomes(map, ["100,201,", "100,0,", "-28,50,", "-28.01,50,"])
    == ["City A", "off", "City A", "off"]
}

test "the edge of a wide road is its owner's, though a lane's centerline is closer" {
  map = """
    A,Bypass,State,30,,"LINESTRING (0 0, 500 0)"
    B,Back Lane,City,4,,"LINESTRING (0 22, 500 22)"
    """
  expect outcomes(map, ["90,14,", "90,17.5,", "90,21,", "90,21,bypass"])
    == ["State A", "close_roads A B", "City B", "other_street B A"]
}

test "a wide deck doesn't win the lane below it" {
  map = """
    A,Bypass,State,30,yes,"LINESTRING (-50 0, 50 0)"
    B,Back Lane,City,4,,"LINESTRING (0 -90, 0 90)"
    """
  expect outcomes(map, ["1,0,Bypass", "10,0,", "11,0,", "0,24,"])
    == ["bridge A B", "bridge A B", "State A", "City B"]
}

test "a road that changes owner is divided there" {
  map = """
    A,Mill Lane,City,8,,"LINESTRING (0 0, 100 0)"
    A,Mill Lane,County,8,,"LINESTRING (100 0, 900 0)"
    """
  expect outcomes(map, ["92,0,Mill Ln", "99,0,", "108,0,"])
    == ["City A", "handover A A", "County A"]
}

test "owners are compared exactly, apart from the spaces around them" {
  (owner, expected) =
    each((" City ", "City A"), ("\u{3000}City\u{a0}", "City A"), ("city", "close_roads A B"))

  map = """
    A,,City,8,,"LINESTRING (0 0, 100 0)"
    B,,{owner},8,,"LINESTRING (50 0, 50 100)"
    """
  expect outcomes(map, ["50,0,"]) == [expected]
}

fn any_point(edit rng: random.Rng, extent: Int) -> Point {
  at(rng.between(-extent, extent), rng.between(-extent, extent))
}

fn any_segment(edit rng: random.Rng, id: Int, extent: Int) -> Segment {
  street = "street {rng.below(4)}"
  stretch = Stretch {
    road: "{id}",
    street,
    street_key: street,
    owner: "owner {rng.below(3)}",
    width: rng.below(3000),
    is_bridge: rng.chance(0.1),
  }

  // Both sides are multiples of 12, so there are exact points along it to split at.
  start = any_point(edit rng, extent)
  step = any_point(edit rng, 500)
  Segment {
    stretch: Frozen.of(stretch),
    line: Line { start, end: at(start.x + 12 * step.x, start.y + 12 * step.y) },
  }
}

fn any_reports(edit rng: random.Rng, count: Size, extent: Int) -> List<Report> {
  List.filled_by(count, i => Report {
    id: "{i}",
    point: any_point(edit rng, extent),
    street_key: "street {rng.below(8)}",
  })
}

test "skipping distant blocks changes no verdict" {
  var rng = random.new(each(1..=3))
  segments = List.filled_by(1500, i => any_segment(edit rng, i, 150_000))
  filed = any_reports(edit rng, 200, 160_000)
  expect route(segments, filed, limits).map(summary) == filed.map(
    report => summary(verdicts.judge(segments.map(segment => sight(segment, report)), limits))
  )
}

// Street 3 is rare, and streets 4 to 7 aren't on the map.
test "at any reach, the verdicts are those of measuring to every road" {
  var rng = random.new(each(1..=2))
  segments = List
    .filled_by(1500, i => any_segment(edit rng, i, 150_000))
    .filter(each => rng.chance(if each.stretch.street_key == "street 3" { 0.01 } else { 1.0 }))
  filed = any_reports(edit rng, 100, each(160_000, 5_000_000))
  wide = Limits { ..limits, reach: each(0, 20_000, 3_000_000, 1_000_000_000) }
  expect route(segments, filed, wide)
    == filed.map(report => verdicts.judge(segments.map(segment => sight(segment, report)), wide))
}

test "a poor accuracy finds a rival in a distant block, for that report alone" {
  points = List.filled_by(1000, x => "{x} 0").join(", ")
  map = roads.read("""
    road,street,owner,width,bridge,centerline
    A,,City,0,,"LINESTRING ({points})"
    B,,County,0,,"LINESTRING (5000 0, 5001 0)"
    """)
  accuracies: [Length?] = [none, 500_000, 499_999, none, 1_000_000_000]
  filed = accuracies.map(accuracy => Report { id: "", point: at(0, 0), accuracy })
  expect route(map.flat_map(road => road.segments), filed, limits).map(summary)
    == ["City A", "close_roads A B", "City A", "City A", "close_roads A B"]
}

test "splitting every road changes no verdict" (seed: u32) {
  var rng = random.new(seed), pieces = List<Segment>()
  segments = List.filled_by(6, i => any_segment(edit rng, i, 8000))
  for Segment { stretch, line } in segments {
    twelfths = rng.between(0, 12)
    cut = at(
      line.start.x + (line.end.x - line.start.x) / 12 * twelfths,
      line.start.y + (line.end.y - line.start.y) / 12 * twelfths,
    )
    pieces.push(Segment { stretch, line: Line { ..line, end: cut } })
    pieces.push(Segment { stretch, line: Line { ..line, start: cut } })
  }

  filed = any_reports(edit rng, 20, 10_000)
  expect route(pieces, filed, limits) == route(segments, filed, limits)
}

// On a slanting road, most cuts are rounded to a point that's just beside it. promises.stet proves
// this for such cuts, as it proves the test above for exact ones.
test "a rounded split never moves a report from one owner to another" (seed: u32) {
  var rng = random.new(seed), pieces = List<Segment>()
  segments = List.filled_by(6, i => any_segment(edit rng, i, 8000))
  for Segment { stretch, line } in segments {
    share = rng.between(0, 997)
    cut = at(
      line.start.x + (line.end.x - line.start.x) * share / 997,
      line.start.y + (line.end.y - line.start.y) * share / 997,
    )
    pieces.push(Segment { stretch, line: Line { ..line, end: cut } })
    pieces.push(Segment { stretch, line: Line { ..line, start: cut } })
  }

  filed = any_reports(edit rng, 20, 10_000)
  after = route(pieces, filed, limits)
  for i, before in route(segments, filed, limits) {
    if before is :assigned(was) and after[i] is :assigned(now) {
      expect now.stretch.owner == was.stretch.owner
    }
  }
}

// The files come to under 200 KB, and a copy of the name for each point or report to 20 MB.
test "routing doesn't keep a copy of a name for each point or report" {
  long = "x".repeat(20_000)
  (road, street, owner) = each((long, "", "City"), ("A", long, "City"), ("A", "", long))
  points = List.filled_by(1000, x => "{x} 0").join(", ")
  map = """
    road,street,owner,width,bridge,centerline
    {road},{street},{owner},8,,"LINESTRING ({points})"
    B,,County,8,,"LINESTRING (0 0, 500 0)"
    """
  filed = List.filled_by(1000, i => Report { id: "{i}", point: at(100 * i, 0) })

  counts = tasks.isolated(tasks.Limits { memory: 4 << 20 }, () => {
    found = route(roads.read(map).flat_map(each => each.segments), filed, limits)
    (found.count(each => each is :review(_, _)), found.count(each => each is :assigned(_)))
  })

  expect counts == (508, 492)
}
