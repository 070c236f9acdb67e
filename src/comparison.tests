// These tests call the real C code.
import ./geometry { Line, Point, at }
import ./reports
import ./roads { Road, Segment }

// The crews that the old lookup sends to places such as "10,2,", given some rows of a roads file.
fn crews(road_rows: Str, places: [Str]) -> List<Text> {
  old_choices(roads.from_rows(road_rows), reports.from_places(places)).map(stretch => stretch.owner)
}

test "the old lookup sends the owner at the midpoint, wherever on the road the report is" {
  (first, second, crew) = each((60, 80, "First"), (20, 80, "Second"), (20, 40, "Third"))
  map = """
    A,,First,8,,"LINESTRING (0 0, 5 0, 10 0, {first} 0)"
    B,,Other,8,,"LINESTRING (0 500, 100 500)"
    A,,Second,8,,"LINESTRING ({first} 0, {second} 0)"
    A,,Third,8,,"LINESTRING ({second} 0, 100 0)"
    """
  expect crews(map, ["0,0,", "0,490,", "70,0,", "100,0,"]) == [crew, "Other", crew, crew]
}

// The bends' lengths aren't whole numbers, so the two halves may not add up alike in floats.
test "a road that changes owner at its midpoint counts as the earlier owner's" {
  (a, b) = (each(1..=6), each(1..=6))
  map = """
    A,,Earlier,8,,"LINESTRING (0 0, 1 {a}, 3 {b}, 10 0)"
    A,,Later,8,,"LINESTRING (10 0, 10 0, 17 {b}, 19 {a}, 20 0)"
    """
  expect crews(map, ["20,0,"]) == ["Earlier"]
}

// A step in each of these directions is 5 cm long, so the model below needs no floats.
table Heading | x: Int | y: Int {
  east        | 5      | 0
  south       | 0      | -5
  northeast   | 3      | 4
  northwest   | -4     | 3
}

data Leg { heading: Heading, steps: u8 }
data Walk { x: i8, y: i8, legs: List<Leg> } where legs.size > 0

// Each leg has an owner of its own, which is named for the road and the leg.
fn Walk.road(self, number: Int) -> Road {
  var start = at(@x, @y), segments = List<Segment>()
  for i, leg in @legs {
    end = at(start.x + 2 * leg.heading.x * leg.steps, start.y + 2 * leg.heading.y * leg.steps)
    stretch = Stretch {
      road: "{number}",
      street: "",
      street_key: "",
      owner: "{number}.{i}",
      width: 0,
      is_bridge: false,
    }

    segments.push(Segment { stretch: Frozen.of(stretch), line: Line { start, end } })
    start = end
  }

  Road { segments }
}

// Takes half of the road's steps, one at a time, and returns the place and the leg that it reaches.
fn Walk.halfway(self) -> (Point, Int) {
  var x = Int(@x), y = Int(@y), left = @legs.sum(leg => Int(leg.steps))
  for i, leg in @legs {
    for _ in 0..min(left, 2 * Int(leg.steps)) {
      x += leg.heading.x
      y += leg.heading.y
      left -= 1
    }

    if left == 0 { return (at(x, y), i) }
  }

  panic("half of a road ends on the road")
}

test "the old lookup agrees with pacing out each road" (
  first: Walk,
  others: List<Walk>,
  x: i16,
  y: i16,
) {
  walks = [first] + others
  map = List.filled_by(walks.size, number => walks[number].road(number))
  [sent] = old_choices(map, [Report { id: "", point: at(x, y) }]) else panic("one report, one crew")

  halfways = walks.map(walk => walk.halfway())
  squares = halfways.map(((place, _)) => (place.x - x).pow(2) + (place.y - y).pow(2))
  number = sent.road.to_int() else panic("roads are named by their numbers")
  expect squares[number] == squares.min()
  expect sent.owner == "{number}.{halfways[number].1}"
}
