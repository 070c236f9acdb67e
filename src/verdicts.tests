pub const limits = Limits { reach: 2500, margin: 300, bridge_margin: 500 }

pub fn seen(
  road: Str,
  owner: Str,
  gap: Size,
  is_named: Bool = false,
  is_bridge: Bool = false,
  street: Str = "",
) -> Sighting {
  stretch = Stretch { road, street, street_key: "", owner, width: 0, is_bridge }
  Sighting { stretch: Frozen.of(stretch), gap, is_named }
}

// The verdict in a few words, with the roads that it names.
pub fn summary(verdict: Verdict) -> Text {
  match verdict {
    :assigned(nearest) => "{nearest.stretch.owner} {nearest.stretch.road}"
    :review(why, candidates) => "{why.name} {candidates.map(each => each.stretch.road).join(" ")}"
    :off_network => "off"
  }
}

fn outcome(sightings: [Sighting]) -> Text { summary(judge(sightings, limits)) }

test "a road is within reach up to the limit itself" {
  expect outcome([]) == "off"
  expect outcome([seen("A", "City", 2500)]) == "City A"
  expect outcome([seen("A", "City", 2501), seen("B", "County", 2501)]) == "off"
}

test "another owner's road is nearly as close up to the margin itself" {
  expect outcome([seen("B", "County", 400), seen("A", "City", 100)]) == "close_roads A B"
  expect outcome([seen("B", "County", 401), seen("A", "City", 100)]) == "City A"
}

test "a rival counts even if it's just out of reach" {
  expect outcome([seen("A", "City", 2400), seen("B", "County", 2600)]) == "close_roads A B"
}

test "one owner's roads don't compete, and don't hide a rival behind them" {
  expect outcome([seen("B", "City", 0), seen("A", "City", 0)]) == "City A"
  expect outcome([seen("B", "City", 0, is_named: true), seen("A", "City", 0)]) == "City B"
  expect outcome([seen("A", "City", 0), seen("B", "City", 1), seen("C", "County", 2)])
    == "close_roads A B C"
}

test "a road that changes owner is listed once for each" {
  expect outcome([seen("A", "City", 0), seen("A", "City", 50), seen("A", "County", 90)])
    == "handover A A"
}

test "it's only a handover if no other road of another owner is nearly as close" {
  parts = [seen("A", "City", 0), seen("A", "County", 90)]
  expect outcome(parts + [seen("B", "Parks", 300)]) == "close_roads A A B"
  expect outcome(parts + [seen("B", "Parks", 301, is_named: true)]) == "handover A A B"
}

test "the order of the search doesn't change what a reviewer is shown" {
  (city, county, side) = (seen("A", "City", 0), seen("A", "County", 0), seen("B", "City", 90))
  expect judge(each([city, county, side], [side, county, city]), limits)
    == :review(:handover, [city, county, side])
}

test "the margin is wider beside a bridge, on the deck or under it" {
  is_on_deck = each(true, false)
  nearest = seen("A", "City", 0, is_bridge: is_on_deck)
  expect outcome([nearest, seen("B", "State", 800, is_bridge: not is_on_deck)]) == "bridge A B"
  expect outcome([nearest, seen("B", "State", 801, is_bridge: not is_on_deck)]) == "City A"
}

test "a name doesn't settle a close call" {
  expect outcome([seen("A", "City", 0, is_named: true), seen("B", "County", 300)])
    == "close_roads A B"
}

test "naming another owner's street within reach raises a doubt" {
  expect outcome([seen("A", "City", 0), seen("B", "County", 2500, is_named: true)])
    == "other_street A B"
  expect outcome([seen("A", "City", 0), seen("B", "County", 2501, is_named: true)]) == "City A"
  expect outcome([seen("A", "City", 0), seen("B", "City", 900, is_named: true)]) == "City A"
}

test "only the nearest part of a named street counts" {
  city_part = seen("B", "City", 900, is_named: true)
  expect outcome([seen("A", "City", 0), city_part, seen("B", "County", 1201, is_named: true)])
    == "City A"
  expect outcome([seen("A", "City", 0), city_part, seen("B", "County", 1200, is_named: true)])
    == "other_street A B B"
}
