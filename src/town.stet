// A made-up town, as a roads file and a reports file. It's a square of districts with one layout.
import csv
import random
import ./geometry { Line }
import ./meters
import ./reports
import ./roads

const district_meters = 400

// Districts along each side. The largest town reaches the edge of the map.
pub type Side = Int where 1 <= it <= 24_999

// A stretch of a district's road. Its width and points are in meters.
data Plan {
  street: Text,
  owner: Text,
  width: Int,
  points: List<(Int, Int)>,
  is_bridge: Bool = false,
}

fn plan(take street: Text, take owner: Text, width: Int, take points: List<(Int, Int)>) -> Plan {
  Plan { street, owner, width, points }
}

fn district() -> List<Plan> {
  var plans: List<Plan> = [
    plan("Mill Lane", "City", 8, [(0, 0), (400, 0)]),
    plan("Orchard Road", "City", 8, [(0, 100), (200, 100), (250, 125), (300, 100), (400, 100)]),
    plan("High Street", "City", 12, [(0, 200), (260, 200)]),
    plan("High Street", "County", 12, [(260, 200), (400, 200)]),
    plan("Ash Avenue", "City", 8, [(0, 0), (0, 400)]),
    plan("Birch Avenue", "City", 8, [(100, 0), (100, 400)]),
    plan("Cedar Avenue", "City", 8, [(200, 0), (200, 400)]),
    plan("Quarry Road", "County", 10, [(300, 0), (300, 400)]),
    plan("Park Drive", "Parks", 4, [(100, 30), (140, 20), (180, 40), (170, 75), (100, 70)]),
    plan("Depot Lane", "Port", 4, [(300, 40), (330, 30), (340, 10), (390, 10)]),
  ]

  // The bypass winds across the district, with a bridge over each avenue.
  for x in 0..district_meters by 100 {
    plans.push(Plan {
      ..plan("Bypass", "State", 20, [(x - 20, 300), (x + 20, 300)]),
      is_bridge: true,
    })

    plans.push(plan("Bypass", "State", 20, [(x + 20, 300), (x + 50, 310), (x + 80, 300)]))
  }

  plans
}

// Roads are numbered by their district and street, so a street's stretches share a number.
pub fn write_roads<E>(side: Side, print: fn(Str) fails E) {
  var writer = csv.Writer.for_programs(',', line_ending: :lf)
  writer.write_row(roads.columns.map(name => "{name}"))
  plans = district()
  var streets = plans.map(each => each.street)
  streets.dedup()

  for number in 0..side * side {
    (east, north) = (number % side * district_meters, number / side * district_meters)
    for each in plans {
      street = streets.find(each.street) else panic("every plan's street is listed")
      points = each.points.map(((x, y)) => "{east + x} {north + y}").join(", ")
      bridge = if each.is_bridge { "yes" } else { "no" }
      writer.write_row([
        "R{number * streets.size + street + 1}",
        each.street,
        each.owner,
        "{each.width}",
        bridge,
        "LINESTRING ({points})",
      ])
    }

    print(writer.take_text())
  }
}

fn roads_csv(side: Side) -> Text {
  var text = ""
  write_roads(side, part => text.add(part))
  text
}

// A spot on the pavement, as a phone that's up to a meter out on each axis would report it.
fn pothole(edit rng: random.Rng, line: Line, width: Int) -> (Int, Int) {
  (run, rise) = (line.end.x - line.start.x, line.end.y - line.start.y)
  length = line.start.distance(line.end)
  along = rng.between(0, length)
  across = rng.between(-width / 2, width / 2)
  (
    line.start.x + (run * along - rise * across) / length + rng.between(-100, 100),
    line.start.y + (rise * along + run * across) / length + rng.between(-100, 100),
  )
}

// The last column, which the other commands ignore, says whose road each pothole is really on.
// Half of the reports name a street, and a few name the wrong one or come from outside the town.
pub fn write_reports<E>(side: Side, count: Size, seed: Int, print: fn(Str) fails E) {
  first_district = roads.read(roads_csv(1)) catch e { panic("the town is invalid: {e.message}") }
  segments = first_district.flat_map(road => road.segments)
  lengths = segments.map(each => F64(each.line.start.distance(each.line.end)))

  var rng = random.new(seed), writer = csv.Writer.for_programs(',', line_ending: :lf)
  writer.write_row(reports.columns.map(name => "{name}") + ["true_owner"])
  print(writer.take_text())

  for number in 1..=count {
    segment = segments[rng.weighted(lengths) else panic("the roads have some length")]
    (x, y) = pothole(edit rng, segment.line, segment.stretch.width)
    east = rng.below(side) * district_meters * 100
    north = rng.below(side) * district_meters * 100
    street: Str = match rng.below(100) {
      0..=3 => segments[rng.below(segments.size)].stretch.street
      4..=49 => segment.stretch.street
      else => ""
    }

    is_outside = rng.chance(0.03)
    writer.write_row([
      "P{number}",
      meters.show(east + x),
      meters.show(if is_outside { y - 50_000 } else { north + y }),
      street,
      if is_outside { "" } else { segment.stretch.owner },
    ])
    print(writer.take_text())
  }
}
