// Small, crowded maps for other tests, as the files that a user would write.
import random
import ./geometry { Point, at }
import ./meters

// A row of the roads file. Its width and points are in centimeters.
pub data RoadRow {
  road: Text,
  street: Text,
  owner: Text,
  width: Int,
  is_bridge: Bool,
  points: List<Point>,
}

pub data ReportRow { id: Text, point: Point, street: Text, accuracy: Int? = none }

const owners: [Str] = ["City", "County", "State"]
const streets: [Str] = ["", "Ash Road", "Elm Street", "Mill Lane"]

// Points are on a grid of this size, so that roads often meet and distances often tie.
pub const grid = 240

fn grid_point(edit rng: random.Rng, from: Point, cells: Int) -> Point {
  at(from.x + grid * rng.between(-cells, cells), from.y + grid * rng.between(-cells, cells))
}

pub fn any_roads(edit rng: random.Rng) -> List<RoadRow> {
  var rows = List<RoadRow>()
  for road in 0..rng.between(1, 6) {
    var end = grid_point(edit rng, at(0, 0), 10)
    for _ in 0..rng.between(1, 3) {
      var points: List<Point> = [end]
      for _ in 0..rng.between(1, 3) {
        end = grid_point(edit rng, end, 6)
        points.push(end)
      }

      rows.push(RoadRow {
        road: "R{road}",
        street: streets[rng.below(streets.size)],
        owner: owners[rng.below(owners.size)],
        width: 150 * rng.below(7),
        is_bridge: rng.chance(0.15),
        points,
      })
    }
  }

  rows
}

const accuracies: [Int] = [0, 1, 100, grid, 2 * grid, 1500, 30 * grid, 1_000_000_000]

// Half of them are on the grid, at or beside a bend or the end of a stretch. A third have an
// accuracy.
pub fn any_reports(edit rng: random.Rng, rows: [RoadRow]) -> List<ReportRow> {
  points = rows.flat_map(row => row.points)
  List.filled_by(60, i => ReportRow {
    id: "P{i}",
    point: if rng.chance(0.5) {
      grid_point(edit rng, points[rng.below(points.size)], 1)
    } else {
      at(rng.between(-5000, 5000), rng.between(-5000, 5000))
    },
    street: streets[rng.below(streets.size)],
    accuracy: if i % 3 == 0 { accuracies[rng.below(accuracies.size)] } else { none },
  })
}

pub fn roads_csv(rows: [RoadRow]) -> Text {
  var text = "road,street,owner,width,bridge,centerline\n"
  for row in rows {
    bridge = if row.is_bridge { "yes" } else { "no" }
    line = row.points.map(point => "{meters.show(point.x)} {meters.show(point.y)}").join(", ")
    text.add("{row.road},{row.street},{row.owner},{meters.show(row.width)},{bridge},")
    text.add("\"LINESTRING ({line})\"\n")
  }

  text
}

pub fn reports_csv(rows: [ReportRow]) -> Text {
  var text = "report,x,y,street,accuracy\n"
  for row in rows {
    text.add("{row.id},{meters.show(row.point.x)},{meters.show(row.point.y)},{row.street},")
    text.add("{row.accuracy.map(meters.show) else ""}\n")
  }

  text
}
