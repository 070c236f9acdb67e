// Rule 1, for splits as a user makes them: in the roads file, and through the real main.
import csv
import random
import server/scenarios { run_command }
import ./geometry { at }
import ./main
import ./sketches { ReportRow, RoadRow }

type Split = extra_point | extra_row | new_road_id

fn assign(roads_file: Str, reports_file: Str, margin: Str) -> List<List<Text>> {
  scenarios.write_file("roads", roads_file)
  scenarios.write_file("reports", reports_file)
  result = run_command("assign roads reports --margin {margin}")
  expect result.exit_code == 0
  csv.rows(result.stdout, ',')
}

// Splits one straight piece of one row, at a point that's exactly on it, and may be one of its
// ends.
fn split(edit rows: List<RoadRow>, edit rng: random.Rng, how: Split) {
  index = rng.below(rows.size)
  row = rows[index]
  piece = rng.between(1, row.points.size - 1)
  (start, end, share) = (row.points[piece - 1], row.points[piece], rng.between(0, sketches.grid))
  cut = at(
    start.x + (end.x - start.x) * share / sketches.grid,
    start.y + (end.y - start.y) * share / sketches.grid,
  )

  if how == :extra_point {
    rows[index].points.insert(piece, cut)
    return
  }

  rows[index].points = row.points[..piece] + [cut]
  rows.insert(index + 1, RoadRow { ..row, points: [cut] + row.points[piece..] })
  if how == :new_road_id {
    for edit later in rows[index + 1..] {
      if later.road == row.road { later.road = "{row.road}b" }
    }
  }
}

test "a split in the roads file changes no report's owner" (seed: u32, how: Split) with scenarios {
  var rng = random.new(seed)
  rows = sketches.any_roads(edit rng)
  reports_file = sketches.reports_csv(sketches.any_reports(edit rng, rows))
  margin = ["0", "3"][rng.below(2)]
  var split_rows = copy rows
  split(edit split_rows, edit rng, how)

  scenarios.run(main.main, autostart: false, () => {
    before = assign(sketches.roads_csv(rows), reports_file, margin)
    after = assign(sketches.roads_csv(split_rows), reports_file, margin)
    if how == :new_road_id {
      // The new id shows, so only the report, status, owner and distance have to stay.
      expect after.map(cells => cells[..3] + [cells[5]])
        == before.map(cells => cells[..3] + [cells[5]])
    } else {
      expect after == before
    }
  })
}

// Two owners' roads that run side by side, 4 m apart, with points at these thousandths of the way
// along. The points are exactly on the roads, but most are between two centimeters.
fn parallel_roads(run: Int, rise: Int, thousandths: [Int]) -> Text {
  var text = "road,street,owner,width,bridge,centerline\n"
  for (owner, north) in [("City", 0), ("County", 400)] {
    points = thousandths.map(share => "{run * share}e-5 {north * 1000 + rise * share}e-5")
    text.add("{owner},,{owner},0,,\"LINESTRING ({points.join(", ")})\"\n")
  }

  text
}

// The reports are within centimeters of halfway between the roads, where rounding could tip them.
fn check_rounded_split(run: Int, rise: Int, cuts: [Int], margin: Str, accuracy: Int? = none) {
  var places = List<ReportRow>()
  for step in 1..40 {
    for north in 196..=204 {
      point = at(run * step / 40, rise * step / 40 + north)
      places.push(ReportRow { id: "P{places.size}", point, street: "", accuracy })
    }
  }

  reports_file = sketches.reports_csv(places)
  before = assign(parallel_roads(run, rise, [0, 1000]), reports_file, margin)
  after = assign(parallel_roads(run, rise, [0] + cuts.sorted() + [1000]), reports_file, margin)
  for i, was in before {
    if was[1] == "assigned" and after[i][1] == "assigned" { expect after[i][2] == was[2] }
  }

  // Sending them all to review would pass the loop above.
  expect ["City", "County"].all(owner => after.any(cells => cells[2] == owner))
}

test "rounding a split never moves a report between owners, however small the margin" (seed: u32)
    with scenarios {
  var rng = random.new(seed)
  (run, rise) = (rng.between(5000, 20_000), rng.between(-2000, 2000))
  cuts = List.filled_by(rng.between(1, 4), _ => rng.between(1, 999))
  margin = ["0", "0.01", "0.02"][rng.below(3)]
  scenarios.run(main.main, autostart: false, () => check_rounded_split(run, rise, cuts, margin))
}

test "a split that once moved reports to the other owner, with a margin of 0" with scenarios {
  scenarios.run(main.main, autostart: false, () => check_rounded_split(10_000, 110, [504], "0"))
}

test "an accuracy of 0 doesn't let that split move them either" with scenarios {
  scenarios.run(main.main, autostart: false, () => {
    check_rounded_split(10_000, 110, [504], "3", accuracy: 0)
  })
}
