// Rule 1, for splits as a user makes them: in the roads file, and through the real main.
import csv
import random
import server/scenarios { run_command }
import ./geometry { at }
import ./main
import ./sketches { RoadRow }

type Split = extra_point | extra_row | new_road_id

fn assign(roads_file: Str, reports_file: Str, margin: Str) -> List<List<Text>> {
  scenarios.write_file("roads", roads_file)
  scenarios.write_file("reports", reports_file)
  result = run_command("assign roads reports --margin {margin}")
  expect result.exit_code == 0
  csv.rows(result.stdout, ',')
}

// Splits one straight piece of one row, at a point that's exactly on it, and may be one of its
// ends.
fn split(edit rows: List<RoadRow>, edit rng: random.Rng, how: Split) {
  index = rng.below(rows.size)
  row = rows[index]
  piece = rng.between(1, row.points.size - 1)
  (start, end, share) = (row.points[piece - 1], row.points[piece], rng.between(0, sketches.grid))
  cut = at(
    start.x + (end.x - start.x) * share / sketches.grid,
    start.y + (end.y - start.y) * share / sketches.grid,
  )

  if how == :extra_point {
    rows[index].points.insert(piece, cut)
    return
  }

  rows[index].points = row.points[..piece] + [cut]
  rows.insert(index + 1, RoadRow { ..row, points: [cut] + row.points[piece..] })
  if how == :new_road_id {
    for edit later in rows[index + 1..] {
      if later.road == row.road { later.road = "{row.road}b" }
    }
  }
}

test "a split in the roads file changes no report's owner" (seed: u32, how: Split) with scenarios {
  var rng = random.new(seed)
  rows = sketches.any_roads(edit rng)
  reports_file = sketches.reports_csv(sketches.any_reports(edit rng, rows))
  margin = ["0", "3"][rng.below(2)]
  var split_rows = copy rows
  split(edit split_rows, edit rng, how)

  scenarios.run(main.main, autostart: false, () => {
    before = assign(sketches.roads_csv(rows), reports_file, margin)
    after = assign(sketches.roads_csv(split_rows), reports_file, margin)
    if how == :new_road_id {
      // The new id shows, so only the report, status, owner and distance have to stay.
      expect after.map(cells => cells[..3] + [cells[5]])
        == before.map(cells => cells[..3] + [cells[5]])
    } else {
      expect after == before
    }
  })
}
