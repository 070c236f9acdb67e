// A slow, plain version of README.md's rules for deciding a report and for making jobs, and tests
// that the real main prints what it says. It works on the files' rows, and must not call the code
// that it checks.
import csv
import random
import unicode
import server/scenarios { CommandResult, run_command }
import ./comparison
import ./geometry { Point }
import ./main
import ./reports
import ./roads
import ./sketches { ReportRow, RoadRow }

data Options { reach: Int, margin: Int, bridge_margin: Int }
data Seen { row: RoadRow, gap: Int, is_named: Bool }
type Answer = assigned(Seen) | review(Text, List<Seen>) | off_network

// Projects the point onto the line. All is scaled by the line's squared length, to stay exact.
fn distance(start: Point, end: Point, point: Point) -> Int {
  (run, rise, x, y) = (end.x - start.x, end.y - start.y, point.x - start.x, point.y - start.y)
  scale = max(run * run + rise * rise, 1)
  share = (x * run + y * rise).clamp(0, scale)
  (east, north) = (i128(x * scale - share * run), i128(y * scale - share * rise))
  Int((east * east + north * north) / scale / scale).isqrt()
}

fn look_at(row: RoadRow, report: ReportRow) -> Seen {
  var least = Int.max_value()
  for i in 1..row.points.size {
    least = min(least, distance(row.points[i - 1], row.points[i], report.point))
  }

  is_named = row.street != "" and row.street == report.street
  Seen { row, gap: max(least - row.width / 2, 0), is_named }
}

fn decide(rows: [RoadRow], report: ReportRow, options: Options) -> Answer {
  all = rows
    .map(row => look_at(row, report))
    .sorted_by(it => (it.gap, not it.is_named, it.row.road, it.row.owner, it.row.street))
  nearest = all[0]
  if nearest.gap > options.reach { return :off_network }

  allowance = max(report.accuracy else options.margin, 2)
  is_at_bridge =
    all.any(it => it.row.is_bridge and it.gap - nearest.gap <= allowance + options.bridge_margin)
  margin = allowance + if is_at_bridge { options.bridge_margin } else { 0 }
  named = all.filter(it => it.is_named and it.gap <= options.reach)

  var listed = List<Seen>(), rival_roads = List<Text>()
  for it in all {
    is_close = it.gap - nearest.gap <= margin
    if is_close and it.row.owner != nearest.row.owner { rival_roads.push(it.row.road) }

    is_repeat = listed.any(
      was => (was.row.road, was.row.owner, was.is_named) == (it.row.road, it.row.owner, it.is_named)
    )
    if not is_repeat and (is_close or (named.has(it) and it.gap - named[0].gap <= margin)) {
      listed.push(it)
    }
  }

  if listed.all(it => it.row.owner == nearest.row.owner) { return :assigned(nearest) }
  if rival_roads.is_empty() { return :review("names another owner's street", listed) }
  if is_at_bridge { return :review("at a bridge", listed) }
  if rival_roads.any(road => road != nearest.row.road) {
    return :review("close to two owners' roads", listed)
  }

  :review("the road changes owner", listed)
}

fn in_meters(centimeters: Int) -> Text { "{centimeters / 100}.{(centimeters % 100).zero_pad(2)}" }
fn label(road: Str, street: Str) -> Text { "{road} {street}".trim() }

fn describe(listed: [Seen]) -> Text {
  listed
    .map(it => {
      mark = if it.is_named { ", named" } else { "" }
      "{it.row.owner} ({label(it.row.road, it.row.street)}, {in_meters(it.gap)} m{mark})"
    })
    .join(" or ")
}

data Trial { rows: List<RoadRow>, filed: List<ReportRow>, options: Options }

// Most limits are on the sketches' grid, so that reports fall right on them.
fn Trial.new(seed: u32) -> Trial {
  var rng = random.new(seed)
  rows = sketches.any_roads(edit rng)
  filed = sketches.any_reports(edit rng, rows)
  options = Options {
    reach: [0, sketches.grid, 2500, 1_000_000_000][rng.below(4)],
    margin: [2, sketches.grid, 900][rng.below(3)],
    bridge_margin: [0, sketches.grid, 1500][rng.below(3)],
  }

  Trial { rows, filed, options }
}

fn Trial.run(self, command: Str) -> CommandResult {
  scenarios.write_file("roads", sketches.roads_csv(@rows))
  scenarios.write_file("reports", sketches.reports_csv(@filed))
  run_command(
    "{command} roads reports --reach {in_meters(@options.reach)}"
      + " --margin {in_meters(@options.margin)} --bridge-margin {in_meters(@options.bridge_margin)}"
  )
}

test "assign prints what the plain version decides" (seed: u32) with scenarios {
  trial = Trial(seed)
  var expected = List<List<Text>>()
  for report in trial.filed {
    expected.push(match decide(trial.rows, report, trial.options) {
      :assigned(Seen { row, gap, .. }) => [
        report.id,
        "assigned",
        row.owner,
        row.road,
        row.street,
        in_meters(gap),
        "",
        "",
      ]
      :review(why, listed) => [report.id, "review", "", "", "", "", why, describe(listed)]
      :off_network => [report.id, "off-network", "", "", "", "", "", ""]
    })
  }

  scenarios.run(main.main, autostart: false, () => {
    result = trial.run("assign")
    expect result.exit_code == 0 and csv.rows(result.stdout, ',')[1..] == expected
  })
}

fn section(title: Str, columns: [Text], lines: [List<Text>]) -> Text {
  if lines.is_empty() { return "" }
  "\n{title}\n" + unicode.format_table([["Report", "Sent to"] + columns] + lines, [])
}

test "compare lists what the plain version decides" (seed: u32) with scenarios {
  trial = Trial(seed)

  // This is the one part that's shared with the program. comparison.tests has a model of it.
  sent = comparison.old_choices(
    roads.read(sketches.roads_csv(trial.rows)),
    reports.read(sketches.reports_csv(trial.filed)),
  )

  var right = 0, wrong = List<List<Text>>(), aside = List<List<Text>>(), off = List<List<Text>>()
  for i, report in trial.filed {
    crew = "{sent[i].owner} ({label(sent[i].road, sent[i].street)})"
    match decide(trial.rows, report, trial.options) {
      :assigned(nearest) if nearest.row.owner == sent[i].owner => right += 1
      :assigned(nearest) => wrong.push([report.id, crew, describe([nearest])])
      :review(why, listed) => aside.push([report.id, crew, why, describe(listed)])
      :off_network => off.push([report.id, crew])
    }
  }

  totals: List<List<Text>> = [
    ["{trial.filed.size}", "in all"],
    ["{right}", "went to the right crew"],
    ["{wrong.size}", "went to the wrong crew"],
    ["{aside.size}", "set aside for review"],
    ["{off.size}", "off the network"],
  ]

  stdout = "Reports\n"
    + unicode.format_table(totals, [:right])
    + section("Wrong crew", ["Belongs to"], wrong)
    + section("Set aside for review", ["Why", "Could belong to"], aside)
    + section("Off the network", [], off)
  scenarios.run(main.main, autostart: false, () => {
    expect trial.run("compare") == CommandResult { stdout }
  })
}

data Job { row: RoadRow, point: Point, ids: List<Text> }

fn list_line(take start: List<Text>, point: Point, ids: [Text]) -> List<Text> {
  place: List<Text> =
    [point.x, point.y].map(it => (if it < 0 { "-" } else { "" }) + in_meters(it.abs()))
  start + place + ["{ids.size}", ids.join(" and ")]
}

// The rows of the full list, when reviewers have given these owners to these reports.
fn list_jobs(trial: Trial, given: Map<Text, Text>, radius: Int) -> List<List<Text>> {
  var jobs = List<Job>(), reviews = List<List<Text>>(), off = List<List<Text>>()
  for report in trial.filed {
    row = match decide(trial.rows, report, trial.options) {
      :assigned(nearest) => nearest.row
      :review(_, listed) if given.has(report.id) =>
        listed.filter(it => it.row.owner == given[report.id])[0].row
      :review(_, _) => {
        reviews.push(list_line(["review", "", "", ""], report.point, [report.id]))
        continue
      }
      :off_network => {
        off.push(list_line(["off-network", "", "", ""], report.point, [report.id]))
        continue
      }
    }

    var nearest: Int? = none, least = radius + 1
    for i, job in jobs {
      away = distance(job.point, job.point, report.point)
      if job.row.owner == row.owner and away < least {
        nearest = i
        least = away
      }
    }

    if nearest is some(i) {
      jobs[i].ids.push(report.id)
    } else {
      jobs.push(Job { row, point: report.point, ids: [report.id] })
    }
  }

  in_order = List.filled_by(jobs.size, i => (jobs[i].row.owner, -jobs[i].ids.size, i)).sorted()
  in_order.map(((_, _, i)) => {
    Job { row, point, ids } = jobs[i]
    list_line(["job", row.owner, row.road, row.street], point, ids)
  })
    + reviews
    + off
}

test "dispatch lists what the plain version does" (seed: u32) with scenarios {
  trial = Trial(seed)
  var rng = random.new(Int(seed) + 1), given = Map<Text, Text>(), answers = List<Text>()
  for report in trial.filed {
    if decide(trial.rows, report, trial.options) is :review(_, listed) and rng.chance(0.7) {
      given[report.id] = listed[rng.below(listed.size)].row.owner
      answers.push("{report.id},{given[report.id]}")
    }
  }

  rng.shuffle(edit answers)
  radius = [0, sketches.grid, 4 * sketches.grid, 3000][rng.below(4)]
  expected = list_jobs(trial, given, radius)
  owner = trial.rows[rng.below(trial.rows.size)].owner

  scenarios.run(main.main, autostart: false, () => {
    scenarios.write_file("decisions", "report,owner\n{answers.join("\n")}")
    command = "dispatch --decisions decisions --radius {in_meters(radius)}"
    expect csv.rows(trial.run(command).stdout, ',')[1..] == expected
    expect csv.rows(trial.run("{command} --owner {owner}").stdout, ',')[1..]
      == expected.filter(line => line[1] == owner)
  })
}
