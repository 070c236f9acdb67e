// All of the tests of stray quotes and line breaks, in the roads, reports and decisions files.
import random
import server/scenarios { CommandResult, run_command, write_file }
import ./assignments
import ./decisions { decide }
import ./geometry { at }
import ./reports { Report }
import ./roads
import ./rows { BadInput, read_notes }
import ./scenes { mill_lane, mill_lane_and_highway, with_files }
import ./verdicts { Verdict, seen }

fn refusal(place: Str, part: Str) -> CommandResult {
  CommandResult {
    exit_code: 1,
    stderr: "potholes: {place}: {part} has a line break, perhaps from a stray quote\n",
  }
}

fn run_each_command() -> CommandResult {
  run_command("{each("assign", "compare", "dispatch")} roads reports")
}

// Where the free text is, in files that have the same reports.
table Layout    | header: Str {
  street_last   | "report,x,y,street"
  street_first  | "street,report,x,y"
  notes_last    | "report,x,y,street,notes"
  notes_inside  | "report,notes,y,street,x"
  with_accuracy | "report,x,y,street,accuracy"
}

// A file of four reports, whose free text comes from `text`, which is given the column's name.
fn Layout.file(self, text: fn(Str) -> Text) -> Text {
  var file = "{@header}\n"
  for number in 1..=4 {
    cells = @header.split(',').map(column => match column {
      "report" => "P{number}"
      "x" | "y" | "accuracy" => "{number}.5"
      else => text(column)
    })

    file.add("{cells.join(",")}\n")
  }

  file
}

const all_ids: List<Text> = ["P1", "P2", "P3", "P4"]

// ---- A line break in the header, or in a column that's read, is always refused.

test "ditto marks don't make the reports between them vanish" with scenarios {
  reports_file = """
    report,x,y,street
    1,40,0,Mill Lane
    2,50,0,"
    3,900,0,
    4,60,0,"
    """
  with_files(mill_lane_and_highway, reports_file, () => {
    expect run_each_command() == refusal("reports: line 3", "street")
  })
}

test "ditto marks after a note of two lines are refused where their row starts" with scenarios {
  reports_file = """
    report,x,y,notes,street
    P0,10,100,,Mill Lane
    P1,20,100,"Deep hole.
    Near the school","
    P2,300,100,small,"

    """
  with_files(mill_lane_and_highway, reports_file, () => {
    expect run_each_command() == refusal("reports: line 3", "street")
  })
}

test "a stray quote in the header is refused" with scenarios {
  reports_file = """
    report,x,y,street,"notes
    P1,20,100,,deep
    P2,300,100,,about 6"
    P3,50,100,,

    """
  with_files(mill_lane_and_highway, reports_file, () => {
    expect run_each_command() == refusal("reports: line 1", "the header")
  })
}

test "ditto marks that join an incomplete row are refused" with scenarios {
  reports_file = each(
    "report,x,y,street\nP1,20,100,\"\nP2,,,\"\n",
    "report,x,y,street,accuracy\nP1,20,100,\"\nP2,300,100,\",1\n",
  )

  with_files(mill_lane_and_highway, reports_file, () => {
    expect run_each_command() == refusal("reports: line 2", "street")
  })
}

test "ditto marks that would hide an answer are refused" with scenarios {
  with_files(mill_lane_and_highway, "report,x,y,street\nP3,200,100,\n", () => {
    write_file("decisions", "report,owner\nP3,\nOLD,\"\nP3,\"\n")
    expect run_command("dispatch roads reports --decisions decisions")
      == refusal("decisions: line 3", "owner")
  })
}

expect decide("report,owner,status\nP9,,\"\nP1,City,\"", ["P1"]) fails BadInput {
  line: 2,
  message: "status has a line break, perhaps from a stray quote",
}

test "a line break is only allowed in an extra column, and its row's first line is named" {
  line_break = each("\n", "\r\n", "\r")
  cell = each("a{line_break}b", "{line_break}a", "a{line_break}", line_break)
  start = "id,x,z,note\n1,1,1,\"two\nlines\"\n\n"
  expect read_notes("{start}2,2,2,\"{cell}\"\n").size == 2

  column = each(0..3)
  cells = List.filled_by(3, i => if i == column { "\"{cell}\"" } else { "2" })
  expect read_notes("{start}{cells.join(",")},\"two\nlines\"\n") fails BadInput { line: 5, .. }
  expect read_notes("\nid,x,\"{cell}\"\n1,1,1\n") fails BadInput { line: 2, .. }
}

test "only the centerline and extra columns may have a line break" {
  column = each(0..7)
  var cells: List<Text> = ["A", "Elm", "City", "8", "no", "LINESTRING (0 0, 1 1)", "note"]
  cells[column].add("\n")
  header = "road,street,owner,width,bridge,centerline,notes"
  text = "{header}\n{cells.map(cell => "\"{cell}\"").join(",")}\n"
  if column < 5 {
    expect roads.read(text) fails BadInput { line: 2, .. }
  } else {
    expect roads.read(text).size == 1
  }
}

// ---- An extra column may have several lines, unless they look like rows.

test "a centerline and a note may have several lines" with scenarios {
  reports_file = "report,x,y,notes,street\n"
    + "P1,20,100,\"Deep hole.\nNear the school, by the gate\",Mill Ln\n"
    + "P2,300,100,\"about 6\"\"\",\n"
  with_files(mill_lane_and_highway, reports_file, () => {
    write_file("roads", mill_lane_and_highway.replace("(0 100, ", "(0 100,\n"))
    expect run_command("assign roads reports") == CommandResult {
      stdout: """
        report,status,owner,road,street,meters,reason,candidates
        P1,assigned,City,R1,Mill Lane,0.00,,
        P2,assigned,County,R1,Mill Lane,0.00,,

        """,
    }
  })
}

test "a note that's properly quoted may have several lines, but a street may not" {
  cell = each(
    "Elm St\n",
    "12 Elm St\r\nFlat 2, Springfield",
    "It's bad.\nIt's deep, wide, old, wet, dark, and by number 12, too",
    "Two holes, at\n35.2, -1.5",
  )

  layout = each(Layout.all)
  with_notes = layout.file(column => if column == "notes" { "\"{cell}\"" } else { "" })
  expect reports.read(with_notes).map(report => report.id) == all_ids
  expect reports.read(layout.file(_ => "\"{cell}\"")) fails BadInput {
    line: 2,
    message: "street has a line break, perhaps from a stray quote",
  }
}

test "a note may have several lines, and so may an extra cell of assign's columns" {
  expect decide("report,owner,note\nP1,City,\"Rang them.\nYes, it's theirs, they say\"", ["P1"])
    == ["City"]

  filed: List<Report> = [Report { id: "P1", point: at(0, 0) }]
  outcomes: List<Verdict> = [:assigned(seen("R1", "City", 0, street: "A,,,,,,,\nP1,,,,,,,"))]
  expect decisions.apply(assignments.to_csv(filed, outcomes), Set(), filed, outcomes) == outcomes
}

test "a decisions file with just assign's columns isn't guessed at" with scenarios {
  reports_file = """
    report,x,y,street
    P1,20.00,100.00,
    P2,200.00,100.00,

    """
  decisions_file = """
    report,status,owner,road,street,meters,reason,candidates
    P1,assigned,City,R1,"Mill Lane,,,,,,,
    P2,,,,,,,",0.00,,
    P2,review,County,,,,,

    """
  with_files(mill_lane, reports_file, () => {
    write_file("decisions", decisions_file)
    expect run_command("dispatch roads reports --decisions decisions") == CommandResult {
      stdout: """
        status,owner,road,street,x,y,count,reports
        job,City,R1,Mill Lane,20.00,100.00,1,P1
        job,County,R1,Mill Lane,200.00,100.00,1,P2

        """,
    }
  })
}

test "ditto marks in the notes are refused if they join two whole reports" with scenarios {
  reports_file = """
    report,x,y,street,notes
    P1,20,100,,deep
    P2,30,100,,"
    P3,300,100,,"

    """
  with_files(mill_lane, reports_file, () => {
    expect run_each_command() == CommandResult {
      exit_code: 1,
      stderr: "potholes: reports: line 3: a stray quote joins this row to the rows below it\n",
    }
  })
}

// Read as CSV, the first of these would give P2 to the State, and the others would lose its answer.
test "ditto marks don't join two answers into one" {
  text =
    each("owner,by,report\nState,\",P0\nCity,\",P2", "report,owner,by\nP1,State,\"\nP2,City,\"")
  expect decide(text, ["P1", "P2"]) fails BadInput {
    line: 2,
    message: "a stray quote joins this row to the rows below it",
  }

  expect decide("report,owner\nP0,\"\nP2,City\nP1,\"", ["P1", "P2"]) fails BadInput {
    line: 2,
    message: "owner has a line break, perhaps from a stray quote",
  }
}

// Two quotes on one line join some of its cells, so that a third, which was typed under id, opens
// in the note. No reader could tell that from a real note of two lines.
expect read_notes("x,note,z,id\n\",deep,\",\"1\n1,6\",,") == ["1\n1,6"]

// ---- Files with quotes in random places lose no rows.

fn pick(edit rng: random.Rng, choices: [Str]) -> Text { choices[rng.below(choices.size)] }

// Rule 15. A quote may open in the header or in any column but the note, and close anywhere.
test "a file with stray quotes is refused, or every row of it is read" (seed: u32) {
  var rng = random.new(seed), header: List<Str> = ["id", "x", "z", "note"]
  for _ in 0..200 {
    rng.shuffle(edit header)
    var lines: List<Text> = [header.map(name => pick(edit rng, ["", "", "", `"`]) + name).join(",")]
    for _ in 0..3 {
      var cells = header.map(name => match name {
        "note" => pick(edit rng, ["", "deep", `6"`, "\"Deep hole.\nBy the school\""])
        else => pick(edit rng, ["", "1", "1", "1", `"`, `"1`, `1"`])
      })

      if rng.chance(0.2) { cells.truncate(rng.between(2, 3)) }
      lines.push(cells.join(","))
    }

    notes = read_notes(lines.join(pick(edit rng, ["\n", "\r\n"]))) catch _ { continue }
    opens_in_note = notes.any(note => note.has('\n') and note != "Deep hole.\nBy the school")
    expect notes.size == 3 or opens_in_note
  }
}

// Rule 3, for a file that was written with no care for quotes.
test "a file is refused, or every report in it is read" (layout: Layout, seed: u32) {
  var rng = random.new(seed)
  typed: [Str] = ["", "Elm St", `"`, `"Elm`, `6"`, `""`, `"Elm, north"`]
  for _ in 0..100 {
    found = reports.read(layout.file(_ => typed[rng.below(typed.size)])) catch _ { continue }
    expect found.map(report => report.id) == all_ids
  }
}
