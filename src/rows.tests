import random

fn read_ids_and_xs(text: Str) -> List<(Text, Text)> {
  var found = List<(Text, Text)>()
  each_row(text, ["id", "x"], row => found.push((row.cell("id"), row.cell("x"))))
  found
}

table Heading | written: Str {
  note        | "note"
  loud        | "NOTE"
  padded      | " note "
  blank       | ""
  longer      | "xx"
}

test "other columns change nothing, whatever they're named" (others: List<(u8, Heading)>) {
  var header: List<Str> = ["ID", "x"], cells: List<Str> = ["7", "1.5"]
  for (place, heading) in others {
    at = Int(place) % (header.size + 1)
    header.insert(at, heading.written)
    cells.insert(at, "other")
  }

  expect read_ids_and_xs("{header.join(",")}\n{cells.join(",")}\n") == [("7", "1.5")]
}

expect read_ids_and_xs("id,x,{each("x", " X")}\n7,1,2\n") fails BadInput { line: 1, .. }
expect read_ids_and_xs("id,x,note\n7,1,\n{each("8,1", "8,1,,")}\n") fails BadInput { line: 3, .. }

// Each row's note, untrimmed, from a file that must have `id` and `x`, and may have `z`.
fn read_notes(text: Str) -> List<Text> {
  var notes = List<Text>()
  each_row(text, ["id", "x"], optional: ["z"], row => {
    notes.push(if row.names.find("note") is some(at) { row.reader.row[at] } else { "" })
  })

  notes
}

fn pick(edit rng: random.Rng, choices: [Str]) -> Text { choices[rng.below(choices.size)] }

// Rule 15. A quote may open in the header or in any column but the note, and close anywhere.
test "a file with stray quotes is refused, or every row of it is read" (seed: u32) {
  var rng = random.new(seed), header: List<Str> = ["id", "x", "z", "note"]
  for _ in 0..200 {
    rng.shuffle(edit header)
    var lines: List<Text> = [header.map(name => pick(edit rng, ["", "", "", `"`]) + name).join(",")]
    for _ in 0..3 {
      var cells = header.map(name => match name {
        "note" => pick(edit rng, ["", "deep", `6"`, "\"Deep hole.\nBy the school\""])
        else => pick(edit rng, ["", "1", "1", "1", `"`, `"1`, `1"`])
      })

      if rng.chance(0.2) { cells.truncate(rng.between(2, 3)) }
      lines.push(cells.join(","))
    }

    notes = read_notes(lines.join(pick(edit rng, ["\n", "\r\n"]))) catch _ { continue }
    opens_in_note = notes.any(note => note.has('\n') and note != "Deep hole.\nBy the school")
    expect notes.size == 3 or opens_in_note
  }
}

// Two quotes on one line join some of its cells, so that a third, which was typed under id, opens
// in the note. No reader could tell that from a real note of two lines.
expect read_notes("x,note,z,id\n\",deep,\",\"1\n1,6\",,") == ["1\n1,6"]

test "a line break is only allowed in an extra column, and its row's first line is named" {
  line_break = each("\n", "\r\n", "\r")
  cell = each("a{line_break}b", "{line_break}a", "a{line_break}", line_break)
  start = "id,x,z,note\n1,1,1,\"two\nlines\"\n\n"
  expect read_notes("{start}2,2,2,\"{cell}\"\n").size == 2

  column = each(0..3)
  cells = List.filled_by(3, i => if i == column { "\"{cell}\"" } else { "2" })
  expect read_notes("{start}{cells.join(",")},\"two\nlines\"\n") fails BadInput { line: 5, .. }
  expect read_notes("\nid,x,\"{cell}\"\n1,1,1\n") fails BadInput { line: 2, .. }
}
