fn read_ids_and_xs(text: Str) -> List<(Text, Text)> {
  var found = List<(Text, Text)>()
  each_row(text, ["id", "x"], row => found.push((row.cell("id"), row.cell("x"))))
  found
}

table Heading | written: Str {
  note        | "note"
  loud        | "NOTE"
  padded      | " note "
  blank       | ""
  longer      | "xx"
}

test "other columns change nothing, whatever they're named" (others: List<(u8, Heading)>) {
  var header: List<Str> = ["ID", "x"], cells: List<Str> = ["7", "1.5"]
  for (place, heading) in others {
    at = Int(place) % (header.size + 1)
    header.insert(at, heading.written)
    cells.insert(at, "other")
  }

  expect read_ids_and_xs("{header.join(",")}\n{cells.join(",")}\n") == [("7", "1.5")]
}

expect read_ids_and_xs("id,x,{each("x", " X")}\n7,1,2\n") fails BadInput { line: 1, .. }
expect read_ids_and_xs("id,x,note\n7,1,\n{each("8,1", "8,1,,")}\n") fails BadInput { line: 3, .. }

// Each row's note, untrimmed, from a file that must have `id` and `x`, and may have `z`.
pub fn read_notes(text: Str) -> List<Text> {
  var notes = List<Text>()
  each_row(text, ["id", "x"], optional: ["z"], row => {
    notes.push(if row.names.find("note") is some(at) { row.reader.row[at] } else { "" })
  })

  notes
}
