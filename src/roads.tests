import tasks
import ./geometry { at }

const header = "road,street,owner,width,bridge,centerline\n"

// Reads some rows of a roads file.
pub fn from_rows(road_rows: Str) -> Roads { read("{header}{road_rows}") }

test "a road's stretches join up, even with other roads between them" {
  found = read(
    header + """
      A,Mill Lane,City,8,,"LINESTRING (0 0, 10 0, 10 5)"
      B,,Park,3.5,no,"linestring(-1 -1,-2.5 -2)"
      A,Mill Bridge,State,12,Yes,"LINESTRING (10 5, 20 5)"
      """
  )

  expect found.size == 2
  expect found[0].centerline() == [at(0, 0), at(1000, 0), at(1000, 500), at(2000, 500)]
  expect found[0].segments.map(segment => segment.stretch.owner) == ["City", "City", "State"]
  expect found[0].segments.map(segment => segment.stretch.is_bridge) == [false, false, true]
  expect found[1].segments == [
    Segment {
      stretch: Frozen.of(Stretch {
        road: "B",
        street: "",
        street_key: "",
        owner: "Park",
        width: 350,
        is_bridge: false,
      }),
      line: Line { start: at(-100, -100), end: at(-250, -200) },
    },
  ]
}

test "columns may be in any order and case, with others among them" {
  text = "\u{feff}Centerline,lanes,BRIDGE, width ,owner,street,road\r\n\"LINESTRING (0 0, 1 1)\",2,,8, City ,Elm,A\r\n"
  expect read(text)[0].segments[0].stretch.value == Stretch {
    road: "A",
    street: "Elm",
    street_key: "elm",
    owner: "City",
    width: 800,
    is_bridge: false,
  }
}

test "a bad row is refused with its line" {
  (row, complaint) = each(
    (`,Elm,City,8,,"LINESTRING (0 0, 1 1)"`, "road can't be blank"),
    (`B,Elm, ,8,,"LINESTRING (0 0, 1 1)"`, "owner can't be blank"),
    ("B,Elm,\u{a0},8,,\"LINESTRING (0 0, 1 1)\"", "owner can't be blank"),
    (`B,Elm,City,-8,,"LINESTRING (0 0, 1 1)"`, "width must"),
    (`B,Elm,City,8,maybe,"LINESTRING (0 0, 1 1)"`, "bridge must"),
    (`B,Elm,City,8,,"LINESTRING (0 0)"`, "centerline must"),
    (`B,Elm,City,8,,"LINESTRING (0 0 0, 1 1 1)"`, "centerline must"),
    (`B,Elm,City,8,,"LINESTRING (0 0, 1 1"`, "centerline must"),
    (`B,Elm,City,8,,"MULTIPOINT (0 0, 1 1)"`, "centerline must"),
    (`B,Elm,City,8,,"LINESTRING (0 0, 1 1e8)"`, "centerline must"),
    (`A,Elm,City,8,,"LINESTRING (6 5, 9 9)"`, "road A doesn't go on"),
    (`B,Elm,City,8,,LINESTRING (0 0, 1 1)`, "cells"),
  )

  _ = read("{header}A,Elm,City,8,,\"LINESTRING (0 0, 5 5)\"\n{row}\n") catch e {
    expect e.line == 3 and e.message.contains(complaint)
    return
  }

  panic("the row was accepted")
}

expect read(header) fails BadInput { line: 1, message: "there are no roads" }
expect read("") fails BadInput { line: 1, message: "the header has no column named road" }

expect read("road,street,owner,width,centerline\n") fails BadInput {
  line: 1,
  message: "the header has no column named bridge",
}

test "a long name on a road with many points fits in little memory" {
  points = List.filled_by(2000, x => "{x} 0").join(", ")
  text = "{header}A,{"x".repeat(8000)},City,8,,\"LINESTRING ({points})\"\n"
  expect tasks.isolated(tasks.Limits { memory: 4 << 20 }, () => read(text)[0].segments.size) == 1999
}
