import ./geometry { at }
import ./rows { BadInput }

const header = "report,x,y,street\n"

// Reads a report for each place, such as "10,2,Elm St". Their ids count from 0.
pub fn from_places(places: [Str]) -> List<Report> {
  read(header + List.filled_by(places.size, i => "{i},{places[i]}").join("\n"))
}

expect read(header).is_empty()

expect read("{header}7,1.5,-2, Elm St \n8,0,0,\n") == [
  Report { id: "7", point: at(150, -200), street_key: "elmst" },
  Report { id: "8", point: at(0, 0) },
]

expect read("{header}7,0,0,\n8,0,0,\n7 ,1,1,\n") fails BadInput {
  line: 4,
  message: "report 7 appears twice",
}

expect read("{header}7,0,0,\n7\u{a0},1,1,\n") fails BadInput {
  line: 3,
  message: "report 7 appears twice",
}

expect read("report\u{a0},x,y,street\n7,0,0,\n").size == 1
expect read("report,x,y,street,note,{each("note", "Note")}\n7,0,0,,a,b\n").size == 1
expect read("{header}p7,0,0,\nP7,0,0,\n").map(report => report.id) == ["p7", "P7"]
expect read("{header},0,0,\n") fails BadInput { line: 2, message: "report can't be blank" }
expect read("{header}7,{each("", "east", "NaN", "1e8")},0,\n") fails BadInput { line: 2, .. }

const accuracy_header = "report,x,y,street,accuracy\n"

test "an accuracy is rounded to a centimeter, and a blank one is none" {
  (cell, accuracy): (Str, Length?) = each(
    ("12", 1200),
    (" 7.996\u{a0}", 800),
    ("0", 0),
    ("10000000", 1_000_000_000),
    ("", none),
    (" \u{a0}", none),
  )

  expect read("{accuracy_header}7,0,0,,{cell}\n") == [Report { id: "7", point: at(0, 0), accuracy }]
}

test "any other accuracy is a bad row" {
  cell = each("-1", "-0.01", "10000000.01", "12 m", "good", "NaN", "inf", `"7,5"`)
  expect read("{accuracy_header}7,0,0,,5\n8,0,0,,{cell}\n") fails BadInput {
    line: 3,
    message: "accuracy must be blank or a number of meters, from 0 to 10,000,000",
  }
}

expect read("report, ACCURACY ,x,y,street\n7,4,1,2,\n")
  == [Report { id: "7", point: at(100, 200), accuracy: 400 }]

expect read("accuracy,report,x,y,street,{each("accuracy", " Accuracy")}\n") fails BadInput {
  line: 1,
  message: "the header has more than one column named accuracy",
}
