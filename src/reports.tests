import ./geometry { at }
import ./rows { BadInput }

const header = "report,x,y,street\n"

expect read(header).is_empty()

expect read("{header}7,1.5,-2, Elm St \n8,0,0,\n") == [
  Report { id: "7", point: at(150, -200), street_key: "elm street" },
  Report { id: "8", point: at(0, 0) },
]

expect read("{header}7,0,0,\n8,0,0,\n7 ,1,1,\n") fails BadInput {
  line: 4,
  message: "report 7 appears twice",
}

expect read("{header}p7,0,0,\nP7,0,0,\n").map(report => report.id) == ["p7", "P7"]
expect read("{header},0,0,\n") fails BadInput { line: 2, message: "report can't be blank" }
expect read("{header}7,{each("", "east", "NaN", "1e8")},0,\n") fails BadInput { line: 2, .. }
