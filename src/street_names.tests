// All of the tests of which street a name means.
import random
import server/scenarios { CommandResult, run_command }
import ./network { outcomes }
import ./scenes { with_files }

// ---- Which names have the same key.

expect key(each("Mill Lane", " MILL   ln. ", "mill ln")) == "millln"
expect key("St. Ann's St") == "stannsst"
expect key("Émile Ave") == key("émile avenue")
expect key("Oak St") != key("Oak Ave")
expect key(each("", " ", ".", "?", "' - ´")) == ""

test "each word is shortened wherever it stands, but not inside another" {
  (long, short) = each(
    ("Street", "st"),
    ("Road", "rd"),
    ("Avenue", "av"),
    ("Ave", "av"),
    ("Lane", "ln"),
    ("Drive", "dr"),
    ("Boulevard", "blvd"),
    ("Highway", "hwy"),
  )

  expect key("{long} Oak {long}-9 {long}{each("", ".")}") == "{short}oak{short}9{short}"
  expect key("Oak{long}") == "oak{long.lower_ascii()}"
}

// Each row is one street, and has the ways that people type each word of its name.
const streets: List<List<List<Text>>> = [
  [["MLK", "M.L.K.", "M. L. K.", "M L K"], ["Blvd", "Boulevard"]],
  [["JFK", "J.F.K"], ["Blvd", "Boulevard"]],
  [["N"], ["MLK", "M.L.K.", "M L K"], ["Blvd", "Boulevard"]],
  [["US", "U.S."], ["12", "1 2"]],
  [["US", "U.S."], ["1"]],
  [["St"], ["Ann's", "Ann’s", "Ann‘s", "Annʼs", "Anns"], ["Rd", "Road"]],
  [["Liliʻuokalani", "Lili'uokalani", "Liliuokalani"], ["Av", "Ave", "Avenue"]],
  [["Av", "Ave", "Avenue"], ["Émile", "E\u{301}mile"]],
  [["Av", "Ave", "Avenue"], ["Emile"]],
  [["Hwy", "Highway"], ["9"]],
  [["Hwy", "Highway"], ["90"]],
  [["RD", "R.D."], ["Mize"], ["Rd", "Road"]],
  [["Dr", "Drive"], ["Ln", "Lane"], ["W"]],
  [["Oak"], ["Court"]],
  [["Oak"], ["Ct"]],
  [["Elm"], ["St", "Street"], ["NE", "N.E."]],
  [["Elm"], ["St", "Street"], ["N"]],
  [["A"], ["St", "Street"]],
  [["Park Way", "Parkway"]],
  [["Broad"], ["Rd", "Road"]],
  [["Broadroad"]],
]

fn type_name(edit rng: random.Rng, words: [List<Text>]) -> Text {
  gaps: [Str] = [" ", "  ", "\u{a0}", ". ", ".", "-", ", ", "/", " – ", " #", "+"]
  var name = ""
  for ways in words {
    word = ways[rng.below(ways.size)]
    name.add(if rng.chance(0.5) { unicode.upper(word) } else { word })
    name.add(gaps[rng.below(gaps.size)])
  }

  name
}

test "two names match exactly when they're the same street, however they're typed" (seed: u32) {
  var rng = random.new(seed)
  for first in streets {
    for second in streets {
      expect (key(type_name(edit rng, first)) == key(type_name(edit rng, second)))
        == (first == second)
    }
  }
}

const apostrophes: [Str] = ["'", "‘", "’", "ʼ", "ʻ", "´", "`", "′", "＇"]

// Rule 16. The marks may be anywhere, even inside a word or before an accent.
test "swapping periods and spaces, or apostrophes, changes no name" (seed: u32, other: Text) {
  var rng = random.new(seed), first = "", second = ""
  pieces: [Str] = ["N", "s", "t", "St", "reet", "Street", "Ave", "9", "\u{301}", "-", other]
  for _ in 0..rng.between(1, 12) {
    ways: [Str] = match rng.below(4) {
      0 => [".", " "]
      1 => apostrophes
      else => [pieces[rng.below(pieces.size)]]
    }

    first.add(ways[rng.below(ways.size)])
    second.add(ways[rng.below(ways.size)])
  }

  expect key(first) == key(second)
}

// ---- A report's name is matched to the map's by that key.

test "a report that names no street doesn't name the roads that have none" {
  map = """
    A,Elm Street,City,8,,"LINESTRING (0 0, 100 0)"
    B,,Park,4,,"LINESTRING (0 20, 100 20)"
    """
  expect outcomes(map, ["50,0,"]) == ["City A"]
}

test "a street's name matches whether the map or the report shortens it" {
  map = """
    A,Elm Street,City,8,,"LINESTRING (0 0, 100 0)"
    B,{each("Quarry Road", "QUARRY  Rd.")},County,4,,"LINESTRING (0 20, 100 20)"
    """
  expect outcomes(map, ["50,0,Quarry Rd", "50,0,quarry road", "50,0,Quarry Lane"])
    == ["other_street A B", "other_street A B", "City A"]
}

test "a street's name matches with any kind of space in it" {
  map = """
    A,Elm Street,City,8,,"LINESTRING (0 0, 100 0)"
    B,Quarry Road,County,4,,"LINESTRING (0 20, 100 20)"
    """
  expect outcomes(map, ["50,0,Quarry{each("\u{a0}", "\u{202f} ", "\u{3000}")}Rd"])
    == ["other_street A B"]
}

test "a street's name matches however its initials and apostrophes are typed" {
  (on_map, typed) =
    each(("MLK Blvd", "M.L.K. Blvd"), ("U.S. 1", "US 1"), ("St Ann's Road", "St Ann’s Road"))

  map = """
    A,Elm Street,City,8,,"LINESTRING (0 0, 100 0)"
    B,{on_map},County,4,,"LINESTRING (0 20, 100 20)"
    """
  expect outcomes(map, ["50,0,{typed}"]) == ["other_street A B"]
}

test "a report that names another owner's street goes to review, however it's typed"
    with scenarios {
  roads_file = """
    road,street,owner,width,bridge,centerline
    R1,Mill Lane,City,8,no,"LINESTRING (0 100, 1000 100)"
    R2,Highway 9,State,8,no,"LINESTRING (0 120, 100 120)"
    R3,N. M.L.K. Blvd,State,8,no,"LINESTRING (200 120, 300 120)"
    R4,St Ann's Road,State,8,no,"LINESTRING (400 120, 500 120)"
    R5,R.D. Mize Road,State,8,no,"LINESTRING (600 120, 700 120)"
    R6,Oak Court,State,8,no,"LINESTRING (800 120, 900 120)"
    """
  reports_file = """
    report,x,y,street
    P1,50,105,Hwy 9
    P2,50,105,HWY-9
    P3,50,105,Hwy 90
    P4,250,105,N MLK Boulevard
    P5,250,105,MLK Blvd
    P6,450,105,St Ann´s Road
    P7,450,105,St Anns Rd.
    P8,450,105,12 St Anns Road
    P9,650,105,RD Mize Rd
    P10,850,105,Oak Ct
    P11,850,105,?
    """
  with_files(roads_file, reports_file, () => {
    review = "review,,,,,names another owner's street,\"City (R1 Mill Lane, 1.00 m) or State"
    expect run_command("assign roads reports") == CommandResult {
      stdout: """
        report,status,owner,road,street,meters,reason,candidates
        P1,{review} (R2 Highway 9, 11.00 m, named)"
        P2,{review} (R2 Highway 9, 11.00 m, named)"
        P3,assigned,City,R1,Mill Lane,1.00,,
        P4,{review} (R3 N. M.L.K. Blvd, 11.00 m, named)"
        P5,assigned,City,R1,Mill Lane,1.00,,
        P6,{review} (R4 St Ann's Road, 11.00 m, named)"
        P7,{review} (R4 St Ann's Road, 11.00 m, named)"
        P8,assigned,City,R1,Mill Lane,1.00,,
        P9,{review} (R5 R.D. Mize Road, 11.00 m, named)"
        P10,assigned,City,R1,Mill Lane,1.00,,
        P11,assigned,City,R1,Mill Lane,1.00,,

        """,
    }
  })
}
