import random

// Each row is one street, and has the ways that people type each word of its name.
const streets: List<List<List<Text>>> = [
  [["MLK", "M.L.K.", "M. L. K.", "M L K"], ["Blvd", "Boulevard"]],
  [["JFK", "J.F.K"], ["Blvd", "Boulevard"]],
  [["N"], ["MLK", "M.L.K.", "M L K"], ["Blvd", "Boulevard"]],
  [["US", "U.S."], ["12", "1 2"]],
  [["US", "U.S."], ["1"]],
  [["St"], ["Ann's", "Ann’s", "Ann‘s", "Annʼs", "Anns"], ["Rd", "Road"]],
  [["Liliʻuokalani", "Lili'uokalani", "Liliuokalani"], ["Av", "Ave", "Avenue"]],
  [["Av", "Ave", "Avenue"], ["Émile", "E\u{301}mile"]],
  [["Av", "Ave", "Avenue"], ["Emile"]],
  [["Hwy", "Highway"], ["9"]],
  [["Hwy", "Highway"], ["90"]],
  [["RD", "R.D."], ["Mize"], ["Rd", "Road"]],
  [["Dr", "Drive"], ["Ln", "Lane"], ["W"]],
  [["Oak"], ["Court"]],
  [["Oak"], ["Ct"]],
  [["Elm"], ["St", "Street"], ["NE", "N.E."]],
  [["Elm"], ["St", "Street"], ["N"]],
  [["A"], ["St", "Street"]],
  [["Park Way", "Parkway"]],
  [["Broad"], ["Rd", "Road"]],
  [["Broadroad"]],
]

fn type_name(edit rng: random.Rng, words: [List<Text>]) -> Text {
  gaps: [Str] = [" ", "  ", "\u{a0}", ". ", ".", "-", ", ", "/", " – ", " #", "+"]
  var name = ""
  for ways in words {
    word = ways[rng.below(ways.size)]
    name.add(if rng.chance(0.5) { unicode.upper(word) } else { word })
    name.add(gaps[rng.below(gaps.size)])
  }

  name
}

test "two names match exactly when they're the same street, however they're typed" (seed: u32) {
  var rng = random.new(seed)
  for first in streets {
    for second in streets {
      expect (key(type_name(edit rng, first)) == key(type_name(edit rng, second)))
        == (first == second)
    }
  }
}

const apostrophes: [Str] = ["'", "‘", "’", "ʼ", "ʻ", "´", "`", "′", "＇"]

// Rule 16. The marks may be anywhere, even inside a word or before an accent.
test "swapping periods and spaces, or apostrophes, changes no name" (seed: u32, other: Text) {
  var rng = random.new(seed), first = "", second = ""
  pieces: [Str] = ["N", "s", "t", "St", "reet", "Street", "Ave", "9", "\u{301}", "-", other]
  for _ in 0..rng.between(1, 12) {
    ways: [Str] = match rng.below(4) {
      0 => [".", " "]
      1 => apostrophes
      else => [pieces[rng.below(pieces.size)]]
    }

    first.add(ways[rng.below(ways.size)])
    second.add(ways[rng.below(ways.size)])
  }

  expect key(first) == key(second)
}
