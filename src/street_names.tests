import random

// Each row is one street, and has the ways that people type each word of its name.
const streets: List<List<List<Text>>> = [
  [["MLK", "M.L.K.", "M. L. K.", "M L K"], ["Blvd", "Boulevard"]],
  [["JFK", "J.F.K"], ["Blvd", "Boulevard"]],
  [["US", "U.S."], ["1"], ["2"]],
  [["US", "U.S."], ["12"]],
  [["St"], ["Ann's", "Ann’s", "Ann‘s", "Annʼs"], ["Rd", "Road"]],
  [["Elm"], ["Street"], ["NE", "N.E."]],
  [["Elm"], ["Street"], ["N"]],
  [["A"], ["St", "Street"]],
  [["Park"], ["Way"]],
  [["Parkway"]],
]

fn type_name(edit rng: random.Rng, words: [List<Text>]) -> Text {
  gaps: [Str] = [" ", "  ", "\u{a0}", ". ", "."]
  var name = ""
  for ways in words {
    word = ways[rng.below(ways.size)]
    name.add(if rng.chance(0.5) { unicode.upper(word) } else { word })
    name.add(gaps[rng.below(gaps.size)])
  }

  name
}

test "two names match exactly when they're the same street, however they're typed" (seed: u32) {
  var rng = random.new(seed)
  for first in streets {
    for second in streets {
      expect (key(type_name(edit rng, first)) == key(type_name(edit rng, second)))
        == (first == second)
    }
  }
}
