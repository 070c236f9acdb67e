import csv
import random
import unicode
import ./assignments
import ./geometry { at }
import ./rows { BadInput }
import ./verdicts { seen }

fn review_of(owners: [Str]) -> Verdict {
  :review(:handover, owners.map(owner => seen("R1", owner, 0)))
}

// The owners that these reports end up with, if each is in a review between the same owners.
pub fn decide(text: Str, ids: [Str], owners: [Str] = ["City", "State"]) -> List<Text> {
  filed = ids.map(id => Report { id, point: at(0, 0) })
  apply(text, Set.of(owners), filed, ids.map(_ => review_of(owners)))
    .map(verdict => "{verdict.owner() else ""}")
}

test "a guarded id means the same report, whichever others there are" {
  expect decide("report,owner\n'=1,City", ["'=1"]) == [""]
  expect decide("report,owner\n'=1,City", ["'=1", "=1"]) == ["", "City"]
  expect decide("report,owner\n=1,City\n''=1,State", ["'=1", "=1"]) == ["State", "City"]
  expect decide("report,owner\n'007,City", ["007", "'007"]) == ["", "City"]
}

test "an owner may be guarded, or be as it is in the roads file" {
  expect decide("report,owner\nP1,{each("@Port", "'@Port")}", ["P1"], ["City", "@Port"])
    == ["@Port"]
  expect decide("report,owner\nP1,'@Port", ["P1"], ["@Port", "'@Port"]) == ["'@Port"]
}

test "only an owner with the status assigned is refused" {
  start = "report,owner, STATUS \n"
  expect decide("{start}P1,City,{each("", "review", "off-network", "done", "Assigned")}", ["P1"])
    == ["City"]
  expect decide("{start}{each("P1,", "P9,City")},assigned", ["P1"]) == [""]
  expect decide("{start}P1,City,{each("assigned", " assigned ")}", ["P1"]) fails BadInput {
    line: 2,
    ..,
  }
}

expect decide("report,status,owner,Status\n", ["P1"]) fails BadInput {
  line: 1,
  message: "the header has more than one column named status",
}

// A name that the files could hold, made of what guards and quotes react to.
fn awkward_name(edit rng: random.Rng) -> Text {
  parts: [Str] = ["'", "'", "=", "-", "+", "@", ",", ";", "\"", " ", "\t", "1", "a"]
  loop {
    name = List.filled_by(rng.between(1, 5), _ => parts[rng.below(parts.size)]).join("")
    if unicode.trim(name) == name { return name }
  }
}

fn any_verdict(edit rng: random.Rng, owners: [Text]) -> Verdict {
  (first, second) = (owners[rng.below(owners.size)], owners[rng.below(owners.size)])
  match rng.below(3) {
    0 => :assigned(seen("R1", first, 0))
    1 => review_of([first, second])
    else => :off_network
  }
}

// Rule 17. Any verdict may have become any other. The files are short, or most would be refused.
test "what assign printed settles no review, whatever has changed since" (seed: u32) {
  var rng = random.new(seed)
  owners = List.filled_by(2, _ => awkward_name(edit rng))
  filed =
    Set.of(List.filled_by(2, _ => awkward_name(edit rng))).map(id => Report { id, point: at(0, 0) })
  for _ in 0..50 {
    printed = assignments.to_csv(filed, filed.map(_ => any_verdict(edit rng, owners)))
    outcomes = filed.map(_ => any_verdict(edit rng, owners))
    settled = apply(printed, Set(), filed, outcomes) catch _ { continue }
    expect settled == outcomes
  }
}

// Rule 11.
test "what assign printed works, untouched or with owners filled in" (seed: u32) {
  var rng = random.new(seed)
  filed = Set.of(List.filled_by(100, _ => awkward_name(edit rng)))
    .map(id => Report { id, point: at(0, 0) })
  outcomes: List<Verdict> = filed.map(_ => match rng.below(3) {
    0 => :assigned(seen("R1", awkward_name(edit rng), 0, street: awkward_name(edit rng)))
    1 => review_of([awkward_name(edit rng), awkward_name(edit rng)])
    else => :off_network
  })

  printed = assignments.to_csv(filed, outcomes)
  expect apply(printed, Set(), filed, outcomes) == outcomes

  var lines = csv.rows(printed, ','), expected = copy outcomes
  for i, verdict in outcomes {
    if verdict is :review(_, listed) {
      chosen = listed[rng.below(listed.size)]
      lines[i + 1][2] = chosen.stretch.owner
      expected[i] = :assigned(chosen)
    }
  }

  var writer = csv.Writer.for_programs(',')
  for line in lines { writer.write_row(line) }
  expect apply(writer.take_text(), Set(), filed, outcomes) == expected
}
