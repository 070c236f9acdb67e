// Settles the reviews that the reviewers have answered.
import ./answers
import ./assignments { Status, unguard }
import ./reports { Report }
import ./rows { BadInput }
import ./verdicts { Sighting, Verdict }

// Why a report can't be given to an owner.
type Refusal = not_reviewed | not_listed | given_to(Text) | assigned_to(Text) | off_network

fn Refusal.explanation(self) -> Text {
  match self {
    :not_reviewed => "it needs review, and this row's status is assigned"
    :not_listed => "its review doesn't list that owner"
    :given_to(owner) => "an earlier row gave it to {owner}"
    :assigned_to(owner) => "it's assigned to {owner}"
    :off_network => "it's off the network"
  }
}

// Whether a verdict is left as it was, or is a review that went to one of its own candidates.
spec fn is_allowed(verdict: Verdict, settled: Verdict) -> Bool {
  settled == verdict
    or (verdict is :review(_, listed) and settled is :assigned(chosen) and listed.has(chosen))
}

// The owner's road, if the verdict allows that owner. In a review, it's the owner's first
// candidate.
fn road_of(owner: Str, verdict: Verdict) -> read Sighting? {
  match verdict {
    :assigned(on) => if on.stretch.owner == owner { on } else { none }
    :review(_, listed) => listed.first_where(each => each.stretch.owner == owner)
    :off_network => none
  }
}

// Returns the road that a report is on if it's given to `owner`. `so_far` is what the earlier
// answers have made of its verdict. If the row's `status` is assigned, no reviewer chose that
// owner.
fn give(verdict: Verdict, so_far: Verdict, owner: Str, status: Str) -> Sighting {
  // The status is spelled out here, since files that were printed before must still be understood.
  claim succeeds == match verdict {
    :assigned(on) => on.stretch.owner == owner
    :review(_, listed) => status != "assigned"
      and (any each in listed { each.stretch.owner == owner })
      and (so_far is not :assigned(_) or (so_far is :assigned(on) and on.stretch.owner == owner))
    :off_network => false
  }

  claim if succeeds {
    result.stretch.owner == owner and is_allowed(verdict, :assigned(result))
  }

  if verdict is :review(_, _) {
    if status == Status.assigned.word { fail Refusal.not_reviewed }
    if so_far.owner() is some(earlier) and earlier != owner { fail Refusal.given_to(earlier) }
  }

  road_of(owner, verdict) else fail match verdict {
    :assigned(on) => Refusal.assigned_to(on.stretch.owner)
    :review(_, _) => Refusal.not_listed
    :off_network => Refusal.off_network
  }
}

// An owner's cell may be guarded, if `assign` printed it, or be just as a reviewer typed it.
fn read_owner(cell: Str, verdict: Verdict) -> Text {
  if road_of(cell, verdict) is not none { cell } else { unguard(cell) }
}

// Returns the verdicts, with each review that's answered turned into an assignment. `owners` are
// all of those on the map.
pub fn apply(text: Str, owners: Set<Str>, filed: [Report], outcomes: [Verdict]) -> List<Verdict> {
  require filed.size == outcomes.size

  // Rule 4's exception goes no further than this, whatever the file holds.
  claim if succeeds {
    result.size == outcomes.size and every i, verdict in outcomes { is_allowed(verdict, result[i]) }
  }

  var settled = copy outcomes
  answers.each_answer(text, owners, filed, answer => {
    i = answer.position
    owner = read_owner(answer.owner, outcomes[i])
    road = give(outcomes[i], settled[i], owner, answer.status) catch refusal {
      message = "report {filed[i].id} can't go to {owner}, since {refusal.explanation()}"
      fail BadInput { line: answer.line, message }
    }

    settled[i] = :assigned(road)
  })

  settled
}
