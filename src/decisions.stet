// Reads the reviewers' answers, and settles the reviews that they answer.
import ./reports { Report }
import ./rows
import ./verdicts { Sighting, Verdict }

const columns: [Str] = ["report", "owner"]

// Why a report can't be given to an owner.
type Refusal = not_listed | given_to(Text) | assigned_to(Text) | off_network

fn Refusal.explanation(self) -> Text {
  match self {
    :not_listed => "its review doesn't list that owner"
    :given_to(owner) => "an earlier row gave it to {owner}"
    :assigned_to(owner) => "it's assigned to {owner}"
    :off_network => "it's off the network"
  }
}

// Returns the road that a report is on if it's given to `owner`. `so_far` is what the earlier
// answers have made of its verdict.
fn give(verdict: Verdict, so_far: Verdict, owner: Str) -> Sighting {
  match verdict {
    :assigned(on) if on.stretch.owner == owner => on
    :assigned(on) => fail Refusal.assigned_to(on.stretch.owner)
    :off_network => fail Refusal.off_network
    :review(_, listed) => {
      if so_far.owner() is some(earlier) and earlier != owner { fail Refusal.given_to(earlier) }
      listed.first_where(each => each.stretch.owner == owner) else fail Refusal.not_listed
    }
  }
}

// Returns the verdicts, with each review that's answered turned into an assignment.
pub fn apply(text: Str, filed: [Report], outcomes: [Verdict]) -> List<Verdict> {
  require filed.size == outcomes.size

  var positions = Map<Str, Size>()
  for i, report in filed { positions[report.id] = i }

  var settled = copy outcomes
  rows.each_row(text, columns, row => {
    (id, owner) = (row.cell("report"), row.cell("owner"))
    if owner != "" and positions.get(id) is some(i) {
      road = give(outcomes[i], settled[i], owner) catch refusal {
        fail row.error("report {id} can't go to {owner}, since {refusal.explanation()}")
      }

      settled[i] = :assigned(road)
    }
  })

  settled
}
