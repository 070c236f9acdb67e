// The rules in NOTES.md about jobs, proved of `full_list` for all reports, verdicts and radii.
part of dispatch

// Whether two reports are at most the radius apart, once that's rounded down. It's just Pythagoras.
spec fn are_within(a: Report, b: Report, radius: Int) -> Bool {
  geometry.is_shorter(a.point.x - b.point.x, a.point.y - b.point.y, radius + 1)
}

// Rules 8 and 9. A row is printed with the verdict and position of its first report.
pub proof fn a_job_holds_only_its_owners_reports_nearby(
  filed: [Report],
  outcomes: [Verdict],
  radius: Length,
  entry: Entry,
  i: Size,
) {
  require filed.size == outcomes.size
  require full_list(filed, outcomes, radius).has(entry), entry.reports.has(i)

  claim entry.first <= i < filed.size and entry.reports.has(entry.first)
  claim are_within(filed[i], filed[entry.first], radius)
  claim if outcomes[entry.first] is :assigned(on) {
    outcomes[i].is_assigned_to(on.stretch.owner)
  } else {
    i == entry.first
  }
}

// Rule 9. Without it, giving every report a job of its own would keep the other rules.
pub proof fn an_owners_jobs_are_apart(
  filed: [Report],
  outcomes: [Verdict],
  radius: Length,
  a: Entry,
  b: Entry,
  owner: Text,
) {
  require filed.size == outcomes.size
  require full_list(filed, outcomes, radius).has(a), full_list(filed, outcomes, radius).has(b)
  require a.first < b.first < filed.size
  require outcomes[a.first].is_assigned_to(owner), outcomes[b.first].is_assigned_to(owner)

  claim not are_within(filed[a.first], filed[b.first], radius)

  all = potholes(filed, outcomes)
  firsts = jobs.find_firsts(all, radius)
  begins_a_job(all, radius, firsts, a)
  begins_a_job(all, radius, firsts, b)
}

// Rule 10. `was` is a row of the list that the first `count` reports make.
pub proof fn later_reports_move_none(
  filed: [Report],
  outcomes: [Verdict],
  radius: Length,
  count: Size,
  was: Entry,
  now: Entry,
  i: Size,
) {
  require count <= filed.size, filed.size == outcomes.size
  require full_list(filed[..count], outcomes[..count], radius).has(was), was.reports.has(i)
  require full_list(filed, outcomes, radius).has(now), now.reports.has(i)

  claim now.first == was.first

  jobs.later_reports_move_none(
    potholes(filed[..count], outcomes[..count]),
    potholes(filed, outcomes),
    radius,
    count,
  )
}
