import ./comparison
import ./network
import ./verdicts { limits }

fn reports_csv(side: Side, count: Size, seed: Int) -> Text {
  var text = ""
  write_reports(side, count, seed, part => text.add(part))
  text
}

test "a seed always gives the same reports, and another seed gives others" {
  expect reports_csv(2, 20, 1) == reports_csv(2, 20, 1)
  expect reports_csv(2, 20, 1) != reports_csv(2, 20, 2)
}

test "no report is kept from the owner whose road it's really on" {
  side: Side = each(1, 3)
  map = roads.read(roads_csv(side))
  text = reports_csv(side, 1500, 7)
  filed = reports.read(text)
  true_owners = csv.rows(text, ',')[1..].map(row => row[4])
  outcomes = network.route(map.flat_map(road => road.segments), filed, limits)

  var doubts = Set<Text>()
  for i, verdict in outcomes {
    match verdict {
      :assigned(nearest) => expect nearest.stretch.owner == true_owners[i]
      :review(doubt, candidates) => {
        expect candidates.any(each => each.stretch.owner == true_owners[i])
        doubts.add(doubt.name)
      }
      :off_network => expect true_owners[i] == ""
    }
  }

  // Sending everything to review would pass the loop above.
  expect outcomes.count(verdict => verdict is :assigned(_)) > 1200
  expect doubts.size == verdicts.Doubt.all.size

  cases = comparison.cases(filed, comparison.old_choices(map, filed), outcomes)
  expect cases.count(case => case.finding() == :wrong_crew) > 150
}
