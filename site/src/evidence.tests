import ./onlooker { Onlooker }
import ./rules/flotilla { Spill }

fn counts(by_day: [(Int, Int)]) -> Counts {
  Counts { days: by_day.map(((day, ducks)) => Report { beach: 1, day, ducks }) }
}

expect counts([(20, 0), (21, 7), (23, 9), (24, 9)]).busiest()?.day == 23
expect counts([(20, 0), (21, 7), (23, 9), (24, 9)]).total() == 25
expect counts([(20, 0), (21, 7), (22, 8)]).landmarks() == Landmarks { first: 21, busiest: 22 }
expect counts([(20, 0), (21, 0)]).busiest() is none and counts([]).busiest() is none
expect counts([(20, 0), (22, 4)]).on_day(20) == 0 and counts([(20, 0), (22, 4)]).on_day(21) is none

fn place_of(name: Str, ocean: Ocean) -> Place {
  ocean.beaches.first_where(beach => beach.name == name)?.place else panic("there's no such beach")
}

test "of two reports on one date, the first is the one whose beach comes first in the alphabet" {
  ocean = Ocean(7)
  reports = [("Teal Haven", 1), ("Gull Sands", 1), ("Waddle Bight", 1), ("Cold Tap", 2)].map(
    ((name, day)) => Report { beach: place_of(name, ocean), day, ducks: 3 }
  )
  expect first_alibi(ocean, reports, ocean.sites[0]) == reports[1]
  expect first_miss(ocean, reports, reports.map(report => Report { ..report, ducks: 4 }))
    == Miss { report: reports[1], predicted: 4 }
  expect first_miss(ocean, reports, reports) is none
}

test "a site's alibi is the first report that would rule it out for an onlooker" {
  set_time_limit(2m)
  ocean = Ocean(7)
  var onlooker = Onlooker(ocean, Spill { site: ocean.sites[57], day: 13, ducks: 100_000 })
  for name in ["Teal Haven", "Gull Sands", "Eider Ness"] { onlooker.click(place_of(name, ocean)) }
  onlooker.wait(52)
  sightings = onlooker.reports
    .filter(report => report.ducks > 0)
    .sorted_by(report => "{report.day.zero_pad(3)} {ocean.name_of(report.beach)}")
  alibis = ocean.sites.map(site => first_alibi(ocean, onlooker.reports, site))
  expect alibis == ocean.sites.map(
    site => sightings.first_where(
      report => Onlooker { ..onlooker, reports: [report] }.rules_out(site)
    )
  )
  expect Set.of(alibis).size > 2
}
