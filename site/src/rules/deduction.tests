import ./flotilla { Flotilla, Spill }
import ./pond { east_beach, pond, west_beach }

const sites: List<Place> = [0, 2, 4, 9]

fn chances_after(report: Report) -> List<F64> {
  chances(consider(pond(), first_suspects(sites), report))
}

expect chances(first_suspects(sites)) == [0.25, 0.25, 0.25, 0.25]
expect chances([]).is_empty()

test "an early duck rules out the sites that are too far away" {
  found = chances_after(Report { beach: west_beach, day: 5, ducks: 1 })
  expect found.map(chance => chance > 0.0) == [true, false, true, false]
  expect (found.sum() - 1.0).abs() < 1e-9
}

test "an empty beach points away from the sites upstream, but rules none out" {
  found = chances_after(Report { beach: west_beach, day: 40, ducks: 0 })
  expect found[3] > 0.7
  expect found.all(chance => chance > 0.0)
}

test "a report that nothing could explain leaves no chances, and no NaNs" {
  expect chances_after(Report { beach: east_beach, day: 40, ducks: 5 }) == [0.0, 0.0, 0.0, 0.0]
}

test "a site that's still possible keeps some chance, however badly a whole search fits it" {
  var suspects = first_suspects(sites)
  for _ in 0..3 * 180 {
    suspects =
      consider(pond(), suspects, Report { beach: west_beach, day: 60, ducks: ducks_spilled })
  }

  expect chances(suspects).map(chance => chance > 0.0) == [true, true, true, false]
  expect (chances(suspects).sum() - 1.0).abs() < 1e-9
}

test "working backward agrees with drifting forward, over many kinds of weather" {
  (beach, day) = each((west_beach, 22), (east_beach, 61), (west_beach, 66))
  var landed = 0
  for weather in 0..3000 {
    currents = pond(weather)
    var flotilla = Flotilla(currents, Spill { site: 2, day: 13, ducks: ducks_spilled })
    while flotilla.day < day - 1 { flotilla.drift(currents) }
    landed -= flotilla.counts[beach]
    flotilla.drift(currents)
    landed += flotilla.counts[beach]
  }

  expected = landing_chances(pond(), Report { beach, day, ducks: 0 })[13][2] * F64(ducks_spilled)
  expect 0.98 < F64(landed) / 3000.0 / expected < 1.02
}
