import ./currents { Station }
import ./pond { east_beach, pond, west_beach }

const sites: List<Place> = [0, 2, 4, 9]

fn watched_for(days: Int, site: Place, spill_day: Day) -> Mystery {
  var mystery = Mystery(pond(), sites, site, spill_day)
  mystery.toggle_watcher(west_beach)
  mystery.toggle_watcher(east_beach)
  for _ in 0..days { mystery.pass_a_day() }
  mystery
}

test "with nobody watching, nothing is learned" {
  var mystery = Mystery(pond(), sites, 2, 13)
  for _ in 0..40 { mystery.pass_a_day() }
  expect mystery.day() == 54 and mystery.reports.is_empty()
  expect deduction.chances(mystery.suspects) == [0.25, 0.25, 0.25, 0.25]
}

// In a straight channel 0 → 1 → 2, the days 15 and 16 land 56,250 and 28,125 ducks.
test "a watcher counts no ducks that washed up before the posting, or after the recall" {
  stations: List<Station> = [Station.leading_to(1), Station.leading_to(2), Station.beach_at(2)]
  var mystery = Mystery(Currents.of(stations, 0) else panic("the channel is miswired"), [0], 0, 13)
  for _ in 0..2 {
    mystery.pass_a_day()
    mystery.toggle_watcher(2)
  }

  mystery.pass_a_day()
  expect mystery.reports == [Report { beach: 2, day: 16, ducks: 28_125 }]
  expect [15, 16, 17].map(day => mystery.reported_at(2, day)) == [0, 28_125, 28_125]
  expect mystery.first_sighting(2) == 16
}

test "the shading comes to favor the true site" {
  k = each(1, 3)
  expect deduction.chances(watched_for(80, sites[k], 13).suspects)[k] > 0.5
}

test "the spill is kept secret until a guess, which can't be taken back" {
  var mystery = watched_for(3, 2, 12)
  expect mystery.solution() is none
  mystery.make_guess(4)
  mystery.make_guess(2)
  expect mystery.guess == 4
  expect mystery.solution() == Spill { site: 2, day: 12, ducks: 100_000 }
}

test "a replay of the solution lands the very ducks that were reported" {
  var mystery = watched_for(50, 2, 13)
  mystery.make_guess(0)
  var replay = Flotilla(pond(), mystery.solution() else panic("a guess was made"))
  while replay.day < mystery.day() { replay.drift(pond()) }
  beach = each(west_beach, east_beach)
  expect mystery.reported_at(beach, replay.day) == replay.counts[beach] and replay.counts[beach] > 0
}
