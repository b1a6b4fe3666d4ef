import ./pond { east_beach, pond, west_beach }

const sites: List<Place> = [0, 2, 4, 9]

fn watched_for(days: Int, site: Place, spill_day: Day) -> Mystery {
  var mystery = Mystery(pond(), sites, site, spill_day)
  mystery.toggle_watcher(west_beach)
  mystery.toggle_watcher(east_beach)
  for _ in 0..days { mystery.pass_a_day() }
  mystery
}

test "with nobody watching, nothing is learned" {
  var mystery = Mystery(pond(), sites, 2, 13)
  for _ in 0..40 { mystery.pass_a_day() }
  expect mystery.day() == 54 and mystery.reports.is_empty()
  expect deduction.chances(mystery.suspects) == [0.25, 0.25, 0.25, 0.25]
}

test "the shading comes to favor the true site" {
  k = each(1, 3)
  expect deduction.chances(watched_for(80, sites[k], 13).suspects)[k] > 0.5
}

test "the spill is kept secret until a guess, which can't be taken back" {
  var mystery = watched_for(3, 2, 12)
  expect mystery.solution() is none
  mystery.make_guess(4)
  mystery.make_guess(2)
  expect mystery.guess == 4
  expect mystery.solution() == Spill { site: 2, day: 12, ducks: 100_000 }
}

test "a replay of the solution lands the very ducks that were reported" {
  var mystery = watched_for(50, 2, 13)
  mystery.make_guess(0)
  var replay = Flotilla(pond(), mystery.solution() else panic("a guess was made"))
  while replay.day < mystery.day() { replay.drift(pond()) }
  beach = each(west_beach, east_beach)
  expect mystery.reported_at(beach, replay.day) == replay.counts[beach] and replay.counts[beach] > 0
}
