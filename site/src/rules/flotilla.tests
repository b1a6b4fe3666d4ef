import ./pond { east_beach, pond, west_beach }

fn after(days: Int, site: Place) -> Flotilla {
  var flotilla = Flotilla(pond(), Spill { site, day: 0, ducks: 100_000 })
  for _ in 0..days { flotilla.drift(pond()) }
  flotilla
}

test "ducks move a place a day, apart from the dawdlers" {
  expect after(2, 2).counts[2..5] == [6250, 37_500, 56_250]
}

test "no duck lands sooner than the lanes allow" {
  expect after(2, 0).tally(pond()) == Tally { afloat: 100_000, ashore: 0 }

  landed = after(3, 0).counts[west_beach]
  expect landed > 0
  expect after(3, 0).tally(pond()) == Tally { afloat: 100_000 - landed, ashore: landed }
}

test "a beach gets nothing until its lane opens" {
  expect after(60, 0).counts[east_beach] == 0
  expect after(61, 0).counts[east_beach] > 0
}

test "every last duck washes up in the end" {
  expect after(1500, each(0, 9)).tally(pond()) == Tally { afloat: 0, ashore: 100_000 }
}
