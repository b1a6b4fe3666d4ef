import ../rules/pond { pond, west_beach }

test "a spark runs upstream from its beach, and keeps out of a lane that was closed" {
  var rng = random.new(each(0..20))
  places = way_back(pond(), Report { beach: west_beach, day: 60, ducks: 1 }, edit rng)
  expect places[..6] == [7, 6, 1, 0, 5, 4] and not places.has(10)
}

test "each arrival makes one spark, which dies away" {
  ocean = Ocean(3)
  reports = [0, 12].map(ducks => Report { beach: ocean.beaches[0].place, day: 40, ducks })
  var echoes = Echoes(0)
  for _ in 0..2 { echoes.follow(ocean, reports, 0.01) }
  expect echoes.sparks.size == 1
  echoes.follow(ocean, reports, 5)
  expect echoes.sparks.is_empty()
}
