import ../chart/turn { wide }
import ../rules/flotilla { Spill }

test "every duck that's drawn has a berth of its own, at a place where the rules count it" {
  ocean = Ocean(3)

  // The largest spill tests the shuffle's arithmetic, and 39,989 is its usual stride.
  (ducks, days) = each((1, 200), (500, 200), (39_989, 3), (100_000, 30))
  var flotilla = Flotilla(ocean.currents, Spill { site: ocean.sites[5], day: 0, ducks })
  var swarm = Swarm(Voyage { dye: :yellow, flotilla }, ocean)
  swarm.catch_up(ocean, days - 1)
  for _ in 0..days { flotilla.drift(ocean.currents) }

  berths = swarm.ducks.items().map(duck => duck.berth)
  expect Set.of(berths).size == ducks
  expect berths.all(berth => berth.rank < flotilla.counts[berth.place])
}

test "ducks are drawn near their places, afloat or ashore" {
  ocean = Ocean(3)
  flotilla = Flotilla(ocean.currents, Spill { site: ocean.sites[5], day: 0, ducks: 500 })
  var swarm = Swarm(Voyage { dye: :white, flotilla }, ocean)
  swarm.catch_up(ocean, 120)
  swarm.glide(waypoints(ocean, wide), 1, 100)
  expect 0 < swarm.ducks.items().count(duck => duck.is_ashore) < 500
  expect swarm.ducks.items().all(duck => (duck.at - ocean.position(duck.berth.place)).length() < 7)
}
