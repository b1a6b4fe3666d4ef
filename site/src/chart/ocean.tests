import ../rules/calendar { season_of }
import ../rules/reach

fn any_ocean() -> Ocean { Ocean(each(0..40)) }

test "a seed always gives the same ocean, and the next seed gives another" {
  expect Ocean(4) == Ocean(4)
  expect Ocean(4).courses != Ocean(5).courses
}

test "there are more beaches than watchers, and in time every site can reach each one" {
  ocean = any_ocean()
  expect ocean.beaches.size >= 6 and ocean.sites.size >= 50
  for beach in ocean.beaches {
    is_origin = reach.origins(ocean.currents, beach.place, 300)
    expect ocean.sites.all(site => is_origin[site])
  }
}

test "beaches are on the coast, and sites are well out at sea" {
  ocean = any_ocean()
  inland =
    ocean.courses.map(course => ocean.islands.map(island => island.inland(course.at)).max() else 0)
  expect ocean.beaches.all(beach => inland[beach.place].abs() < 1)
  expect ocean.sites.all(site => inland[site] < -1)
  expect inland.all(distance => distance < 1)
}

test "no duck has to jump to its next station" {
  ocean = any_ocean()
  for place, station in ocean.currents.stations {
    expect ocean.miles_between(place, station.ahead) <= 100
    expect ocean.miles_between(place, station.aside) <= 100
  }
}

test "every fork shifts with the seasons" {
  for lane in any_ocean().lanes {
    if lane.shares is some(shares) { expect shares.count(share => share == 0) == 1 }
  }
}

test "no two sites share a name" {
  ocean = any_ocean()
  expect Set.of(ocean.sites.map(site => ocean.name_of(site))).size == ocean.sites.size
}

test "the beaches with names are just the places that keep their ducks, and none is a site" {
  ocean = any_ocean()
  for place in 0..ocean.currents.place_count() {
    named = ocean.beaches.count(beach => beach.place == place)
    expect named == if ocean.currents.is_beach(place) { 1 } else { 0 }
  }

  expect not ocean.sites.any(site => ocean.currents.is_beach(site))
}

test "a beach's lane is closed in just the season that it names" {
  ocean = any_ocean()
  stations = ocean.currents.stations
  for beach in ocean.beaches {
    var first = beach.place
    while stations.find_where(station => station.ahead == first and not station.is_beach)
        is some(before) {
      first = before
    }

    fork = stations.find_where(station => station.aside == first) else panic("the lane has no fork")
    for day in 0..120 {
      expect ocean.currents.can_drift(fork, first, day) == (season_of(day) != beach.closed_in)
    }
  }
}
