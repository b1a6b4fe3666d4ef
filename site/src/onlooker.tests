// A plain model of a search, kept by an onlooker who knows the spill. It says what the game and the
// page should show. It takes only the chart and each day's weather from the real code, and it works
// forward from each site, where the game works backward from each report.
import ./chart/ocean { Ocean }
import ./rules/currents { Place, Station }
import ./rules/deduction { Report }
import ./rules/flotilla { Spill }

pub data Onlooker {
  ocean: Ocean,
  day: Int,
  ducks: List<Int>,
  watched: List<Place> = [],
  reports: List<Report> = [],
}

pub fn Onlooker.new(ocean: Ocean, spill: Spill) -> Onlooker {
  var onlooker = Onlooker { ocean, day: spill.day, ducks: List.filled(ocean.courses.size, 0) }
  onlooker.ducks[spill.site] = 100_000
  onlooker.wait(14 - spill.day)
  onlooker
}

pub fn Onlooker.click(edit self, beach: Place) {
  if @watched.has(beach) { @watched.retain(other => other != beach) } else { @watched.push(beach) }
  if @watched.size > 3 { _ = @watched.remove(0) }
}

pub fn Onlooker.wait(edit self, days: Int) {
  for _ in 0..days {
    var arriving = List.filled(@ducks.size, 0)
    for place, station in @ocean.currents.stations {
      if station.is_beach { continue }
      split = @ocean.currents.split(place, @day, @ducks[place])
      @ducks[place] = split.staying
      arriving[station.ahead] += split.ahead
      arriving[station.aside] += split.aside
    }

    @day += 1
    for place, ducks in arriving { @ducks[place] += ducks }
    if @day > 194 { continue }  // The watchers have gone home.
    for beach in @watched {
      @reports.push(Report { beach, day: @day, ducks: arriving[beach] })
    }
  }
}

pub fn Onlooker.counted_at(self, beach: Place) -> Int {
  @reports.filter(report => report.beach == beach).sum(report => Int(report.ducks))
}

pub fn Onlooker.rules_out(self, site: Place) -> Bool {
  var earliest = Map<Int, Int>()
  earliest[site] = 0
  for day in 0..@day {
    for place in earliest.keys() {
      station = @ocean.currents.stations[place]
      _ = earliest.get_or_insert(station.ahead, day + 1)
      if turning(station, day) > 0.0 { _ = earliest.get_or_insert(station.aside, day + 1) }
    }
  }

  @reports.any(
    report => report.ducks > 0
      and not (earliest.get(report.beach) is some(day) and day <= report.day)
  )
}

fn turning(station: Station, day: Int) -> F64 { F64(station.shares[day / 30 % 4]) / 100.0 }

// In the order of the ocean's sites.
pub fn Onlooker.chances(self) -> List<F64> {
  weights = @ocean.sites.map(site => if @rules_out(site) {
    0.0
  } else {
    List.filled_by(14, day => (20.0 / (20.0 + @misfit(site, day))).powi(4)).sum()
  })

  weights.map(weight => weight / weights.sum())
}

// How far the reports are from what this spill would have landed in average weather.
fn Onlooker.misfit(self, site: Place, spill_day: Int) -> F64 {
  var ducks = List.filled(@ducks.size, 0.0), total = 0.0
  ducks[site] = 100_000.0
  for day in spill_day..@day {
    var next = List.filled(ducks.size, 0.0)
    for place, station in @ocean.currents.stations {
      if station.is_beach or ducks[place] == 0.0 { continue }
      next[place] += ducks[place] * 0.25
      next[station.ahead] += ducks[place] * 0.75 * (1.0 - turning(station, day))
      next[station.aside] += ducks[place] * 0.75 * turning(station, day)
    }

    ducks = next
    for report in @reports {
      if report.day != day + 1 { continue }
      total += ((F64(report.ducks) + 8.0) / (ducks[report.beach] + 8.0)).ln().powi(2)
    }
  }

  total
}
