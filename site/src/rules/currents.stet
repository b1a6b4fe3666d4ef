// The currents, as a network of places that are a day's drift apart. Where those places lie on the
// chart makes no difference to the rules.
import random
import ./calendar { Day, season_of }

// A position in `Currents.stations`.
pub type Place = Size

// The percentage of passing ducks that take a fork's side lane, in average weather.
pub type Share = Int where 0 <= it <= 60

// Each day, this percentage of the ducks at a place are held there by eddies.
pub const dawdling_percent = 25

// Where the water goes from one place. `shares` has an entry for each season, and the lane to
// `aside` is closed while that's 0.
pub data Station { ahead: Place, aside: Place, shares: [Share; 4], is_beach: Bool = false }

pub fn Station.leading_to(ahead: Place) -> Station {
  Station { ahead, aside: ahead, shares: [0; 4] }
}

pub fn Station.beach_at(place: Place) -> Station {
  Station { ..Station.leading_to(place), is_beach: true }
}

pub fn Station.share_on(self, day: Day) -> Share { @shares[Int(season_of(day))] }

// No lane leads off the chart, and none leads away from a beach.
pub type Currents { pub readonly stations: List<Station>, weather_seed: Int }
  claim every place, station in @stations { station.fits(place, @stations.size) }

fn Station.fits(self, place: Place, place_count: Size) -> Bool {
  if @is_beach { return @ahead == place and @aside == place }
  @ahead < place_count and @aside < place_count
}

pub fn Currents.of(take stations: List<Station>, weather_seed: Int) -> Currents? {
  for place, station in stations {
    if not station.fits(place, stations.size) { return none }
  }

  Currents { stations, weather_seed }
}

pub fn Currents.place_count(self) -> Size { @stations.size }

pub fn Currents.is_beach(self, place: Place) -> Bool { @stations.get(place)?.is_beach else false }

// Whether a duck that's at `from` on this day could be at `to` on the next.
pub fn Currents.can_drift(self, from: Place, to: Place, day: Day) -> Bool {
  station = @stations.get(from) else return false
  to == from or to == station.ahead or (to == station.aside and station.share_on(day) > 0)
}

// What becomes of the ducks at one place in one day.
pub data Split { staying: Size, ahead: Size, aside: Size }

// The wind changes a fork's share by up to half, and chance settles which way a fraction of a duck
// is rounded. Both depend only on the place and the day, so a voyage can be replayed exactly.
pub fn Currents.split(self, place: Place, day: Day, ducks: Size) -> Split {
  require place < @place_count()
  claim result.staying + result.ahead + result.aside == ducks
  claim if @stations[place].share_on(day) == 0 { result.aside == 0 }

  var weather = random.stream(@weather_seed, day *% @place_count() +% place)
  staying = portion(ducks, dawdling_percent * 100, weather.below(whole))
  turning = @stations[place].share_on(day) * weather.between(50, 150)
  aside = portion(ducks - staying, turning, weather.below(whole))
  Split { staying, ahead: ducks - staying - aside, aside }
}

// Portions are in hundredths of a percent, since whole percents would shortchange a weak fork.
const whole = 10_000

fn portion(ducks: Size, parts: Int, rounding: Int) -> Size {
  require 0 <= parts <= whole and 0 <= rounding < whole
  claim result <= ducks

  (ducks * parts + rounding) / whole
}
