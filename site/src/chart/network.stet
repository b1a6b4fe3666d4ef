// Lays lanes on the chart, with a station at each day's drift along them.
import shading { Vec2 }
import ../rules/currents { Place, Share, Station }
import ./curves { Course }

pub const days_drift: F32 = 3.2
const points_per_day = 3

// A lane as it's drawn. `shares` is none for a gyre, which flows all year.
pub data Lane { points: List<Vec2>, shares: [Share; 4]? = none }

// `courses` and `stations` have an entry for each place.
pub data Network {
  courses: List<Course> = [],
  stations: List<Station> = [],
  lanes: List<Lane> = [],
}

// Returns the loop's places, in the order that a duck passes them.
pub fn Network.add_loop(edit self, outline: [Vec2]) -> List<Place> {
  points = paced(outline)
  (first, days) = (@stations.size, points.size / points_per_day)
  for day in 0..days {
    @add_station(points, day, Station.leading_to(first + (day + 1) % days))
  }

  @lanes.push(Lane { points })
  List.filled_by(days, day => first + day)
}

pub fn Network.add_beach(edit self, landing: Course) -> Place {
  place = @stations.size
  @courses.push(landing)
  @stations.push(Station.beach_at(place))
  place
}

// Makes `from` a fork, whose side lane runs to `to`.
pub fn Network.add_branch(edit self, from: Place, to: Place, shares: [Share; 4]) {
  points = paced(curves.sweep(@courses[from], @courses[to]))
  days = points.size / points_per_day
  @stations[from] = Station { ..@stations[from], aside: @stations.size, shares }
  for day in 1..days {
    @add_station(
      points,
      day,
      Station.leading_to(if day == days - 1 { to } else { @stations.size + 1 }),
    )
  }

  @lanes.push(Lane { points, shares })
}

pub fn Network.is_fork(self, place: Place) -> Bool {
  @stations[place].aside != @stations[place].ahead
}

fn Network.add_station(edit self, points: [Vec2], day: Int, station: Station) {
  (at, next) = (points[day * points_per_day], points[day * points_per_day + 1])
  @courses.push(Course { at, heading: (next - at).normalize_or_zero() })
  @stations.push(station)
}

// The curve, cut evenly into a whole number of days, which is at least two.
fn paced(curve: [Vec2]) -> List<Vec2> {
  days = (curves.length_of(curve) / days_drift).round().to_int_clamped(2, 1000)
  curves.resample(curve, days * points_per_day)
}

test "a loop comes round to its start, and a branch leads from its fork to its beach" {
  var network = Network {}
  square = [(0, 0), (8, 0), (8, 8), (0, 8), (0, 0)].map(((x, y)) => shading.vec2(F32(x), F32(y)))
  expect network.add_loop(square).size == 10
  beach = network.add_beach(Course { at: shading.vec2(16, 0), heading: shading.vec2(1, 0) })
  network.add_branch(2, beach, [0, 10, 20, 30])
  expect network.stations.map(station => station.ahead)
    == [1, 2, 3, 4, 5, 6, 7, 8, 9, 0, 10, 12, 10]
  expect network.stations[2].aside == 11 and network.is_fork(2) and not network.is_fork(3)
}
