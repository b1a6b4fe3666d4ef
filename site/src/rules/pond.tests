// A tiny sea for tests, which is small enough to work through by hand.
//
//     0 → 1 → 2 → 3 → 4 → 5 → 0    is a loop.
//     1 → 6 → 7, the west beach    is open all year.
//     4 → 8, the east beach        is open only in summer.
//     9 → 10 → 9                   is an eddy, and 10 → 0 is open only in autumn.
import ./currents { Currents, Station }

pub const west_beach = 7
pub const east_beach = 8

pub fn pond(weather_seed: Int = 1) -> Currents {
  stations: List<Station> = [
    Station.leading_to(1),
    Station { ahead: 2, aside: 6, shares: [10; 4] },
    Station.leading_to(3),
    Station.leading_to(4),
    Station { ahead: 5, aside: east_beach, shares: [0, 0, 40, 0] },
    Station.leading_to(0),
    Station.leading_to(west_beach),
    Station.beach_at(west_beach),
    Station.beach_at(east_beach),
    Station.leading_to(10),
    Station { ahead: 9, aside: 0, shares: [0, 0, 0, 50] },
  ]
  Currents.of(stations, weather_seed) else panic("the pond is miswired")
}
