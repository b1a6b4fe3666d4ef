// Invents an ocean from a seed: its gyres, the lanes between them, its islands and their beaches.
import random { Rng }
import shading { Vec2, vec2 }
import ../rules/calendar { Season }
import ../rules/currents { Currents, Place, Share }
import ./curves { Course }
import ./gyres
import ./land { Island }
import ./network { Lane, Network }

// The gyres are sized to fill this.
pub const chart_size = vec2(160, 110)

const most_beaches = 10
const days_between_sites = 3
pub const miles_per_unit = 25

// The chart's bottom edge is the equator, and its left edge is this many degrees east.
pub const western_edge = 110
pub const degrees_per_unit: F32 = 0.4

// The sea is ruled, and its edges are labeled, at every tenth degree.
pub const degrees_between_lines = 10

const beach_names: List<Text> = [
  "Gull Sands", "Cape Loofah", "Plughole Bay", "Port Squeak", "Lather Point", "Driftwood Cove",
  "Soapstone", "Flannel Strand", "Drake's Rest", "Pumice Key", "Bubble Reach", "Teal Haven",
  "Sponge Bank", "Waddle Bight", "Cold Tap", "Eider Ness",
]

// The lane to a beach is closed for one season of the year.
pub data Beach { key place: Place, name: Text, closed_in: Season }

// `courses` has an entry for each place of `currents`. `sites` are where the spill could have been.
pub data Ocean {
  currents: Currents,
  courses: List<Course>,
  lanes: List<Lane>,
  islands: List<Island>,
  beaches: List<Beach>,
  sites: List<Place>,
  compass_rose: Vec2,
}

pub fn Ocean.new(seed: Int) -> Ocean {
  var rng = random.new(seed), network = Network {}
  circles = gyres.scatter(chart_size, edit rng)
  loops = circles.map(gyre => network.add_loop(gyre.outline()))
  for (from, to) in gyres.crossings(circles, edit rng) {
    add_crossing(edit network, loops[from], loops[to], edit rng)
  }

  islands = land.raise(chart_size, network.courses.map(course => course.at), circles, edit rng)
  beaches = add_beaches(edit network, loops.flat_map(places => places), islands, edit rng)
  Ocean {
    currents: Currents.of(network.stations, seed) else panic("a lane leads off the chart"),
    courses: network.courses,
    lanes: network.lanes,
    islands,
    beaches,
    compass_rose: circles[circles.size - 1].center,
    sites: loops.flat_map(places => evenly_spaced(places, places.size / days_between_sites)),
  }
}

fn evenly_spaced(places: [Place], count: Size) -> List<Place> {
  List.filled_by(count, k => places[k * places.size / count])
}

// A crossing runs strongly in one season, weakly in two, and not at all in the fourth.
fn add_crossing(edit network: Network, from: [Place], to: [Place], edit rng: Rng) {
  choices =
    from.filter(start => not network.is_fork(start)).flat_map(start => to.map(end => (start, end)))
  (fork, join) = choices.min_by(
    ((start, end)) => curves.awkwardness(network.courses[start], network.courses[end])
  ) else panic("a gyre has no room for another fork")
  network.add_branch(fork, join, from_any_season([55, 30, 0, 20], edit rng))
}

fn from_any_season(shares: [Share; 4], edit rng: Rng) -> [Share; 4] {
  first = rng.below(4)
  [shares[first], shares[(first + 1) % 4], shares[(first + 2) % 4], shares[(first + 3) % 4]]
}

fn add_beaches(
  edit network: Network,
  offshore: [Place],
  islands: [Island],
  edit rng: Rng,
) -> List<Beach> {
  names = rng.sample(beach_names, most_beaches)
  var beaches = List<Beach>()
  for island in islands {
    if beaches.size == most_beaches { break }
    (fork, landing) = easiest_landing(network, offshore, island, islands) else continue
    if island.radius < 3
        or beaches.any(beach => is_crowding(network.courses[beach.place], landing)) {
      continue
    }

    place = network.add_beach(landing)
    shares = from_any_season([22, 12, 0, 8], edit rng)
    network.add_branch(fork, place, shares)
    closed_in = Season.all[shares.find(0) else panic("a beach's lane never closes")]
    beaches.push(Beach { place, name: names[beaches.size], closed_in })
  }

  beaches
}

fn is_crowding(a: Course, b: Course) -> Bool { (a.at - b.at).length() < 21 }

// The best place to leave a gyre for this island, and where that lane comes ashore.
fn easiest_landing(
  network: Network,
  offshore: [Place],
  island: Island,
  islands: [Island],
) -> (Place, Course)? {
  var choices = List<(Place, Course)>()
  for fork in offshore {
    start = network.courses[fork]
    if network.is_fork(fork) or (start.at - island.center).length() > island.radius + 18 {
      continue
    }

    at = island.coast_from(start.at + start.heading * 9) else continue

    // Islands can run together, and where they do there's no coast.
    if islands.any(other => other != island and other.inland(at) > -2) { continue }
    if 6 < at.x < chart_size.x - 6
        and 5 < at.y < chart_size.y - 5
        and (at - start.at).length() > 8 {
      choices.push((fork, Course { at, heading: (island.center - at).normalize_or_zero() }))
    }
  }

  choices.min_by(((fork, landing)) => curves.awkwardness(network.courses[fork], landing))
}

pub fn Ocean.position(self, place: Place) -> Vec2 { @courses[place].at }

pub fn Ocean.miles_between(self, a: Place, b: Place) -> Int {
  ((@position(a) - @position(b)).length() * miles_per_unit).round().to_int_clamped()
}

// A beach has a name of its own, and anywhere else goes by its latitude and longitude.
pub fn Ocean.name_of(self, place: Place) -> Text {
  if @beaches.first_where(beach => beach.place == place) is some(beach) { return beach.name }
  at = @position(place)
  (north, east) = ((chart_size.y - at.y) * degrees_per_unit, at.x * degrees_per_unit + western_edge)
  "{north.to_fixed(0)}°N {east.to_fixed(0)}°E"
}
