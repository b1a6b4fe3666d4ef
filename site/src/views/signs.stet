// Finds a spot for each beach's sign, where it can be read and hides as little as it can.
import random
import shading { Vec2, vec2 }
import ../chart/ocean { Ocean }
import ../chart/turn { Turn }
import ../rules/currents { Place }

// `offset` goes from the beach to a point on the sign. `grip` says which point, from 0 for its left
// end to 1 for its right.
pub data Spot { offset: Vec2, grip: F32 }

// These are in order of preference, and all leave room for a watcher and a heap of ducks.
const spots = in_row(5)
  + [Spot { offset: vec2(4.5, 0), grip: 0 }, Spot { offset: vec2(-4.5, 0), grip: 1 }]
  + in_row(7)
  + in_row(-7)
  + in_row(-9)

// On a crowded coast, a sign may have to hide part of its watcher, or stand a little further off.
const spare_rows: [F32; _] = [-5.0, 3.0, -3.0, 9.5, 11.5, -11.5]
const spare_spots = spare_rows.flat_map(in_row)

// Failing those, it's held by its middle, which then stays put as its figure grows, and so can fit
// between two sites.
const last_rows: [F32; _] = [3.0, -3.0, 5.0, -5.0, 7.0, -7.0, 9.5, -9.0, 11.5, -11.5]
const last_columns: [F32; _] = [4.0, 7.0, 10.0, 13.0, 16.0, 18.0]

const last_spots = last_rows
  .flat_map(y => last_columns.flat_map(x => [vec2(x, y), vec2(-x, y)]))
  .sorted_by(offset => offset.length())
  .map(offset => Spot { offset, grip: 0.5 })

// A sign that stands that far aside could be taken for another beach's, so a line leads to it.
pub fn Spot.tether(self) -> Vec2 {
  if last_spots.has(self) { @offset } else { vec2(0, 0) }
}

fn in_row(y: F32) -> List<Spot> {
  grips: [F32; _] = [0.5, 0.35, 0.65, 0.2, 0.8, 0.1, 0.9, 0.0, 1.0]
  grips.map(grip => Spot { offset: vec2(0, y), grip })
}

// Text has a least size, so a sign takes up more of a chart that's shown small. `largest` is half
// the size that style.css holds a sign to, whatever the font and the figure. `narrowest` is half a
// width that no sign falls below.
pub table Screen | largest: Vec2 | usual: Vec2   | narrowest: F32 {
  small          | vec2(21, 3)   | vec2(17, 2.7) | 4
  large          | vec2(13.5, 2) | vec2(10, 1.8) | 0
}

// Where things are shown, once the chart has been turned.
data Chart { size: Vec2, beaches: List<Vec2>, sites: List<Vec2>, lanes: List<Vec2> }

fn Chart.new(ocean: Ocean, turn: Turn) -> Chart {
  lanes = ocean.courses.map(course => turn.point(course.at))
  Chart {
    size: turn.size(),
    beaches: ocean.beaches.map(beach => lanes[beach.place]),
    sites: ocean.sites.map(site => lanes[site]),
    lanes,
  }
}

const beach_clearance: F32 = 1.5
const site_clearance: F32 = 3.3  // style.css gives a site's button a radius of 3.025.
const rounds = 100

// There's an entry for each of the ocean's beaches. In each round, every sign moves to the best
// spot that's free. If none is, it takes one of the least bad by chance, and a neighbor may make
// way. If half the rounds haven't made room, it lies under a site sooner than over another sign.
// Last, a sign that would hide the flag on the guess moves aside, if there's a free spot.
pub fn arrange(ocean: Ocean, turn: Turn, screen: Screen, guess: Place? = none) -> List<Spot> {
  chart = Chart(ocean, turn)
  choices = chart.beaches.map(at => best_first(chart, at, screen))
  var chosen = choices.map(ranked => ranked[0]), rng = random.new(0)
  for round in 0..rounds {
    site_cost = if round < rounds / 2 { 5 } else { 1 }
    for k, ranked in choices {
      if ranked.first_where(spot => spot.clashes(k, chart, chosen, screen, site_cost) == 0)
          is some(free) {
        chosen[k] = free
        continue
      }

      clashes = ranked.map(spot => spot.clashes(k, chart, chosen, screen, site_cost))
      least = clashes.min()
      least_bad = List.filled_by(ranked.size, j => j).filter(j => clashes[j] == least)
      chosen[k] = ranked[least_bad[rng.below(least_bad.size)]]
    }
  }

  if guess is some(site) {
    make_way_for_flag(edit chosen, chart.lanes[site], chart, screen)
  }

  chosen
}

// The room that outcome.stet's flag takes, from the site that it stands on.
const flag_middle = vec2(1.7, -3.2)
const flag_half = vec2(2.1, 3.2)

// The sites have no buttons after a guess, so a sign may now lie over one.
fn make_way_for_flag(edit chosen: List<Spot>, site: Vec2, chart: Chart, screen: Screen) {
  for k, beach in chart.beaches {
    if not chosen[k].hides_flag(site, beach, screen) { continue }
    chosen[k] = best_first(chart, beach, screen).first_where(
      spot => not spot.hides_flag(site, beach, screen)
        and spot.clashes(k, chart, chosen, screen, 0) == 0
    ) else continue
  }
}

fn Spot.hides_flag(self, site: Vec2, beach: Vec2, screen: Screen) -> Bool {
  is_within(site + flag_middle - @center(beach, screen.largest), screen.largest + flag_half)
}

// How badly the sign of beach `k` could clash here. Other signs count for little, since they can
// make way, which the chart's edge and the other beaches can't.
fn Spot.clashes(self, k: Int, chart: Chart, chosen: [Spot], screen: Screen, site_cost: Int) -> Int {
  largest = screen.largest
  center = @center(chart.beaches[k], largest)
  var total = if is_within(center - chart.size / 2, chart.size / 2 - largest) { 0 } else { 20 }
  if @is_under_a_site(chart, chart.beaches[k], screen) { total += site_cost }
  for other, at in chart.beaches {
    if other == k { continue }
    if is_within(at - center, largest + beach_clearance) { total += 20 }
    if is_within(chosen[other].center(at, largest) - center, largest * 2) { total += 2 }
  }

  total
}

// Whether a site's button could take a tap on the sign's middle, which moves as the sign widens.
fn Spot.is_under_a_site(self, chart: Chart, beach: Vec2, screen: Screen) -> Bool {
  (a, b) = (@center(beach, vec2(screen.narrowest, 0)), @center(beach, screen.largest))
  chart.sites.any(site => (site - site.max(a.min(b)).min(a.max(b))).length() < site_clearance)
}

// The middle of a place for something else of this half size, once the signs have theirs. It keeps
// clear of signs first, then of sites and beaches, then of lanes, and then goes near a corner.
pub fn room_for(
  half: Vec2,
  ocean: Ocean,
  turn: Turn,
  when_small: [Spot],
  when_large: [Spot],
) -> Vec2 {
  chart = Chart(ocean, turn)
  margin = half + 2
  places = List.filled_by(
    16 * 32,
    k => margin + (chart.size - margin * 2) * vec2(F32(k % 16) / 15, 1 - F32(k / 16) / 31),
  )
  places.min_by(
    middle => (
      signs_within(middle, half, chart, when_small, :small)
        + signs_within(middle, half, chart, when_large, :large),
      chart.sites.count(at => is_within(at - middle, half + 2))
        + chart.beaches.count(at => is_within(at - middle, half + 6)),
      chart.lanes.count(at => is_within(at - middle, half + 1)),
      -(middle - chart.size / 2).length(),
    )
  ) else panic("there are places to choose from")
}

fn signs_within(middle: Vec2, half: Vec2, chart: Chart, chosen: [Spot], screen: Screen) -> Int {
  var count = 0
  for k, spot in chosen {
    if is_within(spot.center(chart.beaches[k], screen.largest) - middle, screen.largest + half) {
      count += 1
    }
  }

  count
}

fn best_first(chart: Chart, beach: Vec2, screen: Screen) -> List<Spot> {
  spots.sorted_by(spot => spot.nuisance(chart, beach, screen.usual))
    + spare_spots.sorted_by(spot => spot.nuisance(chart, beach, screen.usual))
    + last_spots
}

// Hiding a site is worse than hiding a stretch of lane.
fn Spot.nuisance(self, chart: Chart, beach: Vec2, half: Vec2) -> (Int, Int) {
  center = @center(beach, half)
  (
    chart.sites.count(at => is_within(at - center, half + 2)),
    chart.lanes.count(at => is_within(at - center, half + 1)),
  )
}

fn Spot.center(self, beach: Vec2, half: Vec2) -> Vec2 {
  beach + @offset + vec2(half.x * (1 - 2 * @grip), 0)
}

fn is_within(offset: Vec2, half: Vec2) -> Bool {
  offset.x.abs() < half.x and offset.y.abs() < half.y
}
