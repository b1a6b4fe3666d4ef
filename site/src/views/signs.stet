// Finds a spot for each beach's sign, where it can be read and hides no site.
import random
import shading { Vec2, saturate, vec2 }
import ../chart/ocean { Beach, Ocean }
import ../chart/turn { Turn }
import ../scene/outcome { Outcome }

// `offset` goes from the beach to a point on the sign. `grip` says which point, from 0 for its left
// end to 1 for its right. A sign that stands aside could be taken for another beach's, so a line
// leads to it.
pub data Spot { offset: Vec2, grip: F32, has_tether: Bool = false }

pub fn Spot.tether(self) -> Vec2 {
  if @has_tether { @offset } else { vec2(0, 0) }
}

// These are in order of preference, and all leave room for a watcher and a heap of ducks.
const spots = in_row(5)
  + [Spot { offset: vec2(4.5, 0), grip: 0 }, Spot { offset: vec2(-4.5, 0), grip: 1 }]
  + in_row(7)
  + in_row(-7)
  + in_row(-9)

fn in_row(y: F32) -> List<Spot> {
  grips: [F32; _] = [0.5, 0.35, 0.65, 0.2, 0.8, 0.1, 0.9, 0.0, 1.0]
  grips.map(grip => Spot { offset: vec2(0, y), grip })
}

// Text has a least size, so a sign takes up more of a chart that's shown small. It's given room for
// each letter of its name, and `rest` for its figure and its ends.
pub table Screen | letter: F32 | rest: F32 | height: F32 {
  small          | 1.73        | 15.6      | 4.9
  large          | 1.1         | 11        | 3.8
}

// The size that style.css holds a sign to, whatever the font and the figure.
pub fn Screen.largest(self, beach: Beach) -> Vec2 {
  vec2(F32(beach.name.size) * @letter + @rest, @height)
}

// The room that something takes on the chart, once that has been turned.
data Patch { middle: Vec2, half: Vec2 }

fn Patch.overlaps(self, other: Patch) -> Bool {
  is_within(other.middle - @middle, @half + other.half)
}

fn Patch.is_clear_of(self, others: [Patch]) -> Bool { not others.any(other => @overlaps(other)) }

// A beach has enough room that its button takes no tap from a sign's middle. The others go by the
// drawings in suspicion.stet and outcome.stet.
const beach_half = vec2(2.1, 2.1)
const site_half = vec2(2, 2)
const container_half = vec2(3.2, 2.5)
const flag_middle = vec2(1.7, -3.2)
const flag_half = vec2(2.1, 3.2)

// Where things are shown, once the chart has been turned.
data Chart { size: Vec2, beaches: List<Vec2>, sites: List<Vec2>, lanes: List<Vec2> }

fn Chart.new(ocean: Ocean, turn: Turn) -> Chart {
  lanes = ocean.courses.map(course => turn.point(course.at))
  Chart {
    size: turn.size(),
    beaches: ocean.beaches.map(beach => lanes[beach.place]),
    sites: ocean.sites.map(site => lanes[site]),
    lanes,
  }
}

fn Chart.has_room(self, patch: Patch, taken: [Patch]) -> Bool {
  is_within(patch.middle - @size / 2, @size / 2 - patch.half) and patch.is_clear_of(taken)
}

// `half` is half its largest size.
data Sign { beach: Vec2, half: Vec2 }

fn signs_of(ocean: Ocean, turn: Turn, screen: Screen) -> List<Sign> {
  ocean.beaches.map(beach => Sign {
    beach: turn.point(ocean.position(beach.place)),
    half: screen.largest(beach) / 2,
  })
}

fn Sign.at(self, spot: Spot) -> Patch {
  Patch { middle: @beach + spot.offset + vec2(@half.x * (1 - 2 * spot.grip), 0), half: @half }
}

const rounds = 20

// There's an entry for each of the ocean's beaches. In each round the signs choose in another
// order, and the round with the shortest lines wins. After a guess the sites aren't drawn, and only
// a sign that would hide the container or the flag moves.
pub fn arrange(ocean: Ocean, turn: Turn, screen: Screen, outcome: Outcome? = none) -> List<Spot> {
  (chart, signs) = (Chart(ocean, turn), signs_of(ocean, turn, screen))
  beaches = chart.beaches.map(middle => Patch { middle, half: beach_half })
  marks = beaches + chart.sites.map(middle => Patch { middle, half: site_half })
  choices = signs.map(sign => sign.best_first(chart, marks))

  var order = List.filled_by(signs.size, k => k), rng = random.new(0)
  tried = List.filled_by(rounds, _ => {
    var round = List.filled(signs.size, spots[0]), taken = copy marks
    for k in order {
      round[k] = signs[k].choose(choices[k], chart, taken)
      taken.push(signs[k].at(round[k]))
    }

    rng.shuffle(edit order)
    round
  })

  var chosen = tried.min_by(round => round.sum(spot => spot.tether().length_squared()))
    else panic("there are rounds")
  settled = outcome else return chosen
  ending = beaches + [
    Patch { middle: turn.point(settled.truth), half: container_half },
    Patch { middle: turn.point(settled.guess) + flag_middle, half: flag_half },
  ]

  for k, sign in signs {
    var placed = List.filled_by(signs.size, j => signs[j].at(chosen[j]))
    if placed.remove(k).is_clear_of(ending) { continue }
    placed.extend(ending)
    chosen[k] = sign.choose(sign.best_first(chart, ending), chart, placed)
  }

  chosen
}

// The spots beside its beach that hide none of the marks. Those that hide the least lane come
// first.
fn Sign.best_first(self, chart: Chart, marks: [Patch]) -> List<Spot> {
  spots.filter(spot => chart.has_room(@at(spot), marks)).sorted_by(spot => {
    middle = @at(spot).middle
    chart.lanes.count(at => is_within(at - middle, @half + 1))
  })
}

fn Sign.choose(self, choices: [Spot], chart: Chart, taken: [Patch]) -> Spot {
  choices.first_where(spot => @at(spot).is_clear_of(taken))
    else @nearest_room(chart, taken)
    else panic("the chart has no room for a sign")
}

const row_gap: F32 = 0.5

// It tries rows ever further above and below its beach. In a row, the nearest room is level with
// the beach, or else just beside something that's in the way.
fn Sign.nearest_room(self, chart: Chart, taken: [Patch]) -> Spot? {
  var nearest: Spot? = none
  for row in 0..(chart.size.y * 2 / row_gap).to_int_clamped() {
    y = F32(if row % 2 == 0 { -row / 2 } else { row / 2 + 1 }) * row_gap
    if nearest is some(found) and found.offset.length() <= y.abs() { break }
    in_the_way =
      taken.filter(patch => (patch.middle.y - @beach.y - y).abs() < patch.half.y + @half.y + 0.01)

    reach = @half.x + 0.01
    middles = [@beach.x, reach, chart.size.x - reach] + in_the_way.flat_map(patch => [
      patch.middle.x - patch.half.x - reach,
      patch.middle.x + patch.half.x + reach,
    ])

    for x in middles {
      spot = @tethered(vec2(x - @beach.x, y))
      is_nearer = nearest is not some(found) or spot.offset.length() < found.offset.length()
      if is_nearer and chart.has_room(@at(spot), in_the_way) { nearest = spot }
    }
  }

  nearest
}

// It's held by the point that's nearest to its beach, and grows away from there with its figure.
fn Sign.tethered(self, to_middle: Vec2) -> Spot {
  grip = saturate(0.5 - to_middle.x / (@half.x * 2))
  Spot { offset: to_middle + vec2(@half.x * (2 * grip - 1), 0), grip, has_tether: true }
}

// The middle of a place for something else of this half size, once the signs have theirs. It keeps
// clear of signs first, then of sites and beaches, then of lanes, and then goes near a corner.
pub fn room_for(
  half: Vec2,
  ocean: Ocean,
  turn: Turn,
  when_small: [Spot],
  when_large: [Spot],
) -> Vec2 {
  chart = Chart(ocean, turn)
  signs = patches_of(when_small, ocean, turn, :small) + patches_of(when_large, ocean, turn, :large)
  margin = half + 2
  places = List.filled_by(
    16 * 32,
    k => margin + (chart.size - margin * 2) * vec2(F32(k % 16) / 15, 1 - F32(k / 16) / 31),
  )
  places.min_by(
    middle => (
      signs.count(sign => sign.overlaps(Patch { middle, half })),
      chart.sites.count(at => is_within(at - middle, half + 2))
        + chart.beaches.count(at => is_within(at - middle, half + 6)),
      chart.lanes.count(at => is_within(at - middle, half + 1)),
      -(middle - chart.size / 2).length(),
    )
  ) else panic("there are places to choose from")
}

fn patches_of(chosen: [Spot], ocean: Ocean, turn: Turn, screen: Screen) -> List<Patch> {
  signs = signs_of(ocean, turn, screen)
  List.filled_by(signs.size, k => signs[k].at(chosen[k]))
}

fn is_within(offset: Vec2, half: Vec2) -> Bool {
  offset.x.abs() < half.x and offset.y.abs() < half.y
}
