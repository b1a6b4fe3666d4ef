// Finds a spot for each beach's sign, where it can be read and hides no site.
import random
import shading { Vec2, saturate, vec2 }
import ../chart/ocean { Beach, Ocean }
import ../chart/turn { Turn }
import ../scene/outcome { Outcome }
import ./patches { Chart, Patch }

// `offset` goes from the beach to a point on the sign. `grip` says which point, from 0 for its left
// end to 1 for its right. A sign that stands aside could be taken for another beach's, so a line
// leads to it.
pub data Spot { offset: Vec2, grip: F32, has_tether: Bool = false }

pub fn Spot.tether(self) -> Vec2 {
  if @has_tether { @offset } else { vec2(0, 0) }
}

// These are in order of preference, and all leave room for a watcher and a heap of ducks.
const spots = in_row(5)
  + [Spot { offset: vec2(4.5, 0), grip: 0 }, Spot { offset: vec2(-4.5, 0), grip: 1 }]
  + in_row(7)
  + in_row(-7)
  + in_row(-9)

fn in_row(y: F32) -> List<Spot> {
  grips: [F32; _] = [0.5, 0.35, 0.65, 0.2, 0.8, 0.1, 0.9, 0.0, 1.0]
  grips.map(grip => Spot { offset: vec2(0, y), grip })
}

// Text has a least size, so a sign takes up more of a chart that's shown small. It's given room for
// each letter of its name, and `rest` for its figure and its ends.
pub table Screen | letter: F32 | rest: F32 | height: F32 {
  small          | 1.73        | 15.6      | 4.9
  large          | 1.1         | 11        | 3.8
}

// The size that style.css holds a sign to, whatever the font and the figure.
pub fn Screen.largest(self, beach: Beach) -> Vec2 {
  vec2(F32(beach.name.size) * @letter + @rest, @height)
}

// A beach has enough room that its button takes no tap from a sign's middle. The others go by the
// drawings in suspicion.stet and outcome.stet.
const beach_half = vec2(2.1, 2.1)
const site_half = vec2(2, 2)
const container_half = vec2(3.2, 2.5)
const flag_middle = vec2(1.7, -3.2)
const flag_half = vec2(2.1, 3.2)

// `half` is half its largest size.
data Sign { beach: Vec2, half: Vec2 }

fn signs_of(ocean: Ocean, turn: Turn, screen: Screen) -> List<Sign> {
  ocean.beaches.map(beach => Sign {
    beach: turn.point(ocean.position(beach.place)),
    half: screen.largest(beach) / 2,
  })
}

fn Sign.at(self, spot: Spot) -> Patch {
  Patch { middle: @beach + spot.offset + vec2(@half.x * (1 - 2 * spot.grip), 0), half: @half }
}

// ## All the signs

// A sign's spot on each kind of screen. style.css chooses between them, so a sign follows the
// window as it's resized.
pub data Placement { small: Spot, large: Spot }

// There's an entry for each of the ocean's beaches.
pub fn place(ocean: Ocean, turn: Turn, outcome: Outcome?) -> List<Placement> {
  (small, large) = (arrange(ocean, turn, :small, outcome), arrange(ocean, turn, :large, outcome))
  List.filled_by(small.size, k => Placement { small: small[k], large: large[k] })
}

// All the room that they may take, on either kind of screen.
pub fn room_taken(placements: [Placement], ocean: Ocean, turn: Turn) -> List<Patch> {
  patches_of(placements.map(placement => placement.small), ocean, turn, :small)
    + patches_of(placements.map(placement => placement.large), ocean, turn, :large)
}

fn patches_of(chosen: [Spot], ocean: Ocean, turn: Turn, screen: Screen) -> List<Patch> {
  signs = signs_of(ocean, turn, screen)
  List.filled_by(signs.size, k => signs[k].at(chosen[k]))
}

fn arrange(ocean: Ocean, turn: Turn, screen: Screen, outcome: Outcome? = none) -> List<Spot> {
  (chart, signs) = (Chart(ocean, turn), signs_of(ocean, turn, screen))
  var chosen = best_round(signs, chart, marks_in_search(chart))
  if outcome is some(settled) {
    make_way(edit chosen, signs, chart, marks_in_replay(chart, turn, settled))
  }

  chosen
}

// A mark is something that no sign may hide.
fn marks_in_search(chart: Chart) -> List<Patch> {
  beach_marks(chart) + chart.sites.map(middle => Patch { middle, half: site_half })
}

// After a guess the sites aren't drawn, but the lost container and the flag are.
fn marks_in_replay(chart: Chart, turn: Turn, outcome: Outcome) -> List<Patch> {
  beach_marks(chart) + [
    Patch { middle: turn.point(outcome.truth), half: container_half },
    Patch { middle: turn.point(outcome.guess) + flag_middle, half: flag_half },
  ]
}

fn beach_marks(chart: Chart) -> List<Patch> {
  chart.beaches.map(middle => Patch { middle, half: beach_half })
}

const rounds = 20

// In each round the signs choose in another order, and the round with the shortest lines wins.
fn best_round(signs: [Sign], chart: Chart, marks: List<Patch>) -> List<Spot> {
  choices = signs.map(sign => sign.best_first(chart, marks))
  var order = List.filled_by(signs.size, k => k), rng = random.new(0)
  tried = List.filled_by(rounds, _ => {
    var round = List.filled(signs.size, spots[0]), taken = copy marks
    for k in order {
      round[k] = signs[k].choose(choices[k], chart, taken)
      taken.push(signs[k].at(round[k]))
    }

    rng.shuffle(edit order)
    round
  })

  tried.min_by(round => round.sum(spot => spot.tether().length_squared()))
    else panic("there are rounds")
}

// Moves just the signs that would hide one of these marks.
fn make_way(edit chosen: List<Spot>, signs: [Sign], chart: Chart, marks: [Patch]) {
  for k, sign in signs {
    if sign.at(chosen[k]).is_clear_of(marks) { continue }
    var taken = List.filled_by(signs.size, j => signs[j].at(chosen[j]))
    _ = taken.remove(k)  // It isn't in its own way.
    taken.extend(marks)
    chosen[k] = sign.choose(sign.best_first(chart, marks), chart, taken)
  }
}

// ## One sign's spot

// The spots beside its beach that hide none of the marks. Those that hide the least lane come
// first.
fn Sign.best_first(self, chart: Chart, marks: [Patch]) -> List<Spot> {
  spots
    .filter(spot => chart.has_room(@at(spot), marks))
    .sorted_by(spot => chart.lane_under(@at(spot)))
}

fn Sign.choose(self, choices: [Spot], chart: Chart, taken: [Patch]) -> Spot {
  choices.first_where(spot => @at(spot).is_clear_of(taken))
    else @nearest_room(chart, taken)
    else panic("the chart has no room for a sign")
}

const row_gap: F32 = 0.5

// How far a row is below its beach. The first is level with it, and the rest go outward by turns:
// one below, one above, two below, two above, and so on.
fn depth_of(row: Int) -> F32 {
  (steps, is_below) = ((row + 1) / 2, row % 2 == 1)
  F32(if is_below { steps } else { -steps }) * row_gap
}

// A sign that was set exactly against something, or against the chart's edge, could be rounded into
// overlapping it, and so be refused. So the search takes it to be this much larger.
const rounding_slack: F32 = 0.01

// It tries row after row, until no further one could be nearer. In a row, the nearest room is
// straight above or below the beach, or else just beside an edge or something that's in the way.
fn Sign.nearest_room(self, chart: Chart, taken: [Patch]) -> Spot? {
  var nearest: Spot? = none
  for row in 0..(chart.size.y * 2 / row_gap).to_int_clamped() {
    y = depth_of(row)
    if nearest is some(found) and found.offset.length() <= y.abs() { break }
    in_the_way = taken.filter(
      patch => (patch.middle.y - @beach.y - y).abs() < patch.half.y + @half.y + rounding_slack
    )

    reach = @half.x + rounding_slack
    middles = [@beach.x, reach, chart.size.x - reach] + in_the_way.flat_map(patch => [
      patch.middle.x - patch.half.x - reach,
      patch.middle.x + patch.half.x + reach,
    ])

    for x in middles {
      spot = @tethered(vec2(x - @beach.x, y))
      is_nearer = nearest is not some(found) or spot.offset.length() < found.offset.length()
      if is_nearer and chart.has_room(@at(spot), in_the_way) { nearest = spot }
    }
  }

  nearest
}

// It's held by the point that's nearest to its beach, and grows away from there with its figure.
fn Sign.tethered(self, to_middle: Vec2) -> Spot {
  grip = saturate(0.5 - to_middle.x / (@half.x * 2))
  Spot { offset: to_middle + vec2(@half.x * (2 * grip - 1), 0), grip, has_tether: true }
}
