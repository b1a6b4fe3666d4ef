// Each arrival sends a spark racing upstream and back in time, along one way that its ducks could
// have come. The sparks only illustrate the working backward, and the shading doesn't depend on
// them.
import gpu
import graphics { RenderPass }
import random { Rng }
import shading { Quad, Vec2, clamp, saturate, srgb, vec2 }
import ../chart/ocean { Ocean }
import ../rules/currents { Currents, Place, dawdling_percent }
import ../rules/deduction { Report, spill_days }
import ./figures
import ./sight { Sight }

const places_per_second: F32 = 13
const tail_pieces = 10
const tail_places: F32 = 4
const tail_color = srgb(0xff4f9a)
const head_color = srgb(0xffd0e4)

// `head` is how many places along its path the spark has come.
data Spark { path: List<Vec2>, head: F32 = 0 }

// `heard` is the number of reports that have been dealt with.
pub type Echoes { sparks: List<Spark> = [], heard: Size, rng: Rng }

pub fn Echoes.new(heard: Size) -> Echoes { Echoes { heard, rng: random.new(1) } }

pub fn Echoes.follow(edit self, ocean: Ocean, reports: [Report], seconds: F32) {
  for report in reports[@heard..] {
    if report.ducks == 0 { continue }
    (x, y) = @rng.float32_pair()
    places = way_back(ocean.currents, report, edit @rng)
    @sparks.push(Spark { path: places.map(place => ocean.position(place) + vec2(x, y) * 2 - 1) })
  }

  @heard = reports.size
  for edit spark in @sparks { spark.head += seconds * places_per_second }
  @sparks.retain(spark => spark.head < F32(spark.path.size) + tail_places)
}

// It ends on a day when the spill could have been, or sooner at a fork that was closed at the time.
fn way_back(currents: Currents, report: Report, edit rng: Rng) -> List<Place> {
  var places: List<Place> = [report.beach]
  for day in reverse rng.below(spill_days)..report.day {
    if places.size > 1 and rng.below(100) < dawdling_percent { continue }
    here = places[places.size - 1]
    var upstream = List<Place>()
    for place in 0..currents.place_count() {
      if place != here and currents.can_drift(place, here, day) { upstream.push(place) }
    }

    places.push(rng.choice(upstream) else break)
  }

  places
}

// A quadratic B-spline rounds off the path's corners.
fn Spark.point_at(self, distance: F32) -> Vec2 {
  last = @path.size - 1
  nearest = distance.round().to_int_clamped(0, last)
  t = clamp(distance, 0, F32(last)) - F32(nearest) + 0.5
  (before, middle, after) =
    (@path[max(nearest - 1, 0)], @path[nearest], @path[min(nearest + 1, last)])
  before.mix(middle, 0.5 + t / 2).mix(middle.mix(after, t / 2), t)
}

data Dash { from: Vec2, to: Vec2, brightness: F32 }

fn Spark.dashes(self) -> List<Dash> {
  length = tail_places / tail_pieces
  List.filled_by(tail_pieces, k => {
    front = @head - F32(k) * length
    dying = saturate(F32(@path.size) - front)
    Dash {
      from: @point_at(front),
      to: @point_at(front - length),
      brightness: (1 - F32(k) / tail_pieces) * dying,
    }
  })
}

pub fn Echoes.draw(self, edit pass: RenderPass, sight: Sight) {
  pass.draw_quads(
    gpu.Buffer.of(@sparks.flat_map(spark => spark.dashes())),
    :alpha,
    dash => Quad.stroke(sight.turn.point(dash.from), sight.turn.point(dash.to), 0.3 + sight.pixel),
    (pixel, dash) => {
      ink = sight.line(
        figures.rod(sight.turn.back(pixel.position_2d()), dash.from, dash.to, 0),
        dash.brightness.powi(2) * 0.42,
      )
      tail_color.mix(head_color, dash.brightness.powi(6)).with_alpha(ink)
    },
  )
}
