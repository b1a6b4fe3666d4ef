// What's on the beaches during the search: the watchers, and the ducks that they've reported.
import gpu
import graphics { RenderPass }
import shading { Quad, direction, exp, ln, mix, saturate, sin, smoothstep, srgb, vec2 }
import ../chart/curves { Course }
import ../chart/ocean { Ocean }
import ../rules/currents { Place }
import ../rules/mystery { Mystery }
import ./figures
import ./sight { Sight }
import ./swarm { golden_angle }

const lamplight = srgb(0xd8fff0)

// `presence` eases to 1 while there's a watcher. `heap` eases to the number of ducks to draw, which
// goes by the logarithm of the number reported.
pub data Post { beach: Place, course: Course, presence: F32 = 0, heap: F32 = 0 }

pub fn posts(ocean: Ocean) -> List<Post> {
  ocean.beaches.map(beach => Post { beach: beach.place, course: ocean.courses[beach.place] })
}

pub fn Post.follow(edit self, mystery: Mystery, seconds: F32) {
  is_watched = mystery.watchers.beaches.has(@beach)
  @presence = mix(@presence, if is_watched { 1 } else { 0 }, 1 - exp(seconds * -9))

  reported = F32(mystery.reported_at(@beach, mystery.day()))
  @heap = min(@heap + seconds * 3, min(reported, (ln(1 + reported) * 1.3).ceil()))
}

pub fn draw(edit pass: RenderPass, charted: [Post], sight: Sight) {
  posts = charted.map(post => Post { ..post, course: sight.turn.course(post.course) })
  watched = gpu.Buffer.of(posts.filter(post => post.presence > 0.01))
  draw_lamps(edit pass, watched, sight)
  draw_heaps(edit pass, posts, sight)
  pass.draw_quads(
    watched,
    :premultiplied,
    post => {
      seaward: F32 = if post.course.heading.x > 0 { -1 } else { 1 }
      feet = post.course.at + post.course.heading * 1.5 - vec2(seaward * 1.5, 0)
      Quad.rectangle(
        feet - vec2(0, 2.4) * post.presence,
        vec2(seaward, 1) * (6.4 * post.presence),
        0,
      )
    },
    (pixel, post) => figures.watcher(pixel.uv * 2 - 1, post.gaze(sight) * 0.14, sight.pixel / 3.2),
  )
}

// It swings between -1 and 1 as the watcher scans the water.
fn Post.gaze(self, sight: Sight) -> F32 { sin(sight.time * 0.9 + @course.at.x) }

fn draw_lamps(edit pass: RenderPass, watched: gpu.Buffer<Post>, sight: Sight) {
  pass.draw_quads(
    watched,
    :add,
    post => Quad.square(post.course.at, 12),
    (pixel, post) => {
      offset = pixel.position_2d() - post.course.at
      aim = -post.course.heading.rotate(direction(post.gaze(sight) * 0.7))
      beam = smoothstep(0.88, 0.98, offset.normalize_or_zero().dot(aim))
      lamplight.with_alpha(beam * smoothstep(12, 0, offset.length()).powi(2) * post.presence * 0.3)
    },
  )
}

// `arrival` runs from 0 to 1 as the duck is washed in.
data Castaway { course: Course, rank: F32, arrival: F32 }

fn draw_heaps(edit pass: RenderPass, posts: [Post], sight: Sight) {
  castaways = posts.flat_map(
    post => List.filled_by(post.heap.ceil().to_int_clamped(0, 20), k => Castaway {
      course: post.course,
      rank: F32(k),
      arrival: saturate(post.heap - F32(k)),
    })
  )

  pass.draw_quads(
    gpu.Buffer.of(castaways),
    :premultiplied,
    duck => {
      spot = direction(duck.rank * golden_angle) * vec2(0.45, 1.1) * duck.rank.sqrt()
      at = duck.course.at
        + (spot - vec2(0.6 + (1 - duck.arrival).powi(2) * 5, 0)).rotate(duck.course.heading)
      Quad.rectangle(at, vec2(2.6, 2.6), sin(duck.rank * 5 + sight.time * 2) * 0.25)
    },
    (pixel, duck) => figures.duck(pixel.uv * 2 - 1, figures.duck_yellow, sight.pixel / 1.3)
      * duck.arrival,
  )
}
