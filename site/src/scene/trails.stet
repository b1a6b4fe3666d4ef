// How a swarm is drawn. Every duck is a speck of light, some leave a streak that lingers, and a few
// are drawn large enough to have a beak.
import graphics { RenderPass, Texture }
import shading {
  Quad, Rgb, Rgba, exp, ln, log2, random, rgb, rgba, saturate, sin, smoothstep, vec2,
}
import ./figures
import ./sight { Sight }
import ./swarm { Swarm, strand_count }

// The texture's colors are the streaks, and its alpha is the number of yellow ducks to a square
// unit. `faded_days` is how much older the streaks in `before` have grown.
pub fn lay(edit pass: RenderPass, before: Texture, swarms: [Swarm], faded_days: F32, sight: Sight) {
  kept = exp(faded_days / -14)
  pass.camera = sight.camera
  pass.fill_with_alpha(
    :replace,
    pixel => (pixel.sample(before, pixel.uv).rgb() * kept).with_alpha(0),
  )
  for swarm in swarms {
    add_streaks(edit pass, swarm, sight)
    if swarm.dye == :yellow {
      speck = rgba(0, 0, 0, 1 / sight.pixel.powi(2))
      pass.draw_points(swarm.ducks, :sum, duck => (sight.turn.point(duck.at), speck))
    }
  }
}

fn add_streaks(edit pass: RenderPass, swarm: Swarm, sight: Sight) {
  color = figures.color_of(swarm.dye)
  pass.draw_quads(
    swarm.sample(if swarm.dye == :yellow { 480 } else { 40 }),
    :max,
    duck => Quad.stroke(
      sight.turn.point(duck.was),
      sight.turn.point(duck.at),
      0.1 + sight.pixel * 2,
    ),
    (pixel, duck) => {
      ink = sight.line(
        figures.rod(sight.turn.back(pixel.position_2d()), duck.was, duck.at, 0),
        0.13,
      )
      (color * (ink * (0.3 + 0.7 * random(duck.number % strand_count).powi(2)))).with_alpha(0)
    },
  )
}

// Adds that texture's light to the picture.
pub fn draw(edit pass: RenderPass, laid: Texture, sight: Sight) {
  // This mipmap's pixels are about a unit wide, so it blurs the crowd into a glow.
  blurred = log2(1.1 / sight.pixel)
  pass.fill_with_alpha(:premultiplied, pixel => {
    haze = crowding(laid.sample(pixel.uv, blurred).a + laid.sample(pixel.uv, blurred + 1).a)
    glow = rgba(0.62, 0.4, 0, 0.9) * haze.powi(3)
    crowd = crowding(laid.sample(pixel.uv, 0.6).a)
    specks = rgb(1, 0.78, 0.02).mix(rgb(1, 0.95, 0.5), crowd.powi(3)).opaque()
    streak = streak_color(laid.sample(pixel.uv).rgb())
    (glow * (1 - streak.a) + streak).mix(specks, smoothstep(0.04, 0.42, crowd))
  })
}

// A crowd's brightness goes by its logarithm, so that a lone straggler and a raft of thousands can
// both be seen.
fn crowding(ducks: F32) -> F32 { saturate(ln(1 + max(ducks, 0) / 25) / 4.5) }

// Faint yellow over blue water would look gray, so a streak loses its red first, and fades to teal.
fn streak_color(light: Rgb) -> Rgba {
  level = max(max(light.r, light.g), max(light.b, 0.001))
  strength = smoothstep(0.02, 0.6, level)
  (light / level * rgb(smoothstep(-0.1, 0.3, strength), 1, 1)).opaque() * strength
}

pub fn draw_large_ducks(edit pass: RenderPass, swarm: Swarm, sight: Sight) {
  (color, radius) = (figures.color_of(swarm.dye), F32(1.3))
  pass.draw_quads(
    swarm.sample(if swarm.dye == :yellow { 110 } else { 20 }),
    :premultiplied,
    duck => {
      rocking = sin(F32(duck.number) + (if duck.is_ashore { 0 } else { sight.time * 3 })) * 0.2
      size = vec2(if duck.is_facing_left { -2 } else { 2 }, 2) * radius
      Quad.rectangle(sight.turn.point(duck.at), size, rocking)
    },
    (pixel, _) => figures.duck(pixel.uv * 2 - 1, color, sight.pixel / radius),
  )
}
