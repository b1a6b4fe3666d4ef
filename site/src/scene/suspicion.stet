// The shading. A likely site glows, and one that's ruled out has a cross of rust. One that the
// player has crossed off has a cross of chalk, and keeps its glow, which only the reports can
// change.
import gpu
import graphics { RenderPass }
import shading { Quad, Rgb, Rgba, Vec2, clamp, exp, mix, noise, saturate, smoothstep, srgb, vec2 }
import ../chart/curves { Course }
import ../chart/ocean { Ocean }
import ../game { Game }
import ./sight { Sight }

const ember = srgb(0xb02a8c)
const flame = srgb(0xff5a7a)
const chalk = srgb(0xffe3ea)
const rust = srgb(0xe07f3c)
const tar = srgb(0x04101f)

// These run from 0 to 1. `heat` and `ruled_out` ease toward what the reports say, and
// `crossed_off` toward what the player says.
pub data Buoy { course: Course, heat: F32 = 0, ruled_out: F32 = 0, crossed_off: F32 = 0 }

pub fn buoys(ocean: Ocean) -> List<Buoy> {
  ocean.sites.map(site => Buoy { course: ocean.courses[site] })
}

pub fn follow(edit buoys: List<Buoy>, game: Game, seconds: F32) {
  pull = 1 - exp(seconds * -3)
  for k, goal in settled_buoys(game) {
    buoys[k] = Buoy {
      course: goal.course,
      heat: mix(buoys[k].heat, goal.heat, pull),
      ruled_out: mix(buoys[k].ruled_out, goal.ruled_out, pull),
      crossed_off: mix(buoys[k].crossed_off, goal.crossed_off, pull),
    }
  }
}

// What the buoys ease toward.
fn settled_buoys(game: Game) -> List<Buoy> {
  // There's a cross of rust just where a site has been ruled out, and so never where the ducks fell
  // in.
  claim result.size == game.ocean.sites.size
  claim every k, site in game.ocean.sites {
    identical(some(result[k].course), game.ocean.courses.get(site))
      and result[k].ruled_out == (if game.has_alibi(site) { 1 } else { 0 })
      and (site != game.mystery.truth().site or result[k].ruled_out == 0)
      and result[k].crossed_off == (if game.has_crossed_off(site) { 1 } else { 0 })
  }

  game.leads().map(lead => Buoy {
    course: game.ocean.courses[lead.site],
    heat: saturate(F32(lead.chance) / 0.35).pow(0.55),
    ruled_out: if lead.is_ruled_out { 1 } else { 0 },
    crossed_off: if lead.is_crossed_off { 1 } else { 0 },
  })
}

fn turned(buoys: [Buoy], sight: Sight) -> gpu.Buffer<Buoy> {
  gpu.Buffer.of(buoys.map(buoy => Buoy { ..buoy, course: sight.turn.course(buoy.course) }))
}

// Each glow is stretched along its lane, so that neighbors run together.
pub fn draw_glow(edit pass: RenderPass, buoys: [Buoy], sight: Sight) {
  pass.draw_quads(
    turned(buoys.filter(buoy => buoy.heat > 0.01), sight),
    :alpha,
    buoy => Quad {
      center: buoy.course.at,
      across: buoy.course.heading * 12,
      down: buoy.course.heading.perpendicular() * (7 + buoy.heat * 4),
    },
    (pixel, buoy) => {
      nearness = smoothstep(0.5, 0, (pixel.uv - 0.5).length())
      shimmer = 0.8 + 0.3 * noise(pixel.position_2d() * 0.25 + sight.time * 0.4)
      ember.mix(flame, nearness * buoy.heat)
        .with_alpha(nearness.powi(2) * buoy.heat * shimmer * 0.9)
    },
  )
}

pub fn draw_buoys(edit pass: RenderPass, buoys: [Buoy], sight: Sight) {
  pass.draw_quads(
    turned(buoys, sight),
    :premultiplied,
    buoy => Quad.square(buoy.course.at, 2.2),
    (pixel, buoy) => buoy.color_at(pixel.position_2d() - buoy.course.at, sight),
  )
}

fn Buoy.color_at(self, offset: Vec2, sight: Sight) -> Rgba {
  radius = 0.6 + @heat * 0.9
  ring =
    max(sight.line(offset.length() - radius, 0.2), sight.cover(offset.length() - @heat * 0.9 + 0.1))
  color = rust.mix(chalk, @crossed_off / max(@crossed_off + @ruled_out, 0.001))
  (chalk.opaque() * (ring * saturate(0.5 + @heat * 2))).mix(
    cross_at(offset, color, sight),
    saturate(@ruled_out + @crossed_off),
  )
}

// The lanes' arrows are thin and blue. So a cross is thick and warm, stands on a dark disc that
// hides them, and is drawn larger on a small chart.
fn cross_at(offset: Vec2, color: Rgb, sight: Sight) -> Rgba {
  radius = clamp(sight.pixel * 6, 1.5, 2)
  strokes = sight.line((offset.x.abs() - offset.y.abs()) * 0.7, radius * 0.3)
    * sight.cover(offset.length() - radius * 0.75)
  tar.mix(color, strokes).opaque() * sight.cover(offset.length() - radius)
}
