// The shading. A likely site glows, and one that's ruled out is crossed off.
import gpu
import graphics { RenderPass }
import shading { Quad, Rgba, Vec2, exp, mix, noise, saturate, smoothstep, srgb, vec2 }
import ../chart/curves { Course }
import ../chart/ocean { Ocean }
import ../rules/deduction { Suspect }
import ./sight { Sight }

const ember = srgb(0xb02a8c)
const flame = srgb(0xff5a7a)
const chalk = srgb(0xffe3ea)
const slate = srgb(0x8aa8bd)

// `heat` and `crossed` run from 0 to 1, and ease toward what the reports say.
pub data Buoy { course: Course, heat: F32 = 0, crossed: F32 = 0 }

pub fn buoys(ocean: Ocean) -> List<Buoy> {
  ocean.sites.map(site => Buoy { course: ocean.courses[site] })
}

pub fn follow(edit buoys: List<Buoy>, suspects: [Suspect], seconds: F32) {
  (chances, pull) = (deduction.chances(suspects), 1 - exp(seconds * -3))
  for k, suspect in suspects {
    edit buoy = buoys[k]
    buoy.heat = mix(buoy.heat, saturate(F32(chances[k]) / 0.35).pow(0.55), pull)
    buoy.crossed = mix(buoy.crossed, if suspect.is_ruled_out { 1 } else { 0 }, pull)
  }
}

// Each glow is stretched along its lane, so that neighbors run together.
pub fn draw_glow(edit pass: RenderPass, buoys: [Buoy], sight: Sight) {
  pass.draw_quads(
    gpu.Buffer.of(buoys.filter(buoy => buoy.heat > 0.01)),
    :alpha,
    buoy => Quad {
      center: buoy.course.at,
      across: buoy.course.heading * 12,
      down: buoy.course.heading.perpendicular() * (7 + buoy.heat * 4),
    },
    (pixel, buoy) => {
      nearness = smoothstep(0.5, 0, (pixel.uv - 0.5).length())
      shimmer = 0.8 + 0.3 * noise(pixel.position_2d() * 0.25 + sight.time * 0.4)
      ember.mix(flame, nearness * buoy.heat)
        .with_alpha(nearness.powi(2) * buoy.heat * shimmer * 0.9)
    },
  )
}

pub fn draw_buoys(edit pass: RenderPass, buoys: [Buoy], sight: Sight) {
  pass.draw_quads(
    gpu.Buffer.of(buoys),
    :premultiplied,
    buoy => Quad.square(buoy.course.at, 2.2),
    (pixel, buoy) => buoy.color_at(pixel.position_2d() - buoy.course.at, sight),
  )
}

fn Buoy.color_at(self, offset: Vec2, sight: Sight) -> Rgba {
  radius = 0.6 + @heat * 0.9
  ring =
    max(sight.line(offset.length() - radius, 0.2), sight.cover(offset.length() - @heat * 0.9 + 0.1))
  cross =
    sight.line((offset.x.abs() - offset.y.abs()) * 0.7, 0.22) * sight.cover(offset.length() - 0.8)
  (chalk.opaque() * (ring * saturate(0.5 + @heat * 2))).mix(slate.opaque() * cross, @crossed)
}
