// The sea and the land. Their shapes are worked out once, into a texture, and colored on each frame
// so that the surf can roll and the seasons can turn.
import gpu
import graphics { Extent, RenderPass, Sampler, Texture }
import shading {
  Rgb, Rgba, Vec2, Vec4, exp, fract, noise, rgba, saturate, sin, smoothstep, srgb, vec2, vec4,
}
import ../chart/land { Island }
import ../chart/ocean { chart_size, degrees_between_lines, degrees_per_unit }
import ./sight { Sight }

const ruling_gap: F32 = degrees_between_lines / degrees_per_unit

const abyss = srgb(0x071c33)
const open_sea = srgb(0x0c3452)
const lagoon = srgb(0x1f8794)
const foam = srgb(0xd5f2ee)
const ruling = srgb(0x4d8fb0)
const sand = srgb(0xe3cfa0)
const snow = srgb(0xd3e8ff) * 1.55
const meadows = [srgb(0x8fbcc0), srgb(0x9ccb86), srgb(0x9cbc78), srgb(0xa9b573)]
const woods = [srgb(0x7a9ca6), srgb(0x3f9470), srgb(0x41804f), srgb(0xd0743f)]

// What the texture holds. `inland` and `offshore` are rough distances from the coast, of which the
// first is good close to it and the second far away.
data Ground { inland: F32, offshore: F32, sunlight: F32, roughness: F32 }

pub fn survey(islands: [Island], sight: Sight, width: Extent, height: Extent) -> Texture {
  on_gpu = gpu.Buffer.of(islands)
  graphics.create_texture_by_drawing(
    width,
    height,
    shading.transparent,
    (edit pass) => {
      pass.camera = sight.camera
      pass.fill_with_alpha(:replace, pixel => {
        ground = ground_at(on_gpu.items(), sight.turn.back(pixel.position_2d()))
        rgba(ground.inland, ground.offshore, ground.sunlight, ground.roughness)
      })
    },
    sampler: Sampler { repeats: false, mipmaps: false },
  )
}

fn ground_at(islands: [Island], at: Vec2) -> Ground {
  var inland: F32 = -30
  var offshore: F32 = 60
  for island in islands {
    beyond = (at - island.center).length() - island.radius
    offshore = min(offshore, beyond)
    if beyond < 9 { inland = max(inland, island.inland(at)) }
  }

  Ground {
    inland,
    offshore: min(offshore, 3 - inland) * 0.8 + (crags(at * 0.07) - 0.4) * 13,
    sunlight: (crags(at * 0.22) - crags(at * 0.22 - 0.04)) * 11,
    roughness: crags(at * 0.16 + 40),
  }
}

// Noise at four scales, each turned against the last to hide its grid.
fn crags(at: Vec2) -> F32 {
  var point = at
  var sum: F32 = 0
  var weight: F32 = 0.55
  for _ in 0..4 {
    sum += noise(point) * weight
    (point, weight) = (point.rotate(vec2(1.7, 1.2)), weight * 0.48)
  }

  sum
}

pub fn draw(edit pass: RenderPass, surveyed: Texture, compass_rose: Vec2, sight: Sight) {
  seasons = sight.seasons(14)
  (meadow, wood) = (in_season(meadows, seasons), in_season(woods, seasons))
  pass.fill(pixel => {
    texel = pixel.sample(surveyed, pixel.uv)
    ground = Ground { inland: texel.r, offshore: texel.g, sunlight: texel.b, roughness: texel.a }
    sea = ground.sea_color(sight.turn.back(pixel.position_2d()), compass_rose, sight)
    ground.land_color(meadow, wood, seasons.x, sight).mix(sea, sight.cover(ground.inland))
  })
}

fn in_season(colors: [Rgb; 4], seasons: Vec4) -> Rgb {
  colors[0] * seasons.x + colors[1] * seasons.y + colors[2] * seasons.z + colors[3] * seasons.w
}

// The land rises in terraces, like layers of cut paper, and winter's snow creeps down them.
fn Ground.land_color(self, meadow: Rgb, wood: Rgb, winter: F32, sight: Sight) -> Rgb {
  height = max(@inland, 0).sqrt() * (0.4 + @roughness * 2)
  terrace = height.floor() + smoothstep(1 - sight.pixel, 1, fract(height))
  plants = meadow.mix(wood, saturate((terrace - 1) / 3.5))
  upland = plants.mix(snow, saturate(min((terrace - 1) / 3.5, 1) - (1 - winter) * 1.5))
  shadow = smoothstep(0.7, 1, height - terrace) * 0.13
  sand.mix(upland, saturate(terrace)) * (0.52 - shadow + @sunlight * saturate(terrace / 4) * 0.2)
}

// An eight-pointed star in a ring, with rhumb lines that run out across the whole sea.
fn compass_ink(from_center: Vec2, sight: Sight) -> F32 {
  folded = vec2(from_center.max_abs_component(), min(from_center.x.abs(), from_center.y.abs()))
  diagonal = vec2(folded.x + folded.y, folded.x - folded.y) * 0.7071
  star = max(
    sight.cover(folded.y - (5.4 - folded.x) * 0.17),
    sight.cover(diagonal.y - (3.4 - diagonal.x) * 0.2) * 0.5,
  )
  facet = 0.7
    + 0.3 * shading.sign(
      from_center.x * from_center.y * (from_center.x.abs() - from_center.y.abs())
    )
  ring = sight.line(from_center.length() - 3.8, 0.1)
  max(star * facet * 0.6, ring * 0.4) + sight.line(min(folded.y, diagonal.y), 0.07) * 0.1
}

// The star looks the same after a quarter turn, so its north point is picked out.
fn north_ink(from_center: Vec2, sight: Sight) -> F32 {
  (across, north) = (from_center.x.abs(), -from_center.y)
  sight.cover(max(across - (6.2 - north) * 0.17, across - north)) * 0.7
}

fn Ground.sea_color(self, at: Vec2, compass_rose: Vec2, sight: Sight) -> Rgb {
  // The depths are tinted in bands with a line between them, as on a printed chart.
  band = (@offshore / 3.5).floor()
  deep = open_sea.mix(abyss, saturate(band / 5)).mix(lagoon, exp(min(@inland, 0) * 0.62) * 0.85)
  contour = sight.line((fract(@offshore / 3.5 + 0.5) - 0.5) * 3.5, 0.07)
  from_ruling =
    (((at - vec2(0, chart_size.y)) / ruling_gap + 0.5).map(fract) - 0.5).abs() * ruling_gap
  ruled =
    deep.mix(ruling, contour * 0.05 + sight.line(min(from_ruling.x, from_ruling.y), 0.08) * 0.11)

  swell = sin(@inland * 6 - sight.time * 1.3 + @roughness * 7)
  surf = smoothstep(0.75, 1, swell) * smoothstep(-2.2, 0, @inland) * 0.22
    + smoothstep(-0.3, 0, @inland) * 0.5
  ruled
    .mix(ruling, compass_ink(at - compass_rose, sight))
    .mix(foam, max(surf, north_ink(at - compass_rose, sight)))
}
