// Little drawings that shaders cut out of a quad. Each is given a point that runs from -1 to 1
// across it, and a pixel's width in those units.
import shading { Rgb, Rgba, Vec2, saturate, smoothstep, srgb, vec2 }
import ../game { Dye }

const ink = srgb(0x1c1a24)
const skin = srgb(0xf0c19a)
const oilskin = srgb(0xe23a2e)
const beak = srgb(0xff6a1f)

pub const duck_yellow = srgb(0xffd21f)

pub fn color_of(dye: Dye) -> Rgb {
  match dye {
    :yellow => duck_yellow
    :white => srgb(0xf4f8ff)
    :green => srgb(0x5cf08a)
    :violet => srgb(0xb592ff)
  }
}

// Paints a shape over what's there, given the point's distance outside it. Colors are
// premultiplied.
fn paint(under: Rgba, color: Rgb, outside: F32, pixel: F32) -> Rgba {
  under.mix(color.opaque(), smoothstep(pixel * 0.7, pixel * -0.7, outside))
}

fn oval(point: Vec2, center: Vec2, radii: Vec2) -> F32 {
  (((point - center) / radii).length() - 1) * min(radii.x, radii.y)
}

pub fn rod(point: Vec2, from: Vec2, to: Vec2, radius: F32) -> F32 {
  along = saturate((point - from).dot(to - from) / max((to - from).length_squared(), 1e-8))
  (point - from.mix(to, along)).length() - radius
}

// A bath duck, facing right.
pub fn duck(point: Vec2, color: Rgb, pixel: F32) -> Rgba {
  hull = min(
    oval(point, vec2(-0.08, 0.3), vec2(0.64, 0.4)),
    rod(point, vec2(-0.5, 0.25), vec2(-0.72, -0.05), 0.13),
  )
  body = min(hull, oval(point, vec2(0.24, -0.33), vec2(0.35, 0.35)))
  bill = oval(point, vec2(0.64, -0.25), vec2(0.24, 0.12))
  wing = smoothstep(0.03, -0.03, oval(point, vec2(-0.16, 0.3), vec2(0.32, 0.17)))
  shaded =
    color.mix(color * color * 0.7, saturate(wing * 0.45 + smoothstep(0.35, 0.75, point.y) * 0.7))

  var picture = paint(shading.transparent, ink, min(body, bill) - 0.08, pixel) * 0.8
  picture = paint(picture, beak, bill, pixel)
  picture = paint(picture, shaded, body, pixel)
  paint(picture, ink, oval(point, vec2(0.35, -0.41), vec2(0.07, 0.07)), pixel)
}

// A beachcomber in a red oilskin, with a spyglass raised to the right. `nod` tilts the spyglass.
pub fn watcher(point: Vec2, nod: F32, pixel: F32) -> Rgba {
  boots = rod(vec2(point.x.abs(), point.y), vec2(0.12, 0.5), vec2(0.14, 0.82), 0.08)
  coat = max(oval(point, vec2(0, 0.42), vec2(0.33, 0.7)), point.y - 0.56)
  head = oval(point, vec2(0, -0.4), vec2(0.2, 0.2))
  hat = min(
    oval(point, vec2(-0.02, -0.56), vec2(0.33, 0.07)),
    max(oval(point, vec2(-0.02, -0.58), vec2(0.2, 0.22)), point.y + 0.56),
  )
  arm = rod(point, vec2(0.05, -0.02), vec2(0.38, -0.28), 0.08)
  spyglass = rod(point, vec2(0.2, -0.39), vec2(0.74, -0.39 + nod), 0.03 + point.x * 0.07)

  outline = min(min(min(boots, coat), min(head, hat)), min(arm, spyglass)) - 0.05
  var picture = paint(shading.transparent, ink, outline, pixel)
  picture = paint(picture, skin, head, pixel)
  picture = paint(picture, oilskin, min(min(coat, arm), hat), pixel)
  paint(picture, shading.white, spyglass, pixel)
}

// A ribbed shipping container.
pub fn container(point: Vec2, pixel: F32) -> Rgba {
  outside = max(point.x.abs() - 0.85, point.y.abs() - 0.45)
  steel = oilskin * (0.8 + 0.3 * (point.x * 22).cos())
  paint(paint(shading.transparent, ink, outside - 0.08, pixel), steel, outside, pixel)
}

// A pennant that flutters on a pole, whose foot is at (0, 0.9).
pub fn flag(point: Vec2, time: F32, pixel: F32) -> Rgba {
  flutter = (point.x * 6 - time * 5).sin() * point.x * 0.09
  cloth = max(-point.x, (point.y + 0.52 + flutter).abs() - (1 - point.x) * 0.32)
  outside = min(cloth, rod(point, vec2(0, -0.85), vec2(0, 0.9), 0.05))
  paint(paint(shading.transparent, ink, outside - 0.06, pixel), shading.white, outside, pixel)
}
