// The lanes, drawn as ribbons of streaming water. A side lane swells and thins with its share of
// the ducks, and dwindles to a dotted line while it's closed.
import gpu
import graphics { RenderPass }
import shading { Rgba, Vec2, Vec4, fract, random, saturate, smoothstep, srgb, vec2, vec4 }
import ../chart/curves
import ../chart/network { Lane }
import ./sight { Sight }

const stream = srgb(0x2f8fbf)
const glint = srgb(0xa9e4f5)
const widest: F32 = 2.1

// The pattern on a ribbon repeats after about this distance.
const repeat_length: F32 = 13

// A cut across a ribbon. `along` counts the pattern's repeats from the start of the lane.
data Rib { at: Vec2, sideways: Vec2, along: F32 }

// `strengths` runs from 0 to 1 for each season. `length` is the whole lane's, in repeats.
pub data Piece { from: Rib, to: Rib, strengths: Vec4, length: F32, is_loop: Bool }

pub fn pieces_of(lane: Lane) -> List<Piece> {
  // A whole number of repeats hides the seam in a loop.
  length = max((curves.length_of(lane.points) / repeat_length).round(), 1)
  strengths = match lane.shares {
    some(shares) =>
      (vec4(F32(shares[0]), F32(shares[1]), F32(shares[2]), F32(shares[3])) / 60).map(shading.sqrt)
    none => vec4(1, 1, 1, 1)
  }

  List.filled_by(lane.points.size - 1, k => Piece {
    from: rib_at(lane, k, length),
    to: rib_at(lane, k + 1, length),
    strengths,
    length,
    is_loop: lane.shares is none,
  })
}

fn rib_at(lane: Lane, k: Int, length: F32) -> Rib {
  last = lane.points.size - 1
  (behind, ahead) = if lane.shares is none {
    ((k + last - 1) % last, (k + 1) % last)
  } else {
    (max(k - 1, 0), min(k + 1, last))
  }

  sideways = (lane.points[ahead] - lane.points[behind]).normalize_or_zero().perpendicular()
  Rib { at: lane.points[k], sideways, along: F32(k) / F32(last) * length }
}

pub fn draw(edit pass: RenderPass, pieces: gpu.Buffer<Piece>, sight: Sight) {
  seasons = sight.seasons(2)
  pass.draw(
    :triangle_strip,
    4,
    pieces.size,
    :alpha,
    (corner, k) => {
      piece = try pieces.items().get(k)
      rib = if corner < 2 { piece.from } else { piece.to }
      across = if corner % 2 == 0 { -widest } else { widest }
      at = sight.turn.point(rib.at + rib.sideways * across)
      (sight.camera.project(at), vec2(rib.along, across))
    },
    (_, spot, k) => {
      piece = try pieces.items().get(k)
      piece.color_at(spot.x, spot.y, piece.strengths.dot(seasons), sight)
    },
  )
}

fn Piece.color_at(self, along: F32, across: F32, strength: F32, sight: Sight) -> Rgba {
  half_width = widest * max(strength, 0.01)
  body = smoothstep(half_width, half_width * 0.45, across.abs())

  // Fine threads of light slide along at their own speeds.
  thread = (across / 0.55).round()
  luck = random(thread.to_int_clamped(-9, 9) + 20)
  comet = fract(along - sight.time * (0.2 + luck * 0.14) + luck * 7)
  streak =
    sight.line(across - thread * 0.55, 0.1) * comet.powi(4) * smoothstep(1, 0.96, comet) * body

  from_tip = (fract(along * 2 - sight.time * 0.5) - 0.5) * repeat_length / 2 + across.abs()
  arrow = sight.line(from_tip, 0.24) * sight.cover(across.abs() - 0.55)
  light = saturate(streak * 0.5 + arrow * 0.4)
  open = stream.mix(glint, saturate(light * 3)).with_alpha(body * 0.15 + light * 0.8)

  dot = sight.cover(vec2((fract(along * 11) - 0.5) * repeat_length / 11, across).length() - 0.15)
  color = glint.with_alpha(dot * 0.3).mix(open, smoothstep(0, 0.2, strength))

  // A side lane fades in from the lane that it leaves, so that the two don't clash.
  fade = if @is_loop {
    1
  } else {
    smoothstep(0, 0.25, along) * smoothstep(@length, @length - 0.08, along)
  }

  color.rgb().with_alpha(color.a * fade)
}
