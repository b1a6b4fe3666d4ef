// The marks that settle a case: a lost container where the ducks fell in, a flag on the guess, and
// a dashed line between the two.
import gpu
import graphics { RenderPass }
import shading { Quad, Vec2, fract, sin, vec2, white }
import ../game { Game }
import ./figures
import ./sight { Sight }

pub data Outcome { guess: Vec2, truth: Vec2 }

pub fn outcome_of(game: Game) -> Outcome? {
  (guess, spill) = (try game.mystery.guess, try game.mystery.solution())
  Outcome { guess: game.ocean.position(guess), truth: game.ocean.position(spill.site) }
}

pub fn Outcome.draw(self, edit pass: RenderPass, sight: Sight) {
  pass.draw_quads(
    gpu.Buffer.of([Outcome { guess: sight.turn.point(@guess), truth: sight.turn.point(@truth) }]),
    :premultiplied,
    outcome => Quad.rectangle(
      outcome.guess.mix(outcome.truth, 0.5),
      (outcome.guess - outcome.truth).abs() + 20,
      0,
    ),
    (pixel, outcome) => outcome.color_at(pixel.position_2d(), sight),
  )
}

fn Outcome.color_at(self, at: Vec2, sight: Sight) -> shading.Rgba {
  distance = (at - @truth).length()
  dashes =
    sight.line(figures.rod(at, @guess, @truth, 0), 0.25) * shading.step(0.45, fract(distance / 1.8))
  ripples = sight.line((fract(distance / 3 - sight.time * 0.5) - 0.5) * 3, 0.2)
    * shading.smoothstep(9, 2, distance)

  rocking = shading.direction(0.25 + sin(sight.time * 1.5) * 0.12)
  container = figures.container((at - @truth).rotate(rocking) / 3, sight.pixel / 3)
  flag = figures.flag((at - @guess) / 3.5 + vec2(0, 0.9), sight.time, sight.pixel / 3.5)
  lines = white.opaque() * max(dashes, ripples)
  (lines * (1 - container.a) + container) * (1 - flag.a) + flag
}
