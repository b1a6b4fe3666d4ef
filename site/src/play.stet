// The page's state: the case that's being played, and its clock.
import router
import shading { Vec2 }
import ./chart/ocean { landscape, portrait }
import ./game { Game, Stage }

// The same number always gives the same case, and the address can ask for one, as in `?case=7`.
pub var case_number: Int = router.query("case")?.to_int() else (1 + Random.below(9999))
pub var game = Game(@case_number, chart_size())

// How much of the game's day has passed, from 0 to 1.
pub var hour: F32 = 0

fn chart_size() -> Vec2 {
  (width, height) = Window.size()
  if width > height { landscape } else { portrait }
}

table days_per_second(stage: Stage) -> F32 {
  :opening => 6
  :search  => 2.5
  :replay  => 8
}

pub fn pass_time(seconds: F32) {
  @hour += seconds * days_per_second(@game.stage)
  while @hour >= 1 {
    @game.pass_a_day()
    @hour -= 1
  }
}
