// What every shader needs to know about the frame that's being drawn.
import shading { Camera2d, Vec2, Vec4, modulo, smoothstep, vec2, vec4 }
import ../chart/turn { Turn, wide }
import ../rules/calendar { days_per_season, days_per_year }

// `pixel` is a pixel's width in the chart's units. `time` is in seconds and never stops, while
// `day` is the game's own clock. The scene keeps its points as they are on the chart, and each
// shader puts them through `turn`, so that a figure can be drawn upright there.
pub data Sight { camera: Camera2d, turn: Turn, pixel: F32, time: F32, day: F32 }

// The whole chart is shown, as large as it fits, in the middle of the canvas.
pub fn Sight.new(turn: Turn, canvas: Vec2, time: F32, day: F32) -> Sight {
  chart = turn.size()
  pixel = max(chart.x / canvas.x, chart.y / canvas.y)
  size = canvas * pixel
  Sight { camera: Camera2d { top_left: (chart - size) / 2, size }, turn, pixel, time, day }
}

// How much of a pixel a shape covers, given the pixel's distance outside it.
pub fn Sight.cover(self, outside: F32) -> F32 { smoothstep(@pixel * 0.8, @pixel * -0.8, outside) }

// The same for a line, which fades when it would be thinner than a pixel.
pub fn Sight.line(self, distance: F32, width: F32) -> F32 {
  @cover(distance.abs() - max(width, @pixel) / 2) * min(width / @pixel, 1)
}

// How much it is winter, spring, summer and autumn, if each turns into the next over so many days.
pub fn Sight.seasons(self, turning_days: F32) -> Vec4 {
  (season, year) = (F32(days_per_season), F32(days_per_year))
  vec4(0.5, 1.5, 2.5, 3.5).map(middle => {
    from_middle = (modulo(@day - middle * season + year / 2, year) - year / 2).abs()
    smoothstep(season + turning_days, season - turning_days, from_middle * 2)
  })
}

test "the picture's seasons turn when the calendar's do" {
  on = [15, 45, 75, 105, 120].map(day => Sight(wide, vec2(1, 1), 0, F32(day)).seasons(2))
  expect on == [
    vec4(1, 0, 0, 0), vec4(0, 1, 0, 0), vec4(0, 0, 1, 0), vec4(0, 0, 0, 1), vec4(0.5, 0, 0, 0.5),
  ]
}
