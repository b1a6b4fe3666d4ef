// Opens the page with a GPU, and reads the colors of what it draws.
import shading { Vec2, vec2 }
import test_tabs { BrowserTab, css, open_blank_tab, wait }
import ../chart/turn { tall, wide }

pub const two_frames = 400ms

pub fn open_with_gpu(
  case_number: Int,
  width: Int = 1140,
  height: Int = 550,
  browser: Str = "tab",
) -> BrowserTab {
  tab = open_blank_tab(browser: browser)
  tab.add_gpu()
  tab.resize(width, height)
  tab.set_frame_rate(5)
  tab.visit("/?case={case_number}")
  wait(two_frames)
  tab
}

// Drawing in software is slow, so only the last two frames of this wait are drawn.
pub fn skip_ahead(tab: BrowserTab, time: Duration) {
  tab.set_gpu_drawing(false)
  wait(time - two_frames)
  tab.set_gpu_drawing(true)
  wait(two_frames)
}

pub data Color { r: Int, g: Int, b: Int }

// `at` is in the chart's units, from its top left corner as it's shown.
pub fn on_screen(tab: BrowserTab, at: Vec2) -> (F64, F64) {
  box = tab.bounding_box(css("canvas"))
  size = if box.width > box.height { wide.size() } else { tall.size() }
  scale = min(box.width / F64(size.x), box.height / F64(size.y))
  offset = (at - size / 2).to_f64() * scale
  (box.width / 2.0 + offset.x, box.height / 2.0 + offset.y)
}

pub fn color_at(tab: BrowserTab, at: Vec2) -> Color {
  (x, y) = on_screen(tab, at)
  seen = tab.color_at(css("canvas"), x, y)
  Color { r: seen.r, g: seen.g, b: seen.b }
}

// Nine samples, on a square that reaches this far from its center.
pub fn colors_near(tab: BrowserTab, at: Vec2, reach: F32 = 1) -> List<Color> {
  List.filled_by(9, k => color_at(tab, at + vec2(F32(k % 3) - 1, F32(k / 3) - 1) * reach))
}

pub fn Color.is_yellow(self) -> Bool { @r > 190 and @g > 140 and @b < @r - 70 }

pub fn Color.is_red(self) -> Bool { @r > 190 and @g < 90 and @b < 70 }

pub fn Color.is_pink(self) -> Bool { @r > @g + 60 and @b > @g }

pub fn Color.is_white(self) -> Bool { min(@r, min(@g, @b)) > 225 }

pub fn Color.is_hot_pink(self) -> Bool { @r > 200 and @b > @g + 10 }

pub fn Color.is_rust(self) -> Bool { @r > 190 and 100 < @g < 140 and @b < 90 }
