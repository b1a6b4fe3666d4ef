// Helpers for tests that open the page and look at its picture.
import shading { Vec2, vec2 }
import test_tabs { BrowserTab, becomes_true, css, open_blank_tab, wait }
import ./chart/turn { tall, wide }
import ./game { Game }
import ./onlooker { Onlooker }

const test_case = 3
pub const two_frames = 400ms

// The same case as the page's, played without a page, to say what the page should show.
pub fn opening() -> Game { Game(test_case) }

pub fn searched_for(days: Int) -> Game {
  var game = opening()
  game.begin_search()
  for beach in opening().ocean.beaches[..3] { game.toggle_watcher(beach.place) }
  for _ in 0..days { game.pass_a_day() }
  game
}

// The same search in the plain model, whose figures owe nothing to the code that the page shows.
pub fn onlooker_after(days: Int) -> Onlooker {
  var onlooker = Onlooker(opening().ocean, replayed_to(0).voyages[0].flotilla.spill)
  for beach in opening().ocean.beaches[..3] { onlooker.click(beach.place) }
  onlooker.wait(days)
  onlooker
}

pub fn true_site() -> Int { replayed_to(0).voyages[0].flotilla.spill.site }

pub fn replayed_to(day: Int) -> Game {
  var game = searched_for(0)
  game.guess(0)
  while game.day() < day { game.pass_a_day() }
  game
}

pub fn thickest_raft(game: Game) -> Vec2 {
  counts = game.voyages[0].flotilla.counts
  game.ocean.position(
    game.ocean.sites.max_by(site => counts[site]) else panic("there are no sites")
  )
}

pub fn post_watchers(tab: BrowserTab) {
  for beach in opening().ocean.beaches[..3] { tab.click("Watch {beach.name}") }
}

pub fn choose(tab: BrowserTab, site: Int, item: Str) {
  tab.click(opening().ocean.name_of(site))
  tab.click(item)
}

pub fn open_without_gpu(browser: Str = "tab") -> BrowserTab {
  tab = open_blank_tab(browser: browser)
  tab.set_frame_rate(20)
  tab.visit("/?case={test_case}")
  tab
}

// Tabs share their storage unless they name different browsers.
pub fn open_in_window(
  case_number: Int,
  width: Int,
  height: Int,
  browser: Str = "tab",
) -> BrowserTab {
  tab = open_blank_tab(browser: browser)
  tab.set_frame_rate(4)
  tab.resize(width, height)
  tab.visit("/?case={case_number}")
  tab
}

pub fn watch(tab: BrowserTab, beaches: [Str]) {
  for beach in beaches { tab.click("Watch {beach}") }
}

// `day` is a day of winter, from 1 to 14.
pub fn try_theory(tab: BrowserTab, site: Str, day: Int) {
  tab.click(site)
  tab.click("Try a theory")
  tab.click("Winter {day}")
  tab.click("Try it")
}

pub fn wait_for(tab: BrowserTab, words: Str) {
  expect becomes_true(2m, () => tab.is_visible(words))
}

// Case 7, paused on Summer 7, when three watchers have reported for 52 days.
pub fn open_at_summer_7(width: Int = 1366, height: Int = 768) -> BrowserTab {
  tab = open_in_window(7, width, height)
  watch(tab, ["Teal Haven", "Gull Sands", "Eider Ness"])
  wait_for(tab, "128 days left")
  tab.click("Pause")
  tab
}

pub fn open_with_gpu(width: Int = 1140, height: Int = 550, browser: Str = "tab") -> BrowserTab {
  tab = open_blank_tab(browser: browser)
  tab.add_gpu()
  tab.resize(width, height)
  tab.set_frame_rate(5)
  tab.visit("/?case={test_case}")
  wait(two_frames)
  tab
}

// Drawing in software is slow, so only the last two frames of this wait are drawn.
pub fn skip_ahead(tab: BrowserTab, time: Duration) {
  tab.set_gpu_drawing(false)
  wait(time - two_frames)
  tab.set_gpu_drawing(true)
  wait(two_frames)
}

pub data Color { r: Int, g: Int, b: Int }

// `at` is in the chart's units, from its top left corner as it's shown.
pub fn on_screen(tab: BrowserTab, at: Vec2) -> (F64, F64) {
  box = tab.bounding_box(css("canvas"))
  size = if box.width > box.height { wide.size() } else { tall.size() }
  scale = min(box.width / F64(size.x), box.height / F64(size.y))
  offset = (at - size / 2).to_f64() * scale
  (box.width / 2.0 + offset.x, box.height / 2.0 + offset.y)
}

pub fn color_at(tab: BrowserTab, at: Vec2) -> Color {
  (x, y) = on_screen(tab, at)
  seen = tab.color_at(css("canvas"), x, y)
  Color { r: seen.r, g: seen.g, b: seen.b }
}

// Nine samples, on a square that reaches this far from its center.
pub fn colors_near(tab: BrowserTab, at: Vec2, reach: F32 = 1) -> List<Color> {
  List.filled_by(9, k => color_at(tab, at + vec2(F32(k % 3) - 1, F32(k / 3) - 1) * reach))
}

pub fn Color.is_yellow(self) -> Bool { @r > 190 and @g > 140 and @b < @r - 70 }

pub fn Color.is_red(self) -> Bool { @r > 190 and @g < 90 and @b < 70 }

pub fn Color.is_pink(self) -> Bool { @r > @g + 60 and @b > @g }

pub fn Color.is_white(self) -> Bool { min(@r, min(@g, @b)) > 225 }

pub fn Color.is_hot_pink(self) -> Bool { @r > 200 and @b > @g + 10 }

pub fn Color.is_rust(self) -> Bool { @r > 190 and 100 < @g < 140 and @b < 90 }
