// The notices that come and go, and the parts of the logbook that have to stay in sight.
import random
import test_tabs { BrowserTab, css, wait }
import ./helpers/case_7
import ./helpers/driving { choose, open_in_window, watch }

with test_tabs

fn expect_clear_of_notices(tab: BrowserTab, targets: Str) {
  notices = tab.bounding_boxes(css(".toasts, .toast"))
  expect tab.bounding_boxes(targets).filter(box => notices.any(notice => notice.overlaps(box)))
    == []
}

test "on a phone, the likeliest sites can be read and tapped while notices show" {
  set_time_limit(3m)
  (width, height) = each((390, 800), (800, 390))
  tab = case_7.paused_on("Spring 30", width, height)
  expect tab.texts(css(".leads button")) == ["33°N 147°E", "37°N 147°E", "20°N 158°E"]
  expect tab.texts(css(".leads b")) == ["11%", "10%", "10%"]
  for target in [css(".leads li"), css("time"), "Play"] { expect_clear_of_notices(tab, target) }

  for site in tab.texts(css(".leads button")) {
    tab.tap("Show {site}")
    expect tab.has_text(css(".site-name"), site)
    tab.press("escape")
  }

  for beach in ["Eider Ness", "Gull Sands"] { expect tab.is_visible("Ducks ashore at {beach}!") }
}

// Three show at most. A tab that keeps falling behind gets them at once, with the longest words.
fn with_notices(count: Int, width: Int, height: Int) -> BrowserTab {
  ahead = open_in_window(7, 1366, 768)
  ahead.click("Take the case")
  choose(ahead, "5°N 133°E", "Cross it off")
  tab = open_in_window(7, width, height)
  for _ in 0..count {
    watch(ahead, ["Cold Tap"])
    tab.press_in("Watch Gull Sands", "enter")
  }

  expect tab.count(css(".toast")) == min(count, 3) and tab.count(css(".leads button")) == 3
  tab
}

test "in any window, however many show and however it's scrolled, no notice covers what must stay in sight" {
  set_time_limit(5m)
  k = each(0..16)
  var rng = random.new(k)
  (width, height) = [(320, 568), (568, 320), (1366, 650), (280, 280)].get(k)
    else (rng.between(280, 1600), rng.between(280, 1000))
  tab = with_notices(if k < 8 { 4 } else { rng.between(1, 3) }, width, height)
  for distance in [0.0, 100.0, 100.0, 100.0, 5000.0] {
    tab.scroll_by(css("time"), 0.0, distance)
    wait(500ms)
    expect_clear_of_notices(tab, css(".clock, .likeliest"))
  }

  // Each can still be read whole, and closed.
  expect not tab.overflows_horizontally(css(".toast, .toast *"))
  for notice in tab.bounding_boxes(css(".toast")) {
    expect 0.0 <= notice.x and notice.x + notice.width <= F64(width)
    expect 0.0 <= notice.y and notice.y + notice.height <= F64(height)
  }

  for _ in 0..tab.count("Dismiss") { tab.tap(css(".toasts > :first-child button")) }
  expect tab.count(css(".toast")) == 0
}
