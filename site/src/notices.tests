// The notices that come and go, and the parts of the logbook that have to stay in sight.
import test_tabs { BrowserTab, css }
import ./looking { open_in_window, wait_for, watch }

with test_tabs

fn expect_clear_of_notices(tab: BrowserTab, targets: Str) {
  notices = tab.bounding_boxes(css(".toasts, .toast"))
  expect tab.bounding_boxes(targets).filter(box => notices.any(notice => notice.overlaps(box)))
    == []
}

test "on a phone, the likeliest sites can be read and tapped while notices show" {
  set_time_limit(3m)
  (width, height) = each((390, 800), (800, 390))
  tab = open_in_window(7, width, height)
  watch(tab, ["Teal Haven", "Gull Sands", "Eider Ness"])
  wait_for(tab, "Spring 30, year 1")
  tab.click("Pause")
  expect tab.texts(css(".leads button")) == ["33°N 147°E", "37°N 147°E", "20°N 158°E"]
  expect tab.texts(css(".leads b")) == ["11%", "10%", "10%"]
  for target in [css(".leads li"), css("time"), "Play"] { expect_clear_of_notices(tab, target) }

  for site in tab.texts(css(".leads button")) {
    tab.tap("Show {site}")
    expect tab.has_text(css(".site-name"), site)
    tab.press("escape")
  }

  for beach in ["Eider Ness", "Gull Sands"] { expect tab.is_visible("Ducks ashore at {beach}!") }
}
