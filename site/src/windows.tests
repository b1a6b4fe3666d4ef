// A link shares a puzzle, so these play one case in windows of different shapes.
import random
import test_tabs { BrowserTab, css }
import ./helpers/case_7
import ./helpers/driving { open_in_window, wait_for }

with test_tabs

test "case 7 is the same puzzle on a laptop and on a phone" {
  set_time_limit(2m)
  (width, height) = each((1366, 768), (390, 800))
  tab = case_7.with_watchers(width, height)
  wait_for(tab, "128 days left")
  expect tab.texts(css(".watchers b")) == ["0", "981", "833"]
}

// All that the page says after a short search, and then its verdict. The moves are chosen by the
// names on the page, and made by keyboard, so they don't depend on where anything is drawn.
fn read_through(tab: BrowserTab, site: Int) -> List<Text> {
  beaches = tab.texts(css(".beach i"))
  for beach in beaches[..3] { tab.press_in("Watch {beach}", "enter") }
  wait_for(tab, "177 days left")
  tab.click("Pause")

  var words: List<Text> = [tab.screen()]
  for k in beaches.size + 1..=tab.count(css(".pin")) {
    for name in ["aria-label", "data-tip"] {
      words.push(tab.attribute(css(".pin:nth-child({k}) .site"), name) else "")
    }
  }

  tab.press_in(css(".pin:nth-child({beaches.size + 1 + site}) .site"), "enter")
  tab.click("They fell in here")
  words.extend(tab.texts(css(".verdict")))
  tab.close()
  words
}

// Each run takes seconds, so this draws a dozen cases for itself.
test "any case has the same names, reports, shading and score in any window as on a laptop" {
  set_time_limit(5m)
  var rng = random.new(each(0..12))
  (case_number, site) = (rng.between(1, 9999), rng.below(50))
  (width, height) = (rng.between(280, 1600), rng.between(280, 1600))
  expect read_through(open_in_window(case_number, width, height, browser: "other"), site)
    == read_through(open_in_window(case_number, 1366, 768), site)
}
