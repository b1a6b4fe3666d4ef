// Opens the page at any case, and works its controls as a player would.
import test_tabs { BrowserTab, becomes_true, open_blank_tab }

// Tabs share their storage unless they name different browsers.
pub fn open_in_window(
  case_number: Int,
  width: Int,
  height: Int,
  browser: Str = "tab",
) -> BrowserTab {
  tab = open_blank_tab(browser: browser)
  tab.set_frame_rate(4)
  tab.resize(width, height)
  tab.visit("/?case={case_number}")
  tab
}

// Its frames come often enough for a wait to be timed to the day, even on a hurried clock.
pub fn open_without_gpu(case_number: Int, browser: Str = "tab") -> BrowserTab {
  tab = open_blank_tab(browser: browser)
  tab.set_frame_rate(20)
  tab.visit("/?case={case_number}")
  tab
}

pub fn watch(tab: BrowserTab, beaches: [Text]) {
  for beach in beaches { tab.click("Watch {beach}") }
}

// Opens a site's menu, and chooses one of its items.
pub fn choose(tab: BrowserTab, site: Str, item: Str) {
  tab.click(site)
  tab.click(item)
}

// `day` is a day of winter, from 1 to 14.
pub fn try_theory(tab: BrowserTab, site: Str, day: Int) {
  choose(tab, site, "Try a theory")
  tab.click("Winter {day}")
  tab.click("Try it")
}

pub fn wait_for(tab: BrowserTab, words: Str) {
  expect becomes_true(2m, () => tab.is_visible(words))
}

// How long the search's clock takes to pass these days, at 400ms each. Half a day is added, so that
// a frame more or less doesn't change the date.
pub fn time_to_search(days: Int) -> Duration { 400ms * days + 200ms }
