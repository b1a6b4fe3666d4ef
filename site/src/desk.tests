// What the browser keeps of each case, as a player would find it.
import test_tabs { BrowserTab, css, wait }
import ./looking { open_in_window, wait_for, watch }

with test_tabs

fn choose(tab: BrowserTab, site: Str, item: Str) {
  tab.click(site)
  tab.click(item)
}

// It leaves the clock running.
fn search_case_7(width: Int = 1366, height: Int = 768) -> BrowserTab {
  tab = open_in_window(7, width, height)
  tab.click("Take the case")
  watch(tab, ["Teal Haven", "Gull Sands", "Eider Ness"])
  choose(tab, "33°N 147°E", "Release test ducks")
  wait_for(tab, "128 days left")
  tab
}

fn expect_case_7_as_it_was_left(tab: BrowserTab) {
  wait(1s)
  expect tab.is_visible("Case 7") and tab.is_visible("Play") and tab.is_visible("128 days left")
  expect tab.texts(css("time")) == ["Summer 7, year 1"]
  expect tab.texts(css(".watchers span")) == ["Teal Haven", "Gull Sands", "Eider Ness"]
  expect tab.texts(css(".watchers b")) == ["0", "981", "833"]
  expect tab.is_visible("45 of 66 sites ruled out")
  expect (tab.texts(css(".leads button"))[0], tab.texts(css(".leads b"))[0])
    == ("10°N 133°E", "16%")
  expect tab.has_text(css(".batches"), "408 afloat from 33°N 147°E")
  expect tab.has_text(css(".batches"), "2 batches left.")
  expect not tab.has_text(css("main"), "Ducks ashore")
}

test "a search reopens paused where it was, and goes on just as it would have" {
  set_time_limit(2m)
  tab = search_case_7()
  expect tab.has_text(css("main"), "Ducks ashore")
  if each(true, false) {
    tab.reload()
    expect_case_7_as_it_was_left(tab)
    tab.click("Play")
  }

  watch(tab, ["Drake's Rest"])
  wait_for(tab, "108 days left")
  expect tab.texts(css(".watchers span")) == ["Gull Sands", "Eider Ness", "Drake's Rest"]
  expect tab.texts(css(".watchers b")) == ["3,153", "1,024", "754"]
  expect tab.has_text(css(".batches"), "377 afloat")
  choose(tab, "10°N 133°E", "They fell in here")
  expect tab.has_text(css(".verdict"), "You were 296 miles out after 72 days.")
  expect tab.is_visible("563 points")
}
