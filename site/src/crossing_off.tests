// Crossing sites off on the page, in case 7, whose ducks fell in at 5°N 133°E on Winter 14.
import test_tabs { BrowserTab, css, role, wait }
import ./looking { open_at_summer_7, open_in_window, try_theory, wait_for, watch }

with test_tabs

fn choose(tab: BrowserTab, site: Str, item: Str) {
  tab.click(site)
  tab.click(item)
}

fn menu_of(tab: BrowserTab, site: Str) -> List<Text> {
  tab.click(site)
  items = tab.texts(role(:menuitem))
  tab.press("escape")
  items
}

fn take_the_case() -> BrowserTab {
  tab = open_in_window(7, 1366, 768)
  tab.click("Take the case")
  tab
}

test "a site's menu offers to cross it off and then to put it back, and all else that it did" {
  set_time_limit(2m)
  tab = open_at_summer_7()
  logbook = tab.texts(css(".logbook"))
  expect menu_of(tab, "10°N 133°E")
    == ["Release test ducks", "Try a theory", "Cross it off", "They fell in here"]

  choose(tab, "10°N 133°E", "Cross it off")
  expect tab.attribute("10°N 133°E", "data-tip") == "16% · Crossed off"
  expect menu_of(tab, "10°N 133°E")
    == ["Release test ducks", "Try a theory", "Put it back", "They fell in here"]

  choose(tab, "10°N 133°E", "Put it back")
  wait(2s)
  expect tab.attribute("10°N 133°E", "data-tip") == "16%" and tab.texts(css(".logbook")) == logbook

  choose(tab, "10°N 133°E", "Cross it off")
  choose(tab, "10°N 133°E", "Release test ducks")
  expect tab.has_text(css(".batches"), "afloat from 10°N 133°E")
}

test "neither stops a clock that's running, and both are offered once the days have run out" {
  set_time_limit(2m)
  tab = take_the_case()
  tab.click("Play")
  tab.click("Hurry")
  for days_left in ["180 days left", "0 days left"] {
    wait_for(tab, days_left)
    for (item, tip) in [("Cross it off", "2% · Crossed off"), ("Put it back", "2%")] {
      choose(tab, "17°N 159°E", item)
      expect tab.attribute("17°N 159°E", "data-tip") == tip
      expect tab.is_visible("Pause") and tab.attribute("Hurry", "aria-pressed") == "true"
    }
  }
}

test "a site that's crossed off can still have a theory, and the guess" {
  set_time_limit(2m)
  tab = open_at_summer_7()
  choose(tab, "10°N 133°E", "Cross it off")
  try_theory(tab, "10°N 133°E", 1)
  expect tab.has_text(css(".theories"), "Fails at Gull Sands on Spring 19, year 1")
  choose(tab, "10°N 133°E", "They fell in here")
  expect tab.has_text(css(".verdict"), "You were 296 miles out")
  expect tab.is_visible("That earned 602 points, less 10 for 1 theory.")
  expect tab.texts(css(".score b")) == ["592 points"]
}

test "once a report rules it out, it's like any other that's ruled out" {
  set_time_limit(2m)
  tab = take_the_case()
  for site in ["27°N 142°E", "8°N 127°E"] { choose(tab, site, "Cross it off") }
  watch(tab, ["Teal Haven", "Gull Sands", "Eider Ness"])
  wait_for(tab, "Spring 29, year 1")
  for _ in 0..2 {
    for site in ["27°N 142°E", "8°N 127°E"] {
      expect menu_of(tab, site) == ["Release test ducks", "They fell in here"]
      expect tab.attribute(site, "data-tip") == "Ruled out"
    }

    tab.reload()
  }

  tab.click("8°N 127°E")
  expect tab.has_text(css(".alibi"), "Ruled out by 5 ducks at Gull Sands on Spring 29, year 1.")
}

test "it's free, and the next case has nothing crossed off" {
  set_time_limit(2m)
  tab = take_the_case()
  for item in ["Cross it off", "Put it back", "Cross it off"] { choose(tab, "17°N 159°E", item) }
  expect tab.count(css(".site[data-tip$=off]")) == 1
  choose(tab, "5°N 133°E", "They fell in here")
  expect tab.texts(css(".score b")) == ["1,000 points"]
  tab.click("Next case")
  expect tab.count(css(".site")) == 66 and tab.count(css(".site[data-tip$=off]")) == 0
}
