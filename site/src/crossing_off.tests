// Crossing sites off on the page, in case 7, whose ducks fell in at 5°N 133°E on Winter 14.
import test_tabs { BrowserTab, css, role, wait }
import ./helpers/case_7
import ./helpers/driving { choose, open_in_window, try_theory, wait_for, watch }

with test_tabs

fn take_the_case() -> BrowserTab {
  tab = open_in_window(7, 1366, 768)
  tab.click("Take the case")
  tab
}

fn expect_in_the_running(tab: BrowserTab, count: Int) {
  expect tab.texts(css(".running")) == ["{count} sites still in the running"]
}

fn expect_led_by(tab: BrowserTab, sites: [Str]) {
  expect tab.texts(css(".leads button")).join(", ") == sites.join(", ")
}

test "a site that's crossed off leaves the likeliest sites, over a reload and between tabs" {
  set_time_limit(2m)
  first = case_7.paused_on("Summer 7")
  expect_in_the_running(first, 21)
  expect_led_by(first, ["10°N 133°E", "12°N 136°E", "5°N 133°E"])
  expect first.texts(css(".leads b")) == ["16%", "15%", "12%"]

  choose(first, "10°N 133°E", "Cross it off")
  wait(2s)
  second = open_in_window(7, 390, 800)
  for tab in [first, second] {
    expect_in_the_running(tab, 20)
    expect_led_by(tab, ["12°N 136°E", "5°N 133°E", "10°N 139°E"])
    expect tab.texts(css(".leads b"))[..2] == ["15%", "12%"]
    expect tab.texts(css("time")) == ["Summer 7, year 1"] and tab.is_visible("Play")
    expect tab.is_visible("5 left") and tab.has_text(css(".batches"), "3 batches left.")
    expect tab.is_visible("45 of 66 sites ruled out")
  }

  choose(second, "10°N 133°E", "Put it back")
  if each(true, false) {
    first.reload()
  } else {
    // A tab that's behind catches up in place of its move, and doesn't bring the cross back.
    choose(first, "12°N 136°E", "Cross it off")
    expect first.is_visible("This case has moved on in another tab.")
  }

  for tab in [first, second] {
    expect_in_the_running(tab, 21)
    expect_led_by(tab, ["10°N 133°E", "12°N 136°E", "5°N 133°E"])
  }
}

test "the list keeps three to the end, and the last site is named, but not promised" {
  set_time_limit(3m)
  tab = case_7.paused_on("Summer 7")
  for left in reverse 2..=21 {
    expect_in_the_running(tab, left)
    likeliest = tab.texts(css(".leads button"))
    expect likeliest.size == min(left, 3)
    choose(tab, likeliest[0], "Cross it off")
  }

  [last] = tab.texts(css(".leads button")) else panic("one site is left")
  expect tab.texts(css(".running")) == ["Only {last} is in the running. Make it your guess?"]
  expect tab.texts(css(".leads b")) == ["Under 1%"]

  choose(tab, "Show {last}", "Cross it off")
  expect tab.texts(css(".running")) == ["No site is in the running. Put one back?"]
  expect_led_by(tab, [])
  choose(tab, "5°N 133°E", "They fell in here")
  expect tab.is_visible("Spot on!")
}

test "crossing off and putting back leave the clock running, and are offered once the days run out" {
  set_time_limit(2m)
  tab = take_the_case()
  tab.click("Play")
  tab.click("Hurry")
  for days_left in ["180 days left", "0 days left"] {
    wait_for(tab, days_left)
    for (item, tip) in [("Cross it off", "2% · Crossed off"), ("Put it back", "2%")] {
      choose(tab, "17°N 159°E", item)
      expect tab.attribute("17°N 159°E", "data-tip") == tip
      expect tab.is_visible("Pause") and tab.attribute("Hurry", "aria-pressed") == "true"
    }
  }
}

test "a site that's crossed off can still have a theory, and the guess" {
  set_time_limit(2m)
  tab = case_7.paused_on("Summer 7")
  choose(tab, "10°N 133°E", "Cross it off")
  try_theory(tab, "10°N 133°E", 1)
  expect tab.has_text(css(".theories"), "Fails at Gull Sands on Spring 19, year 1")
  expect_in_the_running(tab, 20)
  choose(tab, "10°N 133°E", "They fell in here")
  expect tab.has_text(css(".verdict"), "You were 296 miles out")
  expect tab.is_visible("That earned 602 points, less 10 for 1 theory.")
  expect tab.texts(css(".score b")) == ["592 points"]
}

test "a site that's crossed off and then ruled out only leaves the running once" {
  set_time_limit(2m)
  tab = take_the_case()
  for site in ["27°N 142°E", "8°N 127°E"] { choose(tab, site, "Cross it off") }
  expect_in_the_running(tab, 64)
  watch(tab, case_7.watched)
  for (day, count) in [(24, 64), (25, 28), (29, 21)] {
    wait_for(tab, "Spring {day}, year 1")
    expect_in_the_running(tab, count)
  }
}

test "crossing off is free, and the next case has nothing crossed off" {
  set_time_limit(2m)
  tab = take_the_case()
  for item in ["Cross it off", "Put it back", "Cross it off"] { choose(tab, "17°N 159°E", item) }
  expect tab.count(css(".site[data-tip$=off]")) == 1
  choose(tab, "5°N 133°E", "They fell in here")
  expect tab.texts(css(".score b")) == ["1,000 points"]
  tab.click("Next case")
  expect tab.count(css(".site[data-tip$=off]")) == 0
  expect_in_the_running(tab, 66)
  expect_led_by(tab, [])
}
