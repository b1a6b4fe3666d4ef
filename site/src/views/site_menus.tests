// In case 7, a report rules out 27°N 142°E on Spring 25, and another 8°N 127°E on Spring 29.
import random
import test_tabs { BoundingBox, BrowserTab, css, role, wait }
import ../chart/ocean { Ocean }
import ../helpers/case_7
import ../helpers/driving { choose, open_in_window, wait_for, watch }

with test_tabs

fn menu_of(tab: BrowserTab, site: Str) -> List<Text> {
  tab.click(site)
  items = tab.texts(role(:menuitem))
  tab.press("escape")
  items
}

test "a site's menu offers to cross it off and then to put it back, and all else that it did" {
  set_time_limit(2m)
  tab = case_7.paused_on("Summer 7")
  logbook = tab.texts(css(".logbook"))
  expect menu_of(tab, "10°N 133°E")
    == ["Release test ducks", "Try a theory", "Cross it off", "They fell in here"]

  choose(tab, "10°N 133°E", "Cross it off")
  expect tab.attribute("10°N 133°E", "data-tip") == "16% · Crossed off"
  expect menu_of(tab, "10°N 133°E")
    == ["Release test ducks", "Try a theory", "Put it back", "They fell in here"]

  choose(tab, "10°N 133°E", "Put it back")
  wait(2s)
  expect tab.attribute("10°N 133°E", "data-tip") == "16%" and tab.texts(css(".logbook")) == logbook

  choose(tab, "10°N 133°E", "Cross it off")
  choose(tab, "10°N 133°E", "Release test ducks")
  expect tab.has_text(css(".batches"), "afloat from 10°N 133°E")
}

test "a ruled-out site's menu names the first report that it couldn't have sent in time" {
  set_time_limit(2m)
  tab = case_7.paused_on("Summer 7")
  for (site, report) in [
    ("8°N 127°E", "5 ducks at Gull Sands on Spring 29"),
    ("27°N 142°E", "2 ducks at Eider Ness on Spring 25"),
  ] {
    tab.click(site)
    expect tab.has_text(css(".alibi"), "Ruled out by {report}, year 1.")
    expect not tab.is_visible("Try a theory")
    tab.press("escape")
  }

  tab.click("10°N 133°E")
  expect tab.is_visible("Try a theory") and tab.count(css(".alibi")) == 0
}

test "once a report rules out a site that's crossed off, its menu is like any ruled-out site's" {
  set_time_limit(2m)
  tab = open_in_window(7, 1366, 768)
  tab.click("Take the case")
  for site in ["27°N 142°E", "8°N 127°E"] { choose(tab, site, "Cross it off") }
  watch(tab, case_7.watched)
  wait_for(tab, "Spring 29, year 1")
  for _ in 0..2 {
    for site in ["27°N 142°E", "8°N 127°E"] {
      expect menu_of(tab, site) == ["Release test ducks", "They fell in here"]
      expect tab.attribute(site, "data-tip") == "Ruled out"
    }

    tab.reload()
  }

  tab.click("8°N 127°E")
  expect tab.has_text(css(".alibi"), "Ruled out by 5 ducks at Gull Sands on Spring 29, year 1.")
}

// ## While the clock runs

fn expect_no_move(tab: BrowserTab) {
  expect tab.has_text(css(".batches"), "3 batches left.") and tab.is_visible("5 left")
  expect tab.texts(css(".watchers span")) == case_7.watched
  expect tab.texts(css(".running")) == ["29 sites still in the running"]
  expect tab.count(css("dialog")) == 0 and tab.is_visible("Pause")
}

test "a click on an item that a report has just withdrawn does nothing" {
  set_time_limit(3m)
  (width, height) = each((1366, 768), (390, 800), (800, 390))
  tab = case_7.running_on("Spring 24", width, height)
  tab.click("27°N 142°E")
  tab.hover(each("Cross it off", "Try a theory"))
  wait_for(tab, "Spring 25, year 1")
  tab.pointer_down()
  tab.pointer_up()
  expect_no_move(tab)

  tab.press("escape")
  tab.click("27°N 142°E")
  expect tab.has_text(css(".alibi"), "Ruled out by 2 ducks at Eider Ness on Spring 25, year 1.")
  tab.click("Release test ducks")
  expect tab.has_text(css(".batches"), "2 batches left.")
}

test "a key that's pressed on an item that a report has just withdrawn does nothing" {
  set_time_limit(2m)
  tab = case_7.running_on("Spring 24")
  tab.click("27°N 142°E")
  tab.focus(each("Cross it off", "Try a theory"))
  wait_for(tab, "Spring 25, year 1")
  tab.press(each("enter", "space"))
  expect_no_move(tab)
}

// What a click would be aimed at, anywhere in the open menu.
fn targets(tab: BrowserTab) -> (List<Text>, List<BoundingBox>) {
  (tab.texts(role(:menuitem)), tab.bounding_boxes(role(:menuitem)))
}

test "in any case and window, an open menu's items keep their words and places to the last day" {
  set_time_limit(5m)
  var rng = random.new(each(0..6))
  case_number = rng.between(1, 9999)
  ocean = Ocean(case_number)
  site = ocean.name_of(ocean.sites[rng.below(ocean.sites.size)])
  tab = open_in_window(case_number, rng.between(280, 1600), rng.between(280, 1600))
  watch(tab, rng.sample(ocean.beaches, 3).map(beach => beach.name))
  tab.click("Hurry")
  if rng.chance(0.5) { choose(tab, site, "Cross it off") }

  wait(500ms * rng.below(4))
  tab.press_in(site, "enter")
  at_first = targets(tab)
  while not tab.is_visible("0 days left") {
    wait(1s)
    expect targets(tab) == at_first
  }
}

test "an open menu's items keep their words and places when another tab crosses its site off" {
  set_time_limit(2m)
  tab = case_7.running_on("Spring 24")
  tab.click("27°N 142°E")
  tab.hide()
  other = open_in_window(7, 1366, 768)
  choose(other, "27°N 142°E", "Cross it off")

  at_first = targets(tab)
  tab.show()
  wait_for(tab, "This case has moved on in another tab.")
  expect targets(tab) == at_first and tab.is_disabled("Cross it off")
}
