// A site's menu while the clock runs. In case 7, a report rules out 27°N 142°E on Spring 25.
import random
import test_tabs { BoundingBox, BrowserTab, css, role, wait }
import ./chart/ocean { Ocean }
import ./helpers/case_7
import ./helpers/driving { choose, open_in_window, wait_for, watch }

with test_tabs

fn expect_no_move(tab: BrowserTab) {
  expect tab.has_text(css(".batches"), "3 batches left.") and tab.is_visible("5 left")
  expect tab.texts(css(".watchers span")) == case_7.watched
  expect tab.texts(css(".running")) == ["29 sites still in the running"]
  expect tab.count(css("dialog")) == 0 and tab.is_visible("Pause")
}

test "a click on an item that a report has just withdrawn does nothing" {
  set_time_limit(3m)
  (width, height) = each((1366, 768), (390, 800), (800, 390))
  tab = case_7.running_on("Spring 24", width, height)
  tab.click("27°N 142°E")
  tab.hover(each("Cross it off", "Try a theory"))
  wait_for(tab, "Spring 25, year 1")
  tab.pointer_down()
  tab.pointer_up()
  expect_no_move(tab)

  tab.press("escape")
  tab.click("27°N 142°E")
  expect tab.has_text(css(".alibi"), "Ruled out by 2 ducks at Eider Ness on Spring 25, year 1.")
  tab.click("Release test ducks")
  expect tab.has_text(css(".batches"), "2 batches left.")
}

test "nor does a key" {
  set_time_limit(2m)
  tab = case_7.running_on("Spring 24")
  tab.click("27°N 142°E")
  tab.focus(each("Cross it off", "Try a theory"))
  wait_for(tab, "Spring 25, year 1")
  tab.press(each("enter", "space"))
  expect_no_move(tab)
}

// What a click would be aimed at, anywhere in the open menu.
fn targets(tab: BrowserTab) -> (List<Text>, List<BoundingBox>) {
  (tab.texts(role(:menuitem)), tab.bounding_boxes(role(:menuitem)))
}

test "in any case and window, an open menu's items keep their words and places to the last day" {
  set_time_limit(5m)
  var rng = random.new(each(0..6))
  case_number = rng.between(1, 9999)
  ocean = Ocean(case_number)
  site = ocean.name_of(ocean.sites[rng.below(ocean.sites.size)])
  tab = open_in_window(case_number, rng.between(280, 1600), rng.between(280, 1600))
  watch(tab, rng.sample(ocean.beaches, 3).map(beach => beach.name))
  tab.click("Hurry")
  if rng.chance(0.5) { choose(tab, site, "Cross it off") }

  wait(500ms * rng.below(4))
  tab.press_in(site, "enter")
  at_first = targets(tab)
  while not tab.is_visible("0 days left") {
    wait(1s)
    expect targets(tab) == at_first
  }
}

test "so they do on a day that brings another tab's change of mind" {
  set_time_limit(2m)
  tab = case_7.running_on("Spring 24")
  tab.click("27°N 142°E")
  tab.hide()
  other = open_in_window(7, 1366, 768)
  choose(other, "27°N 142°E", "Cross it off")

  at_first = targets(tab)
  tab.show()
  wait_for(tab, "This case has moved on in another tab.")
  expect targets(tab) == at_first and tab.is_disabled("Cross it off")
}
