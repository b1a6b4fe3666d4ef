// A site's tooltip while the clock runs.
import random
import test_tabs { BrowserTab, css, role, wait }
import ../helpers/case_3
import ../helpers/case_7
import ../helpers/driving { choose, open_in_window, wait_for, watch }

with test_tabs

test "a tooltip follows its site's chance while the pointer rests there" {
  set_time_limit(2m)
  tab = case_7.running_on("Spring 20")
  tab.hover("27°N 142°E")
  for (day, tip) in [(21, "3%"), (23, "3%"), (24, "4%"), (25, "Ruled out"), (30, "Ruled out")] {
    wait_for(tab, "Spring {day}, year 1")
    expect tab.texts(role(:tooltip)) == [tip]
  }
}

test "on any site, by pointer or keyboard, a tooltip says each day what the game says of that site" {
  set_time_limit(5m)
  var rng = random.new(each(0..4)), game = case_3.searched_for(0)
  k = rng.below(game.ocean.sites.size)
  site = game.ocean.name_of(game.ocean.sites[k])
  tab = open_in_window(3, 1366, 768)
  watch(tab, case_3.watched())
  if rng.chance(0.5) {
    choose(tab, site, "Cross it off")
    game.cross_off(copy game.ocean.sites[k])
  }

  if each(true, false) { tab.hover(site) } else { tab_to(tab, site) }
  for days in 1..=20 {
    wait_for(tab, "{180 - days} days left")
    game.pass_a_day()
    lead = game.leads()[k]
    expect tab.texts(role(:tooltip))
      == [lead.summary() + if lead.is_crossed_off { " · Crossed off" } else { "" }]
  }
}

fn tab_to(tab: BrowserTab, target: Str) {
  tab.press_in(target, "shift+tab")
  tab.press("tab")
}

test "a tooltip waits for the pointer to rest, and goes when it leaves, or at a press or a key" {
  set_time_limit(2m)
  (target, tip) = each<(Text, Str)>(("27°N 142°E", "2%"), (role(:button, "Hurry"), "Hurry"))
  tab = open_in_window(7, 1366, 768)
  tab.click("Take the case")
  tab.hover(target)
  wait(200ms)
  expect not tab.is_visible(role(:tooltip))
  wait(200ms)
  expect tab.texts(role(:tooltip)) == [tip]
  described_by = tab.attribute(target, "aria-describedby") else panic("it has no description")
  expect tab.texts(css("#{described_by}")) == [tip]

  match each("leave", "press", "key") {
    "leave" => tab.hover(css("h1"))
    "press" => tab.click(target)
    else => tab.press("escape")
  }

  wait(1s)
  expect not tab.is_visible(role(:tooltip)) and tab.attribute(target, "aria-describedby") is none
}

test "one tooltip shows at a time, and the pointer can move onto it" {
  set_time_limit(2m)
  tab = case_7.paused_on("Summer 7")
  tab.hover("27°N 142°E")
  wait(400ms)
  tab.hover("10°N 133°E")
  expect tab.texts(role(:tooltip)) == ["16%"]
  (site, tip) = (tab.bounding_box("10°N 133°E"), tab.bounding_box(role(:tooltip)))
  expect (tip.x + tip.width / 2.0 - site.x - site.width / 2.0).abs() < 1.0
  tab.hover(role(:tooltip))
  wait(1s)
  expect tab.texts(role(:tooltip)) == ["16%"]
}

test "a finger brings no tooltip" {
  set_time_limit(2m)
  tab = open_in_window(7, 390, 800)
  tab.click("Take the case")
  tab.tap(each("27°N 142°E", "Hurry"))
  wait(1s)
  expect not tab.is_visible(role(:tooltip))
}
