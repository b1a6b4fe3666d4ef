// When a watcher can be posted on the page, in case 7.
import test_tabs { css, open_blank_tab }
import ./helpers/case_7
import ./helpers/driving { choose, try_theory, wait_for }

with test_tabs

test "once the days have run out, a click on a beach posts and recalls nobody" {
  set_time_limit(2m)
  tab = case_7.with_watchers()
  tab.click("Hurry")
  wait_for(tab, "0 days left")
  try_theory(tab, "5°N 133°E", 14)
  for beach in ["Drake's Rest", "Gull Sands"] {
    tab.hover("Watch {beach}")
    tab.pointer_down()
    tab.pointer_up()
    expect tab.texts(css(".watchers span")) == case_7.watched
    expect tab.count(css(".graph")) == 3
  }

  choose(tab, "5°N 133°E", "They fell in here")
  expect tab.is_visible("490 points")
}

test "a saved search with a posting after the last day reopens, with no finding for that beach" {
  set_time_limit(2m)
  tab = open_blank_tab()
  tab.store(
    :local,
    "case 7",
    `{"entries":[{"move":"begin_search"},{"move":{"toggle_watcher":283}},`
      + `{"move":{"toggle_watcher":299}},{"move":{"toggle_watcher":315}},`
      + `"day",`.repeat(180)
      + `{"move":{"try_theory":[179,13]}},{"move":{"toggle_watcher":311}},{"guess":179}]}`,
  )

  tab.visit("/?case=7")
  expect tab.is_visible("490 points") and tab.texts(css(".theories small")) == ["Fits so far"]
  expect tab.texts(css(`.graph[aria-label="Drake's Rest"] p`)) == ["No reports yet"]
}
