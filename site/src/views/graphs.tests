import test_tabs { BrowserTab, css, open_blank_tab, wait }
import ../helpers/case_7
import ../helpers/driving { choose, open_in_window, try_theory, wait_for, watch }
import ../rules/deduction { Report }

with test_tabs

fn part_of(beach: Str, selector: Str) -> Text { css(".graph[aria-label=\"{beach}\"] {selector}") }

fn readings(tab: BrowserTab) -> List<Text> { tab.texts(css(".reading p")) }

// On Summer 7, a graph has the 60 days from Winter 16 across it. Spring 29 is the 44th.
fn spring_29(tab: BrowserTab) -> F64 { tab.bounding_box("Day at Gull Sands").width * 43.5 / 60.0 }

test "each graph gives its total and its busiest day, with dates and a scale" {
  set_time_limit(2m)
  tab = case_7.paused_on("Summer 7")
  expect tab.texts(css("figcaption")) == case_7.watched
  expect tab.texts(css(".total")) == [
    "Reports: 0, with no busiest day",
    "Reports: 981, busiest Summer 7, year 1 (242)",
    "Reports: 833, busiest Summer 5, year 1 (115)",
  ]
  expect tab.texts(part_of("Gull Sands", ".dates span")) == ["Spring 1", "Spring 16", "Summer 1"]
  expect tab.texts(part_of("Gull Sands", ".scale span")) == ["300 ducks", "150", "0"]

  // Summer 7's bar is as tall as the scale says, and stands six days after Summer 1's label.
  plot = tab.bounding_box("Day at Gull Sands")
  bar = tab.bounding_box(part_of("Gull Sands", "rect:last-of-type"))
  label = tab.bounding_box(part_of("Gull Sands", ".dates span:last-child"))
  expect (bar.height / plot.height * 300.0 - 242.0).abs() < 3.0
  expect ((bar.x + bar.width / 2.0 - label.x - label.width / 2.0) / bar.width - 6.0).abs() < 0.2
  expect plot.width == tab.bounding_box(css(".year")).width
}

test "any day can be read by pointer, finger or keyboard" {
  set_time_limit(2m)
  (way, width, height) = each(("pointer", 1366, 768), ("finger", 390, 800), ("keys", 1366, 768))
  tab = case_7.paused_on("Summer 7", width, height)
  wait(10s)  // The notices go.
  expect readings(tab)[1] == "Summer 7, year 1: 242 counted"
  match way {
    "pointer" => tab.point_at("Day at Gull Sands", spring_29(tab), 40.0)
    "finger" => {
      tab.finger_down("Day at Gull Sands", spring_29(tab) - 6.0, 40.0)
      tab.finger_up()
      for step in ["after", "after", "before"] { tab.tap("Day {step} at Gull Sands") }
    }
    else => for key in ["home", "left", "end", "right", "pagedown", "right", "right"] {
      tab.press_in("Day at Gull Sands", key)
    }
  }

  expect readings(tab) == [0, 5, 46].map(ducks => "Spring 29, year 1: {ducks} counted")
}

test "a graph stays when its watcher moves, tells unwatched days from empty ones, and outlasts the guess" {
  set_time_limit(2m)
  tab = case_7.paused_on("Summer 7", 390, 800)
  tab.reload()
  watch(tab, ["Drake's Rest"])
  tab.click("Play")
  wait_for(tab, "108 days left")
  tab.click("Pause")
  if each(false, true) {
    tab.press_in("5°N 133°E", "enter")
    tab.click("They fell in here")
  }

  expect tab.texts(css("figcaption")) == ["Teal Haven", "Gull Sands", "Eider Ness", "Drake's Rest"]
  for _ in 0..2 { tab.press_in("Day at Teal Haven", "pagedown") }
  expect (readings(tab)[0], readings(tab)[3])
    == ("Summer 7, year 1: 0 counted", "Summer 7, year 1: unwatched")
  tab.press("right")
  expect readings(tab)[0] == "Summer 8, year 1: unwatched"

  // Of the 72 days that have passed, all but the first 52 are left hatched.
  (past, watched) = (
    tab.bounding_box(part_of("Teal Haven", ".unwatched")),
    tab.bounding_box(part_of("Teal Haven", ".watched")),
  )
  expect (watched.x - past.x).abs() < 0.5 and (watched.width / past.width * 72.0 - 52.0).abs() < 0.2
  expect not tab.overflows_horizontally(css(".logbook"))
}

test "a graph waits for its first report, and goes if its watcher is recalled before that" {
  tab = open_in_window(7, 1366, 768)
  watch(tab, ["Gull Sands"])
  expect readings(tab) == ["No reports yet"]
  watch(tab, ["Gull Sands"])
  expect tab.count(css(".graph")) == 0
}

fn predictions(tab: BrowserTab) -> List<Text> { tab.texts(css(".total:has(.predicted)")) }

test "the newest theory is laid over the graphs, with its figures, and is seen to run early" {
  set_time_limit(2m)
  tab = case_7.paused_on("Summer 7")
  expect tab.count(css(".outline")) == 0
  try_theory(tab, "10°N 133°E", 1)
  expect predictions(tab) == [
    "Theory 1: 0, with no busiest day",
    "Theory 1: 2,756, busiest Summer 1, year 1 (368)",
    "Theory 1: 1,049, busiest Spring 29, year 1 (122)",
  ]
  expect tab.texts(css(".timing"))[..2]
    == ["No ducks, just as it predicts", "First ducks 10 days early, busiest day 6 days early"]

  // The scale makes room for the theory's peak.
  plot = tab.bounding_box("Day at Gull Sands")
  expect tab.texts(part_of("Gull Sands", ".scale span"))[0] == "400 ducks"
  peak = tab.bounding_box(part_of("Gull Sands", "path.predicted")).height
  expect (peak / plot.height * 400.0 - 368.0).abs() < 3.0
  tab.point_at("Day at Gull Sands", plot.width * 33.5 / 60.0, 40.0)
  expect readings(tab)[1] == "Spring 19, year 1: 0 counted, 1 predicted"

  try_theory(tab, "5°N 133°E", 8)
  expect predictions(tab).map(words => words.cut_text(", ").0)
    == ["Theory 2: 0", "Theory 2: 2,428", "Theory 2: 1,654"]
}

test "another theory can be chosen, before or after the guess, and predicts only what was watched" {
  set_time_limit(2m)
  tab = case_7.paused_on("Summer 7")
  try_theory(tab, "10°N 133°E", 1)
  try_theory(tab, "5°N 133°E", 8)
  tab.click("Lay theory 1 over the graphs")
  try_theory(tab, "5°N 133°E", 14)
  expect tab.has_text(css(".key"), "Theory 3") and tab.is_checked("Lay theory 3 over the graphs")
  expect predictions(tab).map(words => words.cut_text(", ").0)
    == ["Theory 3: 0", "Theory 3: 981", "Theory 3: 833"]

  tab.resize(390, 800)
  tab.reload()
  watch(tab, ["Drake's Rest"])
  tab.click("Play")
  wait_for(tab, "108 days left")
  tab.click("Pause")
  expect predictions(tab)[3].starts_with("Theory 3: 754, ")
  expect tab.texts(css(".timing"))[3] == "First ducks on time, busiest day on time"
  if each(false, true) { choose(tab, "5°N 133°E", "They fell in here") }

  tab.click("Lay theory 1 over the graphs")
  expect predictions(tab)[1].starts_with("Theory 1: 3,004, ")
  expect predictions(tab)[3] == "Theory 1: 516, busiest Summer 27, year 1 (97)"
  expect readings(tab)[0] == "Summer 27, year 1: unwatched"
  for beach in ["Teal Haven", "Drake's Rest"] {
    (line, watched) =
      (tab.bounding_box(part_of(beach, ".outline")), tab.bounding_box(part_of(beach, ".watched")))
    expect (line.x - watched.x).abs() < 1.0 and (line.width - watched.width).abs() < 1.0
  }
}

test "a graph says so when a theory predicts none of the ducks that were counted" {
  set_time_limit(2m)
  tab = case_7.paused_on("Summer 7")
  try_theory(tab, "42°N 142°E", 14)
  expect tab.texts(css(".theories small"))
    == ["Fails at Eider Ness on Spring 25, year 1, with 2 counted and 0 predicted."]
  for beach in ["Gull Sands", "Eider Ness"] {
    expect tab.texts(part_of(beach, ".timing")) == ["It predicts none of these ducks"]
  }
}

test "a graph says so when a theory predicts ducks where none were counted" {
  set_time_limit(2m)
  tab = case_7.paused_on("Spring 1")
  try_theory(tab, "17°N 159°E", 1)
  expect tab.texts(css(".theories small"))
    == ["Fails at Gull Sands on Winter 17, year 1, with 0 counted and 38 predicted."]
  expect predictions(tab)[1] == "Theory 1: 3,975, busiest Winter 20, year 1 (593)"
  expect tab.texts(part_of("Gull Sands", ".timing")) == ["It predicts ducks, but none were counted"]
}

fn expect_nothing_said_of(tab: BrowserTab, beach: Str) {
  expect tab.texts(part_of(beach, ":is(.reading p, .total, .timing)")) == ["No reports yet"]
}

test "a beach that has never reported has no total and no finding, in the search or the replay" {
  set_time_limit(2m)
  tab = case_7.paused_on("Summer 7")
  try_theory(tab, "5°N 133°E", 14)
  watch(tab, ["Drake's Rest"])
  expect_nothing_said_of(tab, "Drake's Rest")
  expect tab.texts(part_of("Teal Haven", ".timing")) == ["No ducks, just as it predicts"]
  if each(false, true) {
    choose(tab, "5°N 133°E", "They fell in here")
    return expect_nothing_said_of(tab, "Drake's Rest")
  }

  tab.click("Play")
  wait_for(tab, "127 days left")
  expect readings(tab)[3] == "Summer 8, year 1: 90 counted, 90 predicted"
  expect tab.texts(part_of("Drake's Rest", ".timing"))
    == ["First ducks on time, busiest day on time"]
}

test "a theory's line breaks off while the beach is unwatched, and it may run late" {
  counts = [[(20, 5), (21, 10), (23, 0)], [(20, 0), (21, 0), (23, 4)]].map(days => Counts {
    days: days.map(((day, ducks)) => Report { beach: 1, day, ducks }),
  })

  expect outline_of(counts[0], 10) == "M20 50h1L21 0h1M23 100h1"
  expect timing_of(counts[1], counts[0]) == "First ducks 3 days late, busiest day 2 days late"
}
