import test_tabs { BrowserTab, css, wait }
import ../looking { open_at_summer_7, open_in_window, wait_for, watch }

with test_tabs

fn part_of(beach: Str, selector: Str) -> Text { css(".graph[aria-label=\"{beach}\"] {selector}") }

fn readings(tab: BrowserTab) -> List<Text> { tab.texts(css(".reading p")) }

// On Summer 7, a graph has the 60 days from Winter 16 across it. Spring 29 is the 44th.
fn spring_29(tab: BrowserTab) -> F64 { tab.bounding_box("Day at Gull Sands").width * 43.5 / 60.0 }

test "each graph gives its total and its busiest day, with dates and a scale" {
  set_time_limit(2m)
  tab = open_at_summer_7()
  expect tab.texts(css("figcaption")) == ["Teal Haven", "Gull Sands", "Eider Ness"]
  expect tab.texts(css(".total")) == [
    "Counted 0, with no busiest day",
    "Counted 981, busiest on Summer 7, year 1, with 242",
    "Counted 833, busiest on Summer 5, year 1, with 115",
  ]
  expect tab.texts(part_of("Gull Sands", ".dates span")) == ["Spring 1", "Spring 16", "Summer 1"]
  expect tab.texts(part_of("Gull Sands", ".scale span")) == ["300 ducks", "150", "0"]

  // Summer 7's bar is as tall as the scale says, and stands six days after Summer 1's label.
  plot = tab.bounding_box("Day at Gull Sands")
  bar = tab.bounding_box(part_of("Gull Sands", "rect:last-of-type"))
  label = tab.bounding_box(part_of("Gull Sands", ".dates span:last-child"))
  expect (bar.height / plot.height * 300.0 - 242.0).abs() < 3.0
  expect ((bar.x + bar.width / 2.0 - label.x - label.width / 2.0) / bar.width - 6.0).abs() < 0.2
  expect plot.width == tab.bounding_box(css(".year")).width
}

test "any day can be read by pointer, finger or keyboard" {
  set_time_limit(2m)
  (way, width, height) = each(("pointer", 1366, 768), ("finger", 390, 800), ("keys", 1366, 768))
  tab = open_at_summer_7(width, height)
  wait(10s)  // The notices go.
  expect readings(tab)[1] == "Summer 7, year 1: 242 counted"
  match way {
    "pointer" => tab.point_at("Day at Gull Sands", spring_29(tab), 40.0)
    "finger" => {
      tab.finger_down("Day at Gull Sands", spring_29(tab) - 6.0, 40.0)
      tab.finger_up()
      for step in ["after", "after", "before"] { tab.tap("Day {step} at Gull Sands") }
    }
    else => for key in ["home", "left", "end", "right", "pagedown", "right", "right"] {
      tab.press_in("Day at Gull Sands", key)
    }
  }

  expect readings(tab) == [0, 5, 46].map(ducks => "Spring 29, year 1: {ducks} counted")
}

test "a graph stays when its watcher moves, tells unwatched days from empty ones, and outlasts the guess" {
  set_time_limit(2m)
  tab = open_at_summer_7(390, 800)
  tab.reload()
  watch(tab, ["Drake's Rest"])
  tab.click("Play")
  wait_for(tab, "108 days left")
  tab.click("Pause")
  if each(false, true) {
    tab.press_in("5°N 133°E", "enter")
    tab.click("They fell in here")
  }

  expect tab.texts(css("figcaption")) == ["Teal Haven", "Gull Sands", "Eider Ness", "Drake's Rest"]
  for _ in 0..2 { tab.press_in("Day at Teal Haven", "pagedown") }
  expect (readings(tab)[0], readings(tab)[3])
    == ("Summer 7, year 1: 0 counted", "Summer 7, year 1: unwatched")
  tab.press("right")
  expect readings(tab)[0] == "Summer 8, year 1: unwatched"

  // Of the 72 days that have passed, all but the first 52 are left hatched.
  (past, watched) = (
    tab.bounding_box(part_of("Teal Haven", ".unwatched")),
    tab.bounding_box(part_of("Teal Haven", ".watched")),
  )
  expect (watched.x - past.x).abs() < 0.5 and (watched.width / past.width * 72.0 - 52.0).abs() < 0.2
  expect not tab.overflows_horizontally(css(".logbook"))
}

test "a graph waits for its first report, and goes if its watcher is recalled before that" {
  tab = open_in_window(7, 1366, 768)
  watch(tab, ["Gull Sands"])
  expect readings(tab) == ["No reports yet"]
  watch(tab, ["Gull Sands"])
  expect tab.count(css(".graph")) == 0
}
