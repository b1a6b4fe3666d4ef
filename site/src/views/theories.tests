// The ticket's examples, in case 7, whose ducks fell in at 5°N 133°E on Winter 14.
import test_tabs { BoundingBox, BrowserTab, css, wait }
import ../helpers/case_7
import ../helpers/driving { choose, open_in_window, try_theory, wait_for, watch }

with test_tabs

const first_fails = "Fails at Gull Sands on Spring 19, year 1, with 0 counted and 1 predicted."
const second_fails = "Fails at Eider Ness on Spring 22, year 1, with 0 counted and 1 predicted."

fn findings(tab: BrowserTab) -> List<Text> { tab.texts(css(".theories small")) }

fn theories_left(tab: BrowserTab) -> List<Text> { tab.texts(css("#theories h2 span")) }

test "a theory that fails names its first miss, can't be tried again, and changes nothing else" {
  set_time_limit(2m)
  tab = case_7.paused_on("Summer 7")
  try_theory(tab, "10°N 133°E", 1)
  expect findings(tab) == [first_fails]

  choose(tab, "10°N 133°E", "Try a theory")
  expect tab.texts(css(".price"))
    == ["It takes 10 points off your score. You have 4 theories left."]
  expect tab.count(css("dialog input")) == 14 and tab.count(css("dialog input:disabled")) == 1
  expect tab.is_disabled("Winter 1") and tab.is_disabled("Try it")
  tab.click("Winter 2")
  if each(true, false) { tab.click("Back out") } else { tab.press("escape") }

  wait(2s)
  expect tab.count(css("dialog")) == 0 and theories_left(tab) == ["4 left"]
  expect tab.has_text(css(".batches"), "3 batches left.")
  expect tab.texts(css("time")) == ["Summer 7, year 1"]
    and tab.is_visible("45 of 66 sites ruled out")
  expect (tab.texts(css(".leads button"))[0], tab.texts(css(".leads b"))[0])
    == ("10°N 133°E", "16%")
}

test "theories are listed, marked, kept over a reload and paid for" {
  set_time_limit(3m)
  tab = case_7.paused_on("Summer 7")
  try_theory(tab, "10°N 133°E", 1)
  try_theory(tab, "5°N 133°E", 8)
  try_theory(tab, "5°N 133°E", 14)
  expect tab.attribute("5°N 133°E", "data-tip") == "12%"
  for _ in 0..2 {
    expect tab.texts(css(".theories i")) == ["1", "2", "3"] and theories_left(tab) == ["2 left"]
    expect tab.texts(css(".theories span")) == [
      "10°N 133°E on Winter 1, year 1",
      "5°N 133°E on Winter 8, year 1",
      "5°N 133°E on Winter 14, year 1",
    ]
    expect findings(tab) == [first_fails, second_fails, "Fits so far"]
    expect tab.texts(css(".theory-mark")).map(numbers => numbers.replace(" ", "")) == ["1", "23"]
    expect tab.bounding_boxes(css(".theory-mark"))[1].overlaps(tab.bounding_box("5°N 133°E"))
    tab.resize(390, 800)
    tab.reload()
  }

  watch(tab, ["Drake's Rest"])
  tab.click("Play")
  wait_for(tab, "108 days left")
  choose(tab, "5°N 133°E", "They fell in here")
  for _ in 0..2 {
    expect tab.is_visible("That earned 800 points, less 30 for 3 theories.")
    expect tab.texts(css(".score > *")) == ["770 points", "Your best: 770"]
    expect findings(tab) == [first_fails, second_fails, "Fits so far"]
    tab.reload()
  }

  tab.click("Next case")
  expect findings(tab).is_empty() and theories_left(tab) == ["5 left"]
  expect tab.count(css(".theory-mark")) == 0
}

test "a theory keeps up as reports come in" {
  set_time_limit(2m)
  tab = open_in_window(7, 1366, 768)
  tab.click("Take the case")
  try_theory(tab, "10°N 133°E", 1)
  expect findings(tab) == ["Fits so far"]
  watch(tab, case_7.watched)
  wait_for(tab, "Spring 18, year 1")
  expect findings(tab) == ["Fits so far"]
  wait_for(tab, "Spring 19, year 1")
  expect findings(tab) == [first_fails]
}

test "asking for a theory pauses the clock" {
  set_time_limit(2m)
  tab = case_7.with_watchers()
  wait_for(tab, "178 days left")
  choose(tab, "10°N 133°E", "Try a theory")
  wait(3s)
  tab.click("Back out")
  expect tab.is_visible("178 days left") and tab.is_visible("Play")
}

test "there's no sixth theory, after a reload or in a second tab, and the score stops at 0" {
  set_time_limit(2m)
  (first, second) = (open_in_window(7, 1366, 768), open_in_window(7, 1366, 768))
  for tab in [first, second] { tab.click("Take the case") }
  for day in 1..=5 { try_theory(first, "17°N 159°E", day) }
  try_theory(second, "5°N 133°E", 14)
  expect second.is_visible("This case has moved on in another tab.")
  first.reload()
  for tab in [first, second] {
    expect tab.texts(css(".theories span"))
      == [1, 2, 3, 4, 5].map(day => "17°N 159°E on Winter {day}, year 1")
    tab.click("5°N 133°E")
    expect tab.is_disabled("Try a theory") and theories_left(tab) == ["0 left"]
    tab.press("escape")
  }

  (site, taken, score) = each<(Str, Str, Str)>(
    ("17°N 159°E", "0 points, so 5 theories took 0 and not 50. A score stops at 0.", "0 points"),
    ("5°N 133°E", "1,000 points, less 50 for 5 theories.", "950 points"),
  )
  choose(second, site, "They fell in here")
  expect second.is_visible("That earned {taken}") and second.texts(css(".score b")) == [score]
}

test "a theory can be tried once the days have run out" {
  set_time_limit(2m)
  tab = open_in_window(7, 1366, 768)
  watch(tab, ["Gull Sands"])
  tab.click("Play")
  tab.click("Hurry")
  wait_for(tab, "0 days left")
  try_theory(tab, "5°N 133°E", 14)
  expect findings(tab) == ["Fits so far"]
  choose(tab, "5°N 133°E", "They fell in here")
  expect tab.is_visible("490 points")
}

test "on a phone, the newest theory's finding is brought into sight" {
  set_time_limit(2m)
  tab = open_in_window(7, 390, 800)
  tab.click("Take the case")
  for day in 1..=5 { try_theory(tab, "17°N 159°E", day) }
  (row, leads) = (tab.bounding_box(css("#theory-5")), tab.bounding_box(css(".likeliest")))
  expect leads.y + leads.height <= row.y and row.y + row.height <= 801.0
}
