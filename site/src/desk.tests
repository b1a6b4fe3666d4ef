// What the browser keeps of each case, as a player would find it.
import random
import test_tabs { BrowserTab, css, open_blank_tab, wait }
import ./game { Game }
import ./helpers/case_7
import ./helpers/driving { choose, open_in_window, try_theory, wait_for, watch }

with test_tabs

// They're released on the first day. It leaves the clock running, on Summer 7.
fn search_with_test_ducks(width: Int = 1366, height: Int = 768) -> BrowserTab {
  tab = case_7.with_watchers(width, height)
  choose(tab, "33°N 147°E", "Release test ducks")
  wait_for(tab, "128 days left")
  tab
}

fn expect_case_7_as_it_was_left(tab: BrowserTab) {
  wait(1s)
  expect tab.is_visible("Case 7") and tab.is_visible("Play") and tab.is_visible("128 days left")
  expect tab.texts(css("time")) == ["Summer 7, year 1"]
  expect tab.texts(css(".watchers span")) == case_7.watched
  expect tab.texts(css(".watchers b")) == ["0", "981", "833"]
  expect tab.is_visible("45 of 66 sites ruled out")
  expect (tab.texts(css(".leads button"))[0], tab.texts(css(".leads b"))[0])
    == ("10°N 133°E", "16%")
  expect tab.has_text(css(".batches"), "408 afloat from 33°N 147°E")
  expect tab.has_text(css(".batches"), "2 batches left.")
  expect not tab.has_text(css("main"), "Ducks ashore")
}

test "a search reopens paused where it was, and goes on just as it would have" {
  set_time_limit(2m)
  tab = search_with_test_ducks()
  expect tab.has_text(css("main"), "Ducks ashore")
  if each(true, false) {
    tab.reload()
    expect_case_7_as_it_was_left(tab)
    tab.click("Play")
  }

  watch(tab, ["Drake's Rest"])
  wait_for(tab, "108 days left")
  expect tab.texts(css(".watchers span")) == ["Gull Sands", "Eider Ness", "Drake's Rest"]
  expect tab.texts(css(".watchers b")) == ["3,153", "1,024", "754"]
  expect tab.has_text(css(".batches"), "377 afloat")
  choose(tab, "10°N 133°E", "They fell in here")
  expect tab.has_text(css(".verdict"), "You were 296 miles out after 72 days.")
  expect tab.is_visible("563 points")

  // However it's reached, the case now shows that verdict, and plays its replay.
  tab.visit("/?case=6")
  tab.click("Take the case")
  choose(tab, css(".pin:last-child .site"), "They fell in here")
  tab.click("Next case")
  expect tab.is_visible("Case 7") and tab.is_visible("563 points") and tab.count(css(".site")) == 0
  expect tab.texts(css("time")) == ["Winter 14, year 1"]
  wait_for(tab, "Winter 20, year 1")
}

fn is_chart_tall(tab: BrowserTab) -> Bool {
  chart = tab.bounding_box(css(".marks"))
  chart.height > chart.width
}

test "a search that was begun on a phone reopens in a wide window" {
  set_time_limit(2m)
  tab = search_with_test_ducks(390, 800)
  tab.click("Pause")
  for _ in 0..tab.count("Dismiss") { tab.click(css(".toasts > :first-child button")) }
  expect is_chart_tall(tab)
  expect_case_7_as_it_was_left(tab)

  tab.resize(1366, 768)
  tab.reload()
  expect not is_chart_tall(tab)
  expect_case_7_as_it_was_left(tab)
}

test "each case keeps its own search, and an address with no case reopens the last one played" {
  set_time_limit(2m)
  tab = search_with_test_ducks()
  tab.visit("/?case=8")
  tab.click("Take the case")
  watch(tab, ["Cold Tap"])

  tab.visit("/")
  expect tab.is_visible("Case 8") and tab.texts(css(".watchers span")) == ["Cold Tap"]
  expect tab.address() == "/?case=8"
  tab.visit("/?case=7")
  expect_case_7_as_it_was_left(tab)
}

test "with no search to reopen, a case is drawn, and the address names it" {
  set_time_limit(2m)
  tab = open_blank_tab()
  if each<Str?>(none, "7", "seven") is some(last) { tab.store(:local, "last played", last) }
  tab.visit(each("/", "/?case=ducks"))
  expect tab.is_visible("Take the case") and not tab.is_visible("Case 7")
  expect tab.texts(css(".logbook header small")) == [tab.address().replace("/?case=", "Case ")]
}

test "the case after the last is the first" {
  set_time_limit(2m)
  tab = open_in_window(9999, 1366, 768)
  tab.click("Take the case")
  choose(tab, css(".pin:last-child .site"), "They fell in here")
  tab.click("Next case")
  wait(2s)
  expect tab.is_visible("Case 1") and tab.address() == "/?case=1"
  expect tab.is_visible("Play") and tab.texts(css("time")) == ["Winter 15, year 1"]
  expect tab.is_visible("180 days left") and tab.is_visible("66 sites still in the running")
}

test "play goes on while storage is full, and the logbook says so until there's room" {
  set_time_limit(2m)
  warning = "This search isn't being kept, because the browser's storage is full or turned off."
  tab = open_in_window(7, 1366, 768)
  tab.set_storage_full(true)
  watch(tab, case_7.watched)
  wait_for(tab, "175 days left")
  expect tab.is_visible(warning)

  tab.set_storage_full(false)
  wait_for(tab, "174 days left")
  expect not tab.is_visible(warning)
  tab.reload()
  expect tab.is_visible("174 days left") and tab.count(css(".graph rect")) == 18
}

test "a damaged record starts its case afresh, and harms no other" {
  set_time_limit(2m)
  tab = open_in_window(8, 1366, 768)
  watch(tab, ["Cold Tap"])
  tab.visit("/?case=7")
  watch(tab, ["Gull Sands"])
  whole = tab.stored(:local, "case 7") else panic("nothing was kept")
  tab.store(
    :local,
    "case 7",
    each<Text>(whole.first_bytes(30), "\{}", whole.replace("]", `,{"guess":1}]`)),
  )

  tab.reload()
  tab.click("Take the case")
  expect tab.count(css(".watchers span")) == 0
  watch(tab, ["Teal Haven"])
  tab.reload()
  expect tab.texts(css(".watchers span")) == ["Teal Haven"]
  tab.visit("/?case=8")
  expect tab.texts(css(".watchers span")) == ["Cold Tap"]
}

test "a tab that has fallen behind catches up and pauses, in place of its next move" {
  set_time_limit(2m)
  behind = open_in_window(7, 1366, 768)
  if each(true, false) { watch(behind, ["Teal Haven"]) }
  ahead = open_in_window(7, 1366, 768)
  if ahead.count(css(".watchers span")) == 0 { watch(ahead, ["Teal Haven"]) }
  watch(ahead, ["Gull Sands", "Eider Ness"])
  choose(ahead, "33°N 147°E", "Release test ducks")
  wait_for(ahead, "175 days left")
  ahead.click("Pause")
  logbook = ahead.texts(css(".logbook section"))

  watch(behind, ["Cold Tap"])
  expect behind.is_visible("This case has moved on in another tab.") and behind.is_visible("Play")
  expect behind.texts(css(".logbook section")) == logbook
  ahead.reload()
  expect ahead.texts(css(".logbook section")) == logbook
}

test "when two tabs run the clock at once, one pauses, and no day is given back" {
  set_time_limit(2m)
  one = case_7.with_watchers()
  other = open_in_window(7, 1366, 768)
  other.click("Play")
  other.click("Hurry")
  wait(3s)
  expect one.is_visible("Play") != other.is_visible("Play")

  logbook = (if one.is_visible("Play") { other } else { one }).texts(css(".logbook section"))
  expect not logbook[0].contains("180 days left")
  one.reload()
  expect one.texts(css(".logbook section")) == logbook
}

test "a tab that ran ahead while storage was full doesn't save over another's theory" {
  set_time_limit(2m)
  ahead = open_in_window(7, 1366, 768)
  ahead.click("Take the case")
  behind = open_in_window(7, 1366, 768)
  ahead.set_storage_full(true)
  watch(ahead, case_7.watched)
  wait_for(ahead, "175 days left")
  ahead.click("Pause")
  ahead.set_storage_full(false)

  try_theory(behind, "10°N 133°E", 1)
  for _ in 0..2 { watch(ahead, ["Cold Tap"]) }
  behind.reload()
  expect behind.is_visible("175 days left")
  expect behind.texts(css(".theories span")) == ["10°N 133°E on Winter 1, year 1"]
}

// ## One guess

// The true site of case 7 is 5°N 133°E, and this one is too far from it to score.
fn guess_wildly(tab: BrowserTab) {
  choose(tab, "17°N 159°E", "They fell in here")
  expect tab.is_visible("0 points") and tab.is_visible("Your best: 0")
}

test "a reload doesn't give a second guess" {
  set_time_limit(2m)
  tab = open_in_window(7, 1366, 768)
  tab.click("Take the case")
  guess_wildly(tab)
  tab.reload()
  expect tab.is_visible("0 points") and tab.is_visible("Your best: 0")
  expect tab.count(css(".site")) == 0 and not tab.is_visible("Take the case")
}

test "a second tab doesn't give a second guess" {
  set_time_limit(2m)
  (first, second) = (open_in_window(7, 1366, 768), open_in_window(7, 1366, 768))
  for tab in [first, second] { tab.click("Take the case") }
  guess_wildly(first)
  choose(second, "5°N 133°E", "They fell in here")
  for _ in 0..2 {
    expect second.is_visible("0 points") and second.is_visible("Your best: 0")
    second.reload()
  }
}

test "a finished case isn't reopened by an address with no case" {
  set_time_limit(2m)
  tab = open_in_window(7, 1366, 768)
  tab.click("Take the case")
  guess_wildly(tab)
  tab.visit("/")
  expect tab.is_visible("Take the case") and not tab.is_visible("Case 7")
}

test "a best score that's already saved stays, and a guess that can't be kept doesn't raise it" {
  set_time_limit(2m)
  tab = open_blank_tab()
  tab.store(:local, "best score", "640")
  tab.visit("/?case=7")
  tab.click("Take the case")
  is_full = each(false, true)
  tab.set_storage_full(is_full)
  choose(tab, if is_full { "5°N 133°E" } else { "17°N 159°E" }, "They fell in here")
  expect tab.is_visible(if is_full { "1,000 points" } else { "0 points" })
  expect tab.is_visible("Your best: 640") and tab.stored(:local, "best score") == "640"
  expect tab.has_text(css(".logbook"), "This search isn't being kept") == is_full
}

// What a guess on the first day scores, and a site's name, for the site that's so many places down
// the list from the best.
fn nth_best_guess(case_number: Int, n: Int) -> (Int, Text) {
  var game = Game(case_number)
  game.begin_search()
  guesses = game.ocean.sites.map(site => {
    var guessed = copy game
    guessed.guess(site)
    (guessed.verdict()?.points() else panic("a guess was made"), game.ocean.name_of(site))
  })

  guesses.sorted_by(guess => -guess.0)[n]
}

test "however tabs move between cases, each case shows its first guess, and only those count" {
  set_time_limit(5m)
  var rng = random.new(each(0..6)), firsts = Map<Int, Int>()
  tabs = [open_in_window(6, 1366, 768), open_in_window(6, 1366, 768)]
  for tab in tabs { tab.click("Take the case") }
  for step in 0..10 {
    tab = tabs[rng.below(2)]
    if tab.is_visible("Next case") and tab.is_visible("Case 6") and rng.chance(0.5) {
      tab.click("Next case")
    } else if tab.is_visible("Next case") or rng.chance(0.3) {
      tab.visit("/?case={rng.between(6, 7)}")
      if tab.is_visible("Take the case") { tab.click("Take the case") }
    } else {
      // Each guess is better than the last, so any that's wrongly counted will show.
      (points, site) = nth_best_guess(case_shown(tab), 9 - step)
      choose(tab, site, "They fell in here")
      _ = firsts.get_or_insert(case_shown(tab), points)
    }

    expect tab.texts(css(".score > *")) == match firsts.get(case_shown(tab)) {
      some(points) => [
        points.with_noun("point", "points"),
        "Your best: {(firsts.values().max() else 0).with_commas()}",
      ]
      none => []
    }
  }
}

fn case_shown(tab: BrowserTab) -> Int {
  if tab.is_visible("Case 6") { 6 } else { 7 }
}
