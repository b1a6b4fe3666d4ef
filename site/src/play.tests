// A search's day never goes back, and no report is shown before its day.
import random
import test_tabs { BrowserTab, css, wait }
import ./chart/ocean { Beach }
import ./helpers/case_3
import ./helpers/driving { open_in_window, wait_for, watch }
import ./onlooker { Onlooker }

with test_tabs

test "hurrying a clock that waits shows nothing early, and the first sighting comes on its day" {
  set_time_limit(2m)
  tab = open_in_window(7, 1366, 768)
  tab.click("Take the case")
  watch(tab, ["Gull Sands"])
  tab.click("Hurry")
  wait(1s)
  expect tab.texts(css("time")) == ["Winter 15, year 1"] and tab.texts(css(".watchers b")) == ["0"]
  expect not tab.has_text(css("main"), "Ducks ashore")

  tab.set_frame_rate(20)
  tab.click("Play")
  wait_for(tab, "Ducks ashore at Gull Sands!")
  expect tab.texts(css("time")) == ["Spring 29, year 1"]
}

// Uses one of the search's controls, or waits. The onlooker is only told of the watchers.
fn take_a_step(tab: BrowserTab, edit onlooker: Onlooker, edit rng: random.Rng) {
  ocean = copy onlooker.ocean
  match rng.below(10) {
    0 => tab.click("Hurry")
    1 => tab.click(if tab.is_visible("Play") { "Play" } else { "Pause" })
    2 | 3 => {
      beach = ocean.beaches[rng.below(5)]
      tab.click("Watch {beach.name}")
      onlooker.click(beach.place)
    }
    4 => {
      tab.click(ocean.name_of(ocean.sites[rng.below(ocean.sites.size)]))
      if tab.is_disabled("Release test ducks") {
        tab.press("escape")
      } else {
        tab.click("Release test ducks")
      }
    }
    5 => ask_for_a_theory(tab, ocean.name_of(ocean.sites[rng.below(3)]), rng.between(1, 14))
    6 => think_again(tab, ocean.name_of(ocean.sites[rng.below(3)]))
    else => {
      // Days pass only now, and then only if the clock is running.
      is_running = tab.is_visible("Pause")
      wait(750ms)
      days = day_shown(tab) - onlooker.day
      expect if is_running { 1 <= days <= 8 } else { days == 0 }
      onlooker.wait(days)
    }
  }
}

fn ask_for_a_theory(tab: BrowserTab, site: Str, day: Int) {
  tab.click(site)
  if not tab.is_visible("Try a theory") or tab.is_disabled("Try a theory") {
    return tab.press("escape")
  }

  tab.click("Try a theory")
  if tab.is_disabled("Winter {day}") { return tab.click("Back out") }
  tab.click("Winter {day}")
  tab.click("Try it")
}

fn think_again(tab: BrowserTab, site: Str) {
  is_running = tab.is_visible("Pause")
  tab.click(site)
  item = ["Cross it off", "Put it back"].first_where(item => tab.is_visible(item))
    else return tab.press("escape")
  tab.click(item)
  expect tab.is_visible("Pause") == is_running
}

fn expect_the_same_search(tab: BrowserTab, onlooker: Onlooker) {
  expect day_shown(tab) == onlooker.day
  expect tab.texts(css(".watchers span"))
    == onlooker.watched.map(beach => onlooker.ocean.name_of(beach))
  for beach in onlooker.ocean.beaches {
    ducks = onlooker.counted_at(beach.place)
    expect tab.texts(css("[aria-label=\"Watch {beach.name}\"] b")).join("")
      == if ducks > 0 { ducks.with_commas() } else { "" }
    expect ducks > 0 or not tab.is_visible("Ducks ashore at {beach.name}!")
    expect_no_more_than_was_reported(tab, beach, onlooker)
  }
}

// A graph that has reports gives their total. Any other says that it has none, and nothing else.
fn expect_no_more_than_was_reported(tab: BrowserTab, beach: Beach, onlooker: Onlooker) {
  words = tab.texts(css(".graph[aria-label=\"{beach.name}\"] p"))
  if onlooker.reports.any(report => report.beach == beach.place) {
    expect words[1].starts_with("Reports: {onlooker.counted_at(beach.place).with_commas()}, ")
  } else {
    expect words == if onlooker.watched.has(beach.place) { ["No reports yet"] } else { [] }
  }
}

fn tips_on(tab: BrowserTab, onlooker: Onlooker) -> List<Text?> {
  onlooker.ocean.sites[..3].map(site => tab.attribute(onlooker.ocean.name_of(site), "data-tip"))
}

fn day_shown(tab: BrowserTab) -> Int {
  194 - (tab.texts(css("h2 span"))[0].cut(' ').0.to_int() else panic("no days are shown"))
}

test "whatever is pressed, the day only goes on with the clock, and the page knows no more than it should" {
  set_time_limit(5m)
  var rng = random.new(each(0..8)), onlooker = case_3.onlooker_after(0)
  tab = open_in_window(3, 1366, 768)
  watch(tab, case_3.watched())
  tab.click("Pause")
  for _ in 0..40 {
    take_a_step(tab, edit onlooker, edit rng)
    expect_the_same_search(tab, onlooker)
  }
}

test "whenever and however a search is left, it reopens paused, with nothing lost or given back" {
  set_time_limit(5m)
  var rng = random.new(each(100..106)), onlooker = case_3.onlooker_after(0)
  var tab = open_in_window(3, 1366, 768)
  watch(tab, case_3.watched())
  for _ in 0..5 {
    for _ in 0..rng.below(10) { take_a_step(tab, edit onlooker, edit rng) }
    logbook = tab.texts(css(".logbook section"))
    tips = tips_on(tab, onlooker)
    match rng.below(4) {
      0 => tab.reload()
      1 => tab.visit("/")
      2 => {
        tab.close()
        tab = open_in_window(3, rng.between(280, 1600), rng.between(280, 1600))
      }
      else => {
        tab.visit("/?case=4")
        tab.click(css(".pin:nth-child(1) .beach"))
        tab.visit("/?case=3")
      }
    }

    expect tab.texts(css(".logbook section")) == logbook and tips_on(tab, onlooker) == tips
    expect tab.is_visible("Play") and not tab.has_text(css("main"), "Ducks ashore")
    expect_the_same_search(tab, onlooker)
  }
}
