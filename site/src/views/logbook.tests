// These read what the page says, which needs no GPU. app.tests looks at the picture.
import test_tabs { BrowserTab, css, open_blank_tab, wait }
import ../helpers/case_3
import ../helpers/case_7
import ../helpers/driving {
  choose, open_in_window, open_without_gpu, time_to_search, try_theory, wait_for, watch,
}
import ../onlooker { Onlooker }

with test_tabs

test "the clock waits for three watchers, and can then be hurried or paused" {
  tab = open_without_gpu(3)
  tab.click("Take the case")
  wait(3s)
  expect tab.texts(css("time")) == ["Winter 15, year 1"]
  expect tab.has_text(css(".advice"), "Choose 3 beaches to watch.")

  watch(tab, case_3.watched())
  wait(time_to_search(10))
  expect tab.texts(css("time")) == ["Winter 25, year 1"]
  tab.click("Hurry")
  wait(1s)
  tab.click("Pause")
  wait(3s)
  expect tab.texts(css("time")) == ["Spring 5, year 1"]
}

test "the advice asks for the last watcher, and changes on the day that the first ducks are counted" {
  set_time_limit(2m)
  tab = open_in_window(7, 1366, 768)
  watch(tab, ["Teal Haven", "Gull Sands"])
  wait(2s)
  expect tab.texts(css("time")) == ["Winter 15, year 1"]
  expect tab.texts(css(".watchers .muted")) == ["Waiting for a beach"]
  expect advice_on(tab).starts_with("Choose 1 beach to watch.")

  watch(tab, ["Eider Ness"])
  for days_left in reverse 141..=180 {
    wait_for(tab, "{days_left} days left")
    expect advice_on(tab).starts_with("No ducks yet")
  }

  expect tab.texts(css("time")) == ["Spring 24, year 1"]
  wait_for(tab, "Spring 25, year 1")
  expect advice_on(tab).starts_with("Move watchers downstream")
}

fn advice_on(tab: BrowserTab) -> Text { tab.texts(css(".advice"))[0] }

test "the logbook and the chart show what each watcher has counted" {
  (tab, onlooker) = (open_without_gpu(3), case_3.onlooker_after(60))
  watch(tab, case_3.watched())
  wait(time_to_search(60))

  watched = onlooker.watched
  counts = watched.map(beach => onlooker.counted_at(beach).with_commas())
  expect counts.any(count => count != "0")
  expect tab.texts(css(".watchers span")) == watched.map(beach => onlooker.ocean.name_of(beach))
  expect tab.texts(css(".watchers b")) == counts
  expect tab.texts(css(".beach b")) == counts.filter(count => count != "0")
}

test "the counts and the shading follow watchers who are moved, recalled and sent back" {
  set_time_limit(5m)
  tab = open_without_gpu(3)
  var onlooker = case_3.onlooker_after(5)
  watch(tab, case_3.watched())
  wait(time_to_search(5))

  // Beach 2 is left for five days while its ducks are coming in. Each later click moves whoever has
  // served longest, and beaches 8 and 6 are only watched after their first ducks have landed.
  for k in [2, 2, 4, 8, 6] {
    beach = copy onlooker.ocean.beaches[k]
    tab.click("Watch {beach.name}")
    onlooker.click(beach.place)
    wait(2s)
    onlooker.wait(5)
    expect_counts(tab, onlooker)
    expect_shading(tab, onlooker)
  }

  for beach in [2, 8, 6].map(k => onlooker.ocean.beaches[k].place) {
    expect 0 < onlooker.counted_at(beach) < onlooker.ducks[beach]
  }
}

fn expect_counts(tab: BrowserTab, onlooker: Onlooker) {
  (ocean, watched) = (onlooker.ocean, onlooker.watched)
  expect tab.texts(css(".watchers span")) == watched.map(beach => ocean.name_of(beach))
  expect tab.texts(css(".watchers b"))
    == watched.map(beach => onlooker.counted_at(beach).with_commas())
  expect tab.count(css(".graph rect")) == onlooker.reports.size

  // A sign keeps its figure after its watcher has left.
  for beach in ocean.beaches {
    (label, ducks) = ("Watch {beach.name}", onlooker.counted_at(beach.place))
    expect tab.attribute(label, "aria-pressed") == "{watched.has(beach.place)}"
    expect tab.texts(css("[aria-label=\"{label}\"] b")).join("")
      == if ducks > 0 { ducks.with_commas() } else { "" }
  }
}

fn expect_shading(tab: BrowserTab, onlooker: Onlooker) {
  (ocean, chances) = (onlooker.ocean, onlooker.chances())
  var likely = List<(F64, Text, Text)>()
  for k, site in ocean.sites {
    words = if onlooker.rules_out(site) {
      "Ruled out"
    } else if chances[k] < 0.01 {
      "Under 1%"
    } else {
      "{(chances[k] * 100.0).to_fixed(0)}%"
    }

    expect tab.attribute(css(".site[aria-label=\"{ocean.name_of(site)}\"]"), "data-tip") == words
    if chances[k] > 0.03 { likely.push((chances[k], ocean.name_of(site), words)) }
  }

  likely.sort_by(lead => -lead.0)
  likely.truncate(3)
  expect tab.texts(css(".leads button")) == likely.map(lead => lead.1)
  expect tab.texts(css(".leads b")) == likely.map(lead => lead.2)
  expect tab.is_visible(
    "{ocean.sites.count(site => onlooker.rules_out(site))} of 66 sites ruled out"
  )
}

test "the likeliest sites are listed, and each leads to its menu" {
  (tab, game) = (open_without_gpu(3), case_3.searched_for(10))
  watch(tab, case_3.watched())
  wait(time_to_search(10))
  expect tab.is_visible("Ducks ashore at Bubble Reach!")

  best = game.leads().max_by(lead => lead.chance) else panic("there are no sites")
  cleared = game.mystery.suspects.count(suspect => suspect.is_ruled_out)
  expect tab.texts(css(".leads button"))[0] == game.ocean.name_of(best.site)
  expect tab.texts(css(".leads b"))[0] == best.summary()
  expect tab.is_visible("{cleared} of 66 sites ruled out")
  expect tab.is_visible("170 days left")
  tab.click("Show {game.ocean.name_of(best.site)}")
  expect tab.is_visible("Release test ducks")
}

test "test ducks are followed to their beaches, until there are none left to release" {
  tab = open_without_gpu(3)
  var game = case_3.searched_for(0)
  name = game.ocean.name_of(case_3.true_site())
  game.release_test_ducks(case_3.true_site())
  for _ in 0..15 { game.pass_a_day() }
  afloat = game.voyages[0].flotilla.tally(game.ocean.currents).afloat

  tab.click("Take the case")
  choose(tab, name, "Release test ducks")
  wait(time_to_search(15))
  expect tab.has_text(css(".batches"), "{afloat} afloat from {name}")
  expect tab.texts(css(".batches small")) == ["{500 - afloat} at Bubble Reach"]

  for _ in 0..2 { choose(tab, name, "Release test ducks") }
  tab.click(name)
  expect tab.is_disabled("Release test ducks")
}

// README.md walks through this one.
test "in case 7, a guess at the likeliest site on Summer 7 is within a quack" {
  set_time_limit(2m)
  tab = case_7.paused_on("Summer 7")
  expect tab.texts(css(".watchers b")) == ["0", "981", "833"]
  expect (tab.texts(css(".leads button"))[0], tab.texts(css(".leads b"))[0])
    == ("10°N 133°E", "16%")

  choose(tab, "Show 10°N 133°E", "They fell in here")
  expect tab.texts(css(".verdict h3")) == ["Within a quack"]
  expect tab.texts(css(".verdict [role=status]"))
    == ["They fell in at 5°N 133°E on Winter 14, year 1. You were 296 miles out after 52 days."]
  expect tab.texts(css(".score b")) == ["602 points"]
}

test "the replay opens on the day of the spill with none ashore, and stops in year 3" {
  set_time_limit(2m)
  tab = open_in_window(7, 1366, 768)
  tab.click("Take the case")
  choose(tab, "3°N 136°E", "They fell in here")
  expect tab.has_text(css(".verdict"), "You were 242 miles out") and tab.is_visible("758 points")
  expect tab.texts(css("time")) == ["Winter 14, year 1"]
  expect tab.is_visible("None has washed up yet.")

  wait_for(tab, "Summer 1, year 3")
  wait(2s)
  expect tab.texts(css("time")) == ["Summer 1, year 3"]
  expect tab.is_disabled("Pause") and tab.is_disabled("Hurry")
  expect tab.texts(css(".ledger dd")) == ["41,652", "58,348", "100,000"]
  expect tab.texts(css(".landings td"))[..3] == ["Drake's Rest", "10,038", "0"]
}

test "a guess is scored, and the replay's ledger adds up" {
  set_time_limit(2m)
  (tab, ocean) = (open_without_gpu(3), case_3.opening().ocean)
  watch(tab, case_3.watched())
  wait(time_to_search(18))
  choose(tab, ocean.name_of(case_3.true_site()), "They fell in here")
  expect tab.is_visible("Spot on!") and tab.is_visible("950 points")
  expect tab.has_text(
    css(".verdict"),
    "They fell in at {ocean.name_of(case_3.true_site())} on Winter",
  )
  expect tab.has_text(css(".verdict"), "You found it after 18 days.")

  wait(1m)
  ended = case_3.onlooker_after(300 - 14)
  ashore = ocean.beaches.sum(beach => ended.ducks[beach.place])
  expect tab.texts(css(".ledger dd"))
    == [(100_000 - ashore).with_commas(), ashore.with_commas(), "100,000"]

  busiest = ocean.beaches[2].place
  figures = [ended.ducks[busiest], case_3.onlooker_after(18).counted_at(busiest)].map(
    ducks => ducks.with_commas()
  )
  expect tab.texts(css(".landings td"))[..3] == ["Bubble Reach", figures[0], figures[1]]

  tab.click("Watch again")
  expect tab.texts(css(".ledger dd")) == ["100,000", "0", "100,000"]
}

test "a wild guess scores nothing, the best score is kept, and the next case starts afresh" {
  (tab, ocean) = (open_without_gpu(7), case_3.opening().ocean)
  tab.click("Take the case")
  choose(tab, "5°N 133°E", "They fell in here")

  tab.visit("/?case=3")
  tab.click("Take the case")
  choose(tab, ocean.name_of(ocean.sites[20]), "They fell in here")

  miles = ocean.miles_between(case_3.true_site(), ocean.sites[20])
  expect tab.has_text(css(".verdict"), "You were {miles.with_commas()} miles out after 0 days.")
  expect tab.is_visible("A wild duck chase") and tab.is_visible("0 points")
  expect tab.is_visible("Your best: 1,000")

  tab.click("Next case")
  expect tab.is_visible("Case 4") and tab.is_visible("180 days left")
  expect tab.address() == "/?case=4"
}

// Case 3's true site is place 0, which would hide a mix-up. Case 7's is at (58.18, 97.42), and this
// guess is at (78.00, 92.60). That's 20.4 units of 25 miles, which earn 490 × 350 / 360 points.
test "after a wrong guess, the logbook names the true site and day, and scores the miss" {
  tab = open_without_gpu(7)
  tab.click("Take the case")
  tab.click("Play")
  wait(time_to_search(10))
  choose(tab, "7°N 141°E", "They fell in here")
  expect tab.texts(css(".verdict [role=status]"))
    == ["They fell in at 5°N 133°E on Winter 14, year 1. You were 510 miles out after 10 days."]
  expect tab.is_visible("The right waters") and tab.is_visible("476 points")
}

test "clicking at random breaks nothing" {
  set_time_limit(2m)
  open_without_gpu(3).run_random_steps(60)
}

test "test ducks are offered until the days run out, and theories and crosses even then" {
  set_time_limit(3m)
  tab = case_7.running_on("Autumn 30")
  wait_for(tab, "Summer 14, year 2")
  expect tab.is_visible("1 day left") and tab.has_text(css(".batches"), "3 batches left.")

  wait_for(tab, "Summer 15, year 2")
  expect tab.count(css(".batches li")) == 0
  expect tab.texts(css(".watchers b")) == ["781", "5,563", "1,995"]
  tab.click("5°N 133°E")
  expect tab.is_disabled("Release test ducks")
  expect tab.is_enabled("Try a theory") and tab.is_enabled("Cross it off")
}

test "when time runs out the clock stops, and a guess can still be made" {
  set_time_limit(8m)
  (tab, ocean) = (open_without_gpu(3), case_3.opening().ocean)
  watch(tab, case_3.watched())
  tab.click("Hurry")
  wait(25s)
  expect tab.is_visible("0 days left") and tab.is_disabled("Pause")
  expect tab.has_text(css(".advice"), "The watchers have gone home.")

  choose(tab, ocean.name_of(case_3.true_site()), "They fell in here")
  wait(5s)
  expect tab.is_visible("500 points") and tab.has_text(css("time"), "Spring")
}

test "a browser with no GPU is told what it needs" {
  expect open_without_gpu(3).is_visible("The chart needs a browser with WebGPU.")
}

test "the logbook gives the season in which each beach's lane is closed, though none is watched" {
  tab = open_without_gpu(7)
  tab.click("Take the case")
  cells = tab.texts(css(".lanes td"))
  rows = cells.chunks(2).map(row => row.join(": "))
  expect rows.size == 10
  for row in [
    "Cold Tap: Winter",
    "Plughole Bay: Spring",
    "Teal Haven: Summer",
    "Gull Sands: Autumn",
  ] {
    expect rows.has(row)
  }
}

test "the date, the clock's buttons and the likeliest sites stay in reach as the logbook scrolls" {
  set_time_limit(3m)
  (width, height) = each((1366, 768), (390, 800), (700, 360))
  tab = case_7.paused_on("Summer 7", width, height)
  tab.reload()
  logbook = tab.bounding_box(css(".logbook"))
  for distance in [0.0, 500.0, 5000.0] {
    tab.scroll_by(css(".clock"), 0.0, distance)
    wait(1s)
    for target in [css("time"), "Play", "Hurry", "Show 10°N 133°E", "Show 5°N 133°E"] {
      box = tab.bounding_box(target)
      expect logbook.y <= box.y and box.y + box.height <= logbook.y + logbook.height
      tab.point_at(target, box.width / 2.0, box.height / 2.0)  // This fails if it's covered.
    }
  }

  // It has really scrolled, and what stays leaves room for a graph.
  expect tab.bounding_box(css(".advice")).y < logbook.y - 500.0
  leads = tab.bounding_box(css(".likeliest"))
  expect logbook.y + logbook.height - (leads.y + leads.height) > 160.0
  expect not tab.overflows_horizontally(css(".logbook"))
}

test "a guess that's made from among the graphs brings its verdict into sight" {
  set_time_limit(2m)
  tab = open_in_window(7, 390, 800)
  watch(tab, ["Gull Sands", "Eider Ness"])
  try_theory(tab, "10°N 133°E", 1)
  tab.focus("Day at Eider Ness")
  logbook = tab.bounding_box(css(".logbook"))
  expect tab.bounding_box(css(".advice")).y < logbook.y
  choose(tab, "5°N 133°E", "They fell in here")
  expect logbook.y < tab.bounding_box(css(".verdict h3")).y < 750.0
}
