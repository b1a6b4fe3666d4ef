// secrecy.stet's proof stops at the game. These play the page twice, with different spills, and
// compare what it shows. Each has a browser of its own, so that it doesn't reopen the other's
// search.
import test_tabs { BrowserTab, css, wait }
import ./desk { NothingPlanted, Spills }
import ./helpers/case_3
import ./helpers/driving { choose, open_without_gpu, time_to_search, try_theory, watch }
import ./helpers/picture { Color, color_at, open_with_gpu, skip_ahead, two_frames }
import ./rules/flotilla { Spill }

with test_tabs, Spills = NothingPlanted {}

// These are 1,576 miles and six days apart. By chance, the first that the three beaches see of
// either is 69 ducks at Port Squeak, on the 21st day of the search.
const spills = [
  Spill { site: 0, day: 2, ducks: 100_000 },
  Spill { site: 201, day: 8, ducks: 100_000 },
]

const beaches: List<Text> = ["Port Squeak", "Soapstone", "Waddle Bight"]

// What was seen while the reports agreed, and then once they no longer did.
data Seen<T> { alike: List<T>, afterward: T }

fn site_of(spill: Spill) -> Text { case_3.opening().ocean.name_of(spill.site) }

fn words_on(tab: BrowserTab) -> List<Text> {
  var words = tab.screen().lines().map(line => "{line}")
  for k in 1..=tab.count(css(".site, .beach")) {
    for name in ["class", "style", "aria-label", "data-tip"] {
      words.push(tab.attribute(css(".pin:nth-child({k}) :is(.site, .beach)"), name) else "")
    }
  }

  words
}

fn read_through(spill: Spill) -> Seen<List<Text>> {
  Spills.planted.answer_next(spill)
  tab = open_without_gpu(3, browser: "{spill.site}")
  var alike: List<List<Text>> = [words_on(tab)]
  watch(tab, beaches)

  // One of these is true and one is false, but only a report may show which.
  for guessed in spills {
    try_theory(tab, site_of(guessed), guessed.day + 1)
    choose(tab, site_of(guessed), "Cross it off")
  }

  choose(tab, site_of(spills[0]), "Release test ducks")
  wait(200ms)
  for _ in 0..7 {
    wait(1200ms)
    alike.push(words_on(tab))
  }

  expect tab.texts(css(".watchers b")) == ["69", "0", "0"]
  expect tab.texts(css(".theories small")) == ["Fits so far", "Fits so far"]
  for each_spill in spills {
    tab.click(site_of(each_spill))
    expect tab.is_visible("They fell in here")
    alike.push(words_on(tab))
    tab.press("escape")
  }

  wait(2s)
  afterward = words_on(tab)
  tab.close()
  Seen { alike, afterward }
}

test "two spills read the same, from the opening until their reports differ" {
  set_time_limit(5m)
  (one, other) = (read_through(spills[0]), read_through(spills[1]))
  for k, words in one.alike { expect words == other.alike[k] }
  expect one.afterward != other.afterward
}

// The color at every place where a duck could be.
fn picture_on(tab: BrowserTab) -> List<Color> {
  case_3.opening().ocean.courses.map(course => color_at(tab, course.at))
}

fn look_through(spill: Spill) -> Seen<List<Color>> {
  Spills.planted.answer_next(spill)
  tab = open_with_gpu(3, browser: "{spill.site}")
  var alike: List<List<Color>> = [picture_on(tab)]
  watch(tab, beaches)
  wait(two_frames)
  choose(tab, site_of(spills[0]), "Release test ducks")
  skip_ahead(tab, time_to_search(20))
  tab.click("Pause")
  wait(two_frames)
  expect tab.texts(css(".watchers b")) == ["69", "0", "0"]
  alike.push(picture_on(tab))

  tab.click("Play")
  skip_ahead(tab, 2s)
  afterward = picture_on(tab)
  tab.close()
  Seen { alike, afterward }
}

test "two spills are drawn the same, from the opening until their reports differ" {
  set_time_limit(40m)
  (one, other) = (look_through(spills[0]), look_through(spills[1]))
  for k, picture in one.alike { expect picture == other.alike[k] }
  expect one.afterward != other.afterward
}
