// These measure the signs as a browser lays them out. The opening puts figures on them.
import random
import test_tabs { BoundingBox, BrowserTab, css, wait }
import ../game { Game }
import ../helpers/driving { choose, open_in_window, watch }
import ../helpers/measures { middle_of, pixels_per_unit, shrunk }

with test_tabs

fn sign_of(beach: Str) -> Text { css("[aria-label=\"Watch {beach}\"] span") }

test "on a phone, a tap on a sign posts a watcher on that beach, and not on its neighbor" {
  set_time_limit(2m)
  tab = open_in_window(5, 390, 664)
  tap_middle(tab, sign_of("Eider Ness"))
  expect tab.texts(css(".watchers span")) == ["Eider Ness"]
}

// The tap goes to whatever is on top there.
fn tap_middle(tab: BrowserTab, target: Str) {
  box = tab.bounding_box(target)
  tab.finger_down(css("main"), box.x + box.width / 2.0, box.y + box.height / 2.0)
  tab.finger_up()
}

test "the middle of a sign posts and recalls its watcher, and a site beside it opens its menu" {
  set_time_limit(2m)
  (case_number, beach, site) =
    each((8, "Cape Loofah", "39°N 168°E"), (3, "Sponge Bank", "38°N 115°E"))
  tab = open_in_window(case_number, 1366, 768)
  tab.click("Take the case")
  tap_middle(tab, sign_of(beach))
  expect tab.texts(css(".watchers span")) == [beach]
  tap_middle(tab, sign_of(beach))
  expect tab.count(css(".watchers span")) == 0
  tap_middle(tab, site)
  expect tab.has_text(css(".site-name"), site)
}

test "on a phone that's held sideways, a figure isn't cut off by the edge of the chart" {
  set_time_limit(2m)
  tab = open_in_window(3, 700, 400)
  sign = tab.bounding_box(sign_of("Bubble Reach"))
  expect sign.x + sign.width <= tab.bounding_box(css(".sea")).width
}

test "a sign that has had to stand aside has a line from its beach" {
  set_time_limit(2m)
  tab = open_in_window(10, 390, 800)
  line = tab.bounding_box(css("[aria-label=\"Watch Cold Tap\"] + hr"))
  expect line.overlaps(shrunk(tab.bounding_box("Watch Cold Tap"), 0.1))
  sign = tab.bounding_box(sign_of("Cold Tap"))
  expect line.overlaps(BoundingBox {
    ..shrunk(sign, 0.1),
    x: sign.x - 1.0,
    width: sign.width + 2.0,
  })

  expect tab.bounding_box(css("[aria-label=\"Watch Gull Sands\"] + hr")).width == 0.0
}

// A cross reaches 2 of the chart's units from its site, and a ring less. The container rocks within
// 3.2 across and 2.5 up or down.
fn marks_on(tab: BrowserTab, sites: Str, across: F64 = 2.0, up: F64 = 2.0) -> List<BoundingBox> {
  unit = pixels_per_unit(tab)
  tab.bounding_boxes(sites).map(site => BoundingBox {
    x: middle_of(site).x - across * unit,
    y: middle_of(site).y - up * unit,
    width: 2.0 * across * unit,
    height: 2.0 * up * unit,
  })
}

fn container_at(tab: BrowserTab, site: Str) -> List<BoundingBox> { marks_on(tab, site, 3.2, 2.5) }

fn expect_in_view(tab: BrowserTab, marks: [BoundingBox]) {
  signs = tab.bounding_boxes(css(".beach span"))
  expect marks.filter(mark => signs.any(sign => sign.overlaps(mark))) == []
  expect not tab.overflows_horizontally(css(".beach span, .beach span *"))
}

test "on a phone, a sign doesn't hide the sites that were crossed off beside its beach" {
  set_time_limit(2m)
  tab = open_in_window(3, 390, 800)
  tab.click("Take the case")
  sites: [Str; _] = ["11°N 115°E", "7°N 116°E"]
  for site in sites { choose(tab, site, "Cross it off") }

  watch(tab, ["Gull Sands"])
  expect tab.texts(css(".running")) == ["64 sites still in the running"]
  for site in sites { expect_in_view(tab, marks_on(tab, site)) }
}

test "on a phone, a sign doesn't hide the true site, or the lost container in the replay" {
  set_time_limit(2m)
  tab = open_in_window(236, 390, 800)
  watch(tab, ["Flannel Strand"])
  expect_in_view(tab, marks_on(tab, "31°N 115°E"))

  container = container_at(tab, "31°N 115°E")
  choose(tab, "26°N 159°E", "They fell in here")
  expect tab.has_text(css(".verdict"), "They fell in at 31°N 115°E")
  expect tab.has_text(css(".verdict"), "2,782 miles out") and tab.is_visible("0 points")
  expect_in_view(tab, container)
  wait(10s)
  expect tab.is_visible(css("[aria-label=\"Watch Flannel Strand\"] b"))
  expect_in_view(tab, container)
}

type CaseNumber = Int where 1 <= it <= 9999
type Pixels = Int where 280 <= it <= 1600

test "in any case and window, each sign is whole and clear of the other beaches and their signs" (
  case_number: CaseNumber,
  width: Pixels,
  height: Pixels,
) {
  set_time_limit(5m)
  tab = open_in_window(case_number, width, height)
  expect_clear_signs(tab)

  // A phone that's turned keeps its chart, which then has far less room.
  tab.resize(height, width)
  expect_clear_signs(tab)
}

test "each sign is whole and clear in the first three cases, on a phone" {
  set_time_limit(2m)
  expect_clear_signs(open_in_window(each(1..=3), 390, 800))
}

test "in any case and window, no sign hides any site, or the container after any guess" {
  set_time_limit(5m)
  var rng = random.new(each(0..12))
  (width, height) = (rng.between(280, 900), rng.between(280, 900))
  case_number = rng.between(1, 9999)
  tab = open_in_window(case_number, width, height)
  with_figures = tab.bounding_boxes(css(".beach span"))
  tab.click("Take the case")
  sites = marks_on(tab, css(".site"))
  expect_in_view(tab, sites)
  expect not sites.any(site => with_figures.any(sign => sign.overlaps(site)))

  var game = Game(case_number)
  game.begin_search()
  guess = game.ocean.sites[rng.below(sites.size)]
  game.guess(guess)
  truth = game.mystery.solution()?.site else panic("a guess was made")
  container = container_at(tab, game.ocean.name_of(truth))
  choose(tab, game.ocean.name_of(guess), "They fell in here")
  expect_in_view(tab, container)
}

test "in any case and window, a tap on the middle of a sign or a site reaches it" {
  set_time_limit(5m)
  var rng = random.new(each(0..20))
  (width, height) = (rng.between(280, 1600), rng.between(280, 1600))
  expect_clear_middles(open_in_window(rng.between(1, 9999), width, height))
}

test "in the first twenty cases, on a laptop and a phone, a tap on the middle of a sign or a site reaches it" {
  set_time_limit(5m)
  (width, height) = each((1366, 768), (390, 800))
  expect_clear_middles(open_in_window(each(1..=20), width, height))
}

// A sign's middle moves as its figure grows, so the opening's wider signs are measured too.
fn expect_clear_middles(tab: BrowserTab) {
  with_figures = tab.bounding_boxes(css(".beach span"))
  tab.click("Take the case")
  (signs, sites) = (tab.bounding_boxes(css(".beach span")), tab.bounding_boxes(css(".site")))
  for sign in signs + with_figures { expect not sites.any(site => is_middle_in(sign, site)) }
  for site in sites { expect sites.count(other => is_middle_in(site, other)) == 1 }

  // These fail if anything else is on top. A site could only be hidden by a sign or a beach.
  beaches = tab.bounding_boxes(css(".beach"))
  for k, beach in beaches {
    middle = middle_of(signs[k])
    tab.point_at(css(".pin:nth-child({k + 1}) .beach"), middle.x - beach.x, middle.y - beach.y)
  }

  others = signs + beaches
  for k, site in sites {
    if not others.any(other => other.overlaps(shrunk(site, 0.05))) { continue }
    button = css(".pin:nth-child({signs.size + k + 1}) .site")
    tab.point_at(button, site.width / 2.0, site.height / 2.0)
  }
}

fn is_middle_in(box: BoundingBox, circle: BoundingBox) -> Bool {
  (middle, center) = (middle_of(box), middle_of(circle))
  (middle.x - center.x).hypot(middle.y - center.y) <= circle.width / 2.0
}

fn expect_clear_signs(tab: BrowserTab) {
  sea = tab.bounding_box(css(".sea"))
  (signs, beaches) = (tab.bounding_boxes(css(".beach span")), tab.bounding_boxes(css(".beach")))
  expect signs.size == beaches.size
  expect not tab.overflows_horizontally(css(".beach span, .beach span *"))
  for k, sign in signs {
    expect 0.0 <= sign.x and sign.x + sign.width <= sea.width
    expect 0.0 <= sign.y and sign.y + sign.height <= sea.height
    for other in 0..signs.size {
      if other == k { continue }
      expect not sign.overlaps(signs[other])
      expect not sign.overlaps(shrunk(beaches[other], 0.28))  // That's the beach's marker.
      expect not shrunk(sign, 0.05).overlaps(beaches[other])
    }
  }
}
