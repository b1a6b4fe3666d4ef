// The page with a GPU, and what that draws.
import shading { Vec2, sign, vec2 }
import test_tabs { BrowserTab, css, wait }
import ./chart/curves { Course }
import ./chart/ocean { Ocean }
import ./game { Game }
import ./helpers/case_3
import ./helpers/case_7
import ./helpers/driving { choose, open_without_gpu, time_to_search, wait_for, watch }
import ./helpers/picture { color_at, colors_near, on_screen, open_with_gpu, skip_ahead, two_frames }
import ./rules/deduction

with test_tabs

fn take_the_case(tab: BrowserTab) {
  tab.click("Take the case")
  wait(two_frames)  // The opening's trails are only wiped by a frame that's drawn.
}

// Plays the search that `case_3.searched_for` gives, and leaves the clock running.
fn search_for(tab: BrowserTab, days: Int) {
  watch(tab, case_3.watched())
  skip_ahead(tab, time_to_search(days))
}

test "the chart shows land, and lanes that are lighter than the sea beside them" {
  set_time_limit(20m)
  (tab, ocean) = (open_with_gpu(3), case_3.opening().ocean)
  (lane, beach) = (ocean.courses[ocean.sites[0]], ocean.courses[ocean.beaches[0].place])
  expect color_at(tab, beach.at + beach.heading * 4).g > 110
  expect color_at(tab, lane.at).g > color_at(tab, lane.at + lane.heading.perpendicular() * 4).g + 10

  rose = ocean.compass_rose
  expect color_at(tab, rose + vec2(0, -2)).r > color_at(tab, rose + vec2(2, 0)).r + 60
}

test "the opening shows yellow ducks where they're counted, even after the GPU is lost" {
  set_time_limit(20m)
  tab = open_with_gpu(3)
  var game = case_3.opening()
  if each(false, true) {
    tab.lose_gpu(missing_for: 1s)
    wait(3s)
  }

  for _ in 0..3 { game.pass_a_day() }
  counts = game.voyages[0].flotilla.counts
  sites = game.ocean.sites.sorted_by(site => counts[site]).map(site => game.ocean.position(site))
  expect colors_near(tab, sites[sites.size - 1]).any(color => color.is_yellow())
  expect not colors_near(tab, sites[0]).any(color => color.is_yellow())
}

fn thickest_raft(game: Game) -> Vec2 {
  counts = game.voyages[0].flotilla.counts
  game.ocean.position(
    game.ocean.sites.max_by(site => counts[site]) else panic("there are no sites")
  )
}

test "the search shows watchers, their ducks and the shading, but not the ducks at sea" {
  set_time_limit(20m)
  (tab, game) = (open_with_gpu(3), case_3.searched_for(10))
  (ocean, suspects) = (game.ocean, game.mystery.suspects)
  take_the_case(tab)
  search_for(tab, 10)
  tab.click("Pause")
  skip_ahead(tab, 6s)

  expect game.mystery.reports.any(report => report.ducks > 0)
  for k, beach in ocean.beaches[..4] {
    landing = ocean.courses[beach.place]
    expect color_at(tab, watchers_coat(ocean.courses[beach.place])).is_red() == (k < 3)
    expect colors_near(tab, landing.at - landing.heading).any(color => color.is_yellow())
      == (case_3.onlooker_after(10).counted_at(beach.place) > 0)
  }

  chances = deduction.chances(suspects)
  likeliest = ocean.courses[ocean.sites[chances.find(chances.max() else 0) else 0]]
  expect color_at(tab, likeliest.at + likeliest.heading.perpendicular() * 2.5).is_pink()

  cleared = ocean.position(suspects.filter(suspect => suspect.is_ruled_out)[0].site)
  expect color_at(tab, cleared).r > color_at(tab, cleared + vec2(0.7, 0)).r + 30
  expect not colors_near(tab, cleared, 2.5).any(color => color.is_pink())
  expect not colors_near(tab, thickest_raft(case_3.replayed_to(game.day())))
    .any(color => color.is_yellow())
}

test "a cross is drawn on just the sites that are ruled out, and stays when its watcher is moved" {
  set_time_limit(20m)
  (tab, onlooker) = (open_with_gpu(3), case_3.onlooker_after(10))
  ocean = onlooker.ocean
  take_the_case(tab)
  search_for(tab, 10)
  tab.click("Pause")
  for beach in ocean.beaches[2..4] { tab.click("Watch {beach.name}") }
  skip_ahead(tab, 4s)

  expect 0 < ocean.sites.count(site => onlooker.rules_out(site)) < ocean.sites.size - 1
  expect ocean.sites.filter(site => color_at(tab, ocean.position(site)).is_rust())
    == ocean.sites.filter(site => onlooker.rules_out(site))
  expect ocean.beaches[..4].map(
    beach => color_at(tab, watchers_coat(ocean.courses[beach.place])).is_red()
  ) == [true, true, false, true]
}

test "a search that's reopened is drawn with its crosses and its watchers" {
  set_time_limit(20m)
  (tab, onlooker) = (open_with_gpu(3), case_3.onlooker_after(10))
  ocean = onlooker.ocean
  search_for(tab, 10)
  tab.reload()
  wait(two_frames)
  skip_ahead(tab, 4s)

  expect ocean.sites.filter(site => color_at(tab, ocean.position(site)).is_rust())
    == ocean.sites.filter(site => onlooker.rules_out(site))
  expect ocean.beaches[..4].map(
    beach => color_at(tab, watchers_coat(ocean.courses[beach.place])).is_red()
  ) == [true, true, true, false]
}

test "losing the GPU pauses the search, which then goes on as it would have" {
  set_time_limit(20m)
  tab = open_with_gpu(7, 1366, 768)
  tab.set_gpu_drawing(false)
  watch(tab, case_7.watched)
  wait_for(tab, "Spring 1, year 1")
  tab.lose_gpu(missing_for: 1s)
  wait(5s)
  expect tab.is_visible("Play") and tab.texts(css("time")) == ["Spring 1, year 1"]
  expect tab.texts(css(".watchers span")) == case_7.watched

  tab.click("Play")
  wait_for(tab, "Summer 7, year 1")
  expect tab.texts(css(".watchers b")) == ["0", "981", "833"]
}

test "on a phone, a cross is warm and stands on a dark disc, which no stretch of lane does" {
  set_time_limit(20m)
  (tab, onlooker) = (open_with_gpu(3, 390, 800), case_3.onlooker_after(10))
  ocean = onlooker.ocean
  take_the_case(tab)
  search_for(tab, 10)
  tab.click("Pause")
  skip_ahead(tab, 4s)

  for site in ocean.sites.filter(site => onlooker.rules_out(site)) {
    at = turned(ocean.position(site))
    expect color_at(tab, at).is_rust()
    expect color_at(tab, at + vec2(0, 1.2)).b < 45
    expect not color_at(tab, turned(ocean.position(site + 1))).is_rust()
  }
}

test "a site that's crossed off has a white cross and keeps its glow, until it's put back or ruled out" {
  set_time_limit(20m)
  (tab, onlooker) = (open_with_gpu(3), case_3.onlooker_after(10))
  ocean = onlooker.ocean
  doomed = ocean.sites.first_where(site => onlooker.rules_out(site)) else panic("none is ruled out")
  (truth, lane) = (ocean.position(case_3.true_site()), ocean.courses[case_3.true_site()])
  take_the_case(tab)
  for site in [case_3.true_site(), doomed] { choose(tab, ocean.name_of(site), "Cross it off") }
  skip_ahead(tab, 4s)
  expect ocean.sites.filter(site => has_white_cross(tab, ocean.position(site)))
    == [case_3.true_site(), doomed]

  search_for(tab, 10)
  tab.click("Pause")
  skip_ahead(tab, 4s)
  expect has_white_cross(tab, truth) and color_at(tab, ocean.position(doomed)).is_rust()
  expect color_at(tab, truth + lane.heading.perpendicular() * 2.5).is_pink()

  choose(tab, ocean.name_of(case_3.true_site()), "Put it back")
  skip_ahead(tab, 4s)
  expect not ocean.sites.any(site => has_white_cross(tab, ocean.position(site)))
}

// A likely site's buoy has a white middle too, but no dark disc.
fn has_white_cross(tab: BrowserTab, at: Vec2) -> Bool {
  color_at(tab, at).is_white() and color_at(tab, at + vec2(0, 1)).b < 45
}

fn watchers_coat(landing: Course) -> Vec2 {
  landing.at + landing.heading * 1.5 + vec2(sign(landing.heading.x) * 1.5, -1.6)
}

test "white test ducks appear at the site whose button was chosen" {
  set_time_limit(20m)
  (tab, ocean) = (open_with_gpu(3), case_3.opening().ocean)
  site = ocean.sites[20]
  take_the_case(tab)
  expect not colors_near(tab, ocean.position(site), 0.5).any(color => color.is_white())

  choose(tab, ocean.name_of(site), "Release test ducks")
  tab.click("Pause")
  wait(two_frames)
  expect colors_near(tab, ocean.position(site), 0.5).any(color => color.is_white())
}

test "a guess plants a flag, shows the lost container, and replays the voyage from there" {
  set_time_limit(20m)
  (tab, ocean) = (open_with_gpu(3), case_3.opening().ocean)
  (guess, truth) = (ocean.position(ocean.sites[20]), ocean.position(case_3.true_site()))
  tab.click("Take the case")
  choose(tab, ocean.name_of(ocean.sites[20]), "They fell in here")
  wait(3s)
  expect color_at(tab, guess + vec2(1, -5)).is_white()
  expect colors_near(tab, truth, 0.4).any(color => color.is_red())

  later = case_3.replayed_to(case_3.replayed_to(0).day() + 22)
  expect colors_near(tab, thickest_raft(later)).any(color => color.is_yellow())
  expect not colors_near(tab, guess).any(color => color.is_yellow())

  tab.click("Next case")
  wait(two_frames * 2)
  expect not colors_near(tab, truth).any(color => color.is_red() or color.is_yellow())

  // The next ocean has an island where this one had a lane.
  island = Ocean(4).islands
    .filter(island => island.radius > 5)
    .sorted_by(
      island => curves.distance_to(ocean.courses.map(course => course.at), island.center)
    )[0]
  expect color_at(tab, island.center).r > 100
}

test "an arrival sends sparks up the lane from its beach" {
  set_time_limit(20m)
  (tab, game) = (open_with_gpu(3), case_3.searched_for(10))
  search_for(tab, 10)

  // Only a spark is this pink so near the shore, and none is left a while after the clock stops.
  landing = game.ocean.courses[game.ocean.beaches[2].place]
  lane = List.filled_by(
    21,
    k => landing.at + vec2(-3.5 - F32(k / 7), F32(k % 7) * 0.4 - 1.2).rotate(landing.heading),
  )
  expect lane.any(at => color_at(tab, at).is_hot_pink())
  tab.click("Pause")
  skip_ahead(tab, 3s)
  expect not lane.any(at => color_at(tab, at).is_hot_pink())
}

test "a side lane is drawn in its strong season, and not while it's closed" {
  set_time_limit(20m)
  (tab, ocean) = (open_with_gpu(3), case_3.opening().ocean)
  lane = ocean.lanes.first_where(lane => lane.shares == [0, 20, 55, 30])
    else panic("no crossing peaks in summer")
  (at, next) = (lane.points[lane.points.size / 2], lane.points[lane.points.size / 2 + 1])
  beside_the_dots = at + (next - at).perpendicular() * 0.7
  take_the_case(tab)
  in_winter = color_at(tab, beside_the_dots)

  tab.click("Play")
  tab.click("Hurry")
  skip_ahead(tab, 6s)
  expect tab.has_text(css("time"), "Summer")
  expect color_at(tab, beside_the_dots).g > in_winter.g + 15
}

test "the buttons for sites and beaches lie just where those are drawn" {
  set_time_limit(20m)
  (tab, ocean) = (open_without_gpu(3), case_3.opening().ocean)
  sites = ocean.sites.map(site => (ocean.name_of(site), site))
  beaches = ocean.beaches.map(beach => ("Watch {beach.name}", beach.place))
  is_tall = each(false, true)
  if is_tall {
    tab.resize(390, 800)
    tab.reload()
  }

  tab.click("Take the case")
  for (label, place) in sites + beaches {
    (button, at) = (tab.bounding_box(label), ocean.position(place))
    (x, y) = on_screen(tab, if is_tall { turned(at) } else { at })
    expect (button.x + button.width / 2.0 - x).abs() < 1.0
    expect (button.y + button.height / 2.0 - y).abs() < 1.0
  }
}

fn turned(at: Vec2) -> Vec2 { vec2(110 - at.y, at.x) }

test "a tall window turns the land, the lanes and the compass rose, but not the watchers" {
  set_time_limit(20m)
  (tab, onlooker) = (open_with_gpu(3, 550, 1200), case_3.onlooker_after(10))
  ocean = onlooker.ocean
  take_the_case(tab)
  search_for(tab, 10)
  tab.click("Pause")
  skip_ahead(tab, 4s)

  expect ocean.sites.filter(site => color_at(tab, turned(ocean.position(site))).is_rust())
    == ocean.sites.filter(site => onlooker.rules_out(site))
  for beach in ocean.beaches[..3] {
    landing = ocean.courses[beach.place]
    at = turned(landing.at)
    heading = turned(landing.at + landing.heading) - at
    expect color_at(tab, watchers_coat(Course { at, heading })).is_red()
  }

  (lane, beach) = (ocean.courses[ocean.sites[20]], ocean.courses[ocean.beaches[3].place])
  on_lane = lane.at + lane.heading * 2
  expect color_at(tab, turned(beach.at + beach.heading * 3)).g > 110
  expect color_at(tab, turned(on_lane)).g
    > color_at(tab, turned(on_lane + lane.heading.perpendicular() * 4)).g + 10

  rose = turned(ocean.compass_rose)
  expect color_at(tab, rose + vec2(2, 0)).r > color_at(tab, rose + vec2(0, -2)).r + 60

  choose(tab, ocean.name_of(case_3.true_site()), "Release test ducks")
  tab.click("Pause")
  wait(two_frames)
  expect colors_near(tab, turned(ocean.position(case_3.true_site())), 0.5)
    .any(color => color.is_white())
}

test "test ducks leave a trail behind them" {
  set_time_limit(20m)
  (tab, ocean) = (open_with_gpu(3), case_3.opening().ocean)
  tab.click("Take the case")
  choose(tab, ocean.name_of(ocean.sites[0]), "Release test ducks")
  choose(tab, ocean.name_of(ocean.sites[20]), "Release test ducks")
  wait(5s)

  // The second batch is green, and by now it's well past the next site.
  passed = ocean.position(ocean.sites[21])
  expect colors_near(tab, passed, 1.5)
    .any(color => color.g > 150 and color.g > color.r + 40 and color.g > color.b)
}

test "a raft is a solid crowd, and not just the few ducks that are drawn large" {
  set_time_limit(20m)
  tab = open_with_gpu(3)
  var game = case_3.opening()
  game.pass_a_day()
  expect colors_near(tab, thickest_raft(game), 1.2).all(color => color.r > color.b + 40)
}
