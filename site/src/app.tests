import test_tabs { wait }
import ./looking { color_at, colors_near, look, open_with_gpu, opening }

with test_tabs

test "the chart shows land, and lanes that are lighter than the sea beside them" {
  set_time_limit(2m)
  (tab, ocean) = (open_with_gpu(), opening().ocean)
  (lane, beach) = (ocean.courses[ocean.sites[0]], ocean.courses[ocean.beaches[0].place])
  expect color_at(tab, beach.at + beach.heading * 4).g > 110
  expect color_at(tab, lane.at).g > color_at(tab, lane.at + lane.heading.perpendicular() * 4).g + 10
}

test "the opening shows yellow ducks where they're counted, even after the GPU is lost" {
  set_time_limit(2m)
  tab = open_with_gpu()
  var game = opening()
  if each(false, true) {
    tab.lose_gpu(missing_for: 1s)
    look(tab, 3s)
  }

  for _ in 0..3 { game.pass_a_day() }
  counts = game.voyages[0].flotilla.counts
  sites = game.ocean.sites.sorted_by(site => counts[site]).map(site => game.ocean.position(site))
  expect colors_near(tab, sites[sites.size - 1]).any(color => color.is_yellow())
  expect not colors_near(tab, sites[0]).any(color => color.is_yellow())
}
