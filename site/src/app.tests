import shading { Vec2 }
import test_tabs { css, open_blank_tab, wait }

test "the chart shows land, and lanes that are lighter than the sea beside them" with test_tabs {
  tab = open_blank_tab()
  tab.add_gpu()
  tab.resize(640, 400)
  tab.visit("/")
  wait(50ms)

  ocean = Ocean(3, vec2(160, 100))
  (lane, beach) = (ocean.courses[ocean.sites[0]], ocean.courses[ocean.beaches[0].place])
  spots: List<Vec2> = [
    beach.at + beach.heading * 2,
    lane.at,
    lane.at + lane.heading.perpendicular() * 3,
  ]
  greens = spots.map(at => tab.color_at(css("canvas"), F64(at.x * 4), F64(at.y * 4)).g)
  expect greens[0] > 120 and greens[1] > greens[2] + 10
}
