// These measure the signs as a browser lays them out. The opening puts figures on them.
import test_tabs { BrowserTab, css, open_blank_tab }

with test_tabs

fn open_in_window(case_number: Int, width: Int, height: Int) -> BrowserTab {
  tab = open_blank_tab()
  tab.set_frame_rate(1)
  tab.resize(width, height)
  tab.visit("/?case={case_number}")
  tab
}

fn sign_of(beach: Str) -> Text { css("[aria-label=\"Watch {beach}\"] span") }

test "on a phone, a tap on a sign posts a watcher on that beach, and not on its neighbor" {
  set_time_limit(2m)
  tab = open_in_window(5, 390, 664)
  sign = tab.bounding_box(sign_of("Eider Ness"))
  tab.finger_down(css("main"), sign.x + sign.width / 2.0, sign.y + sign.height / 2.0)
  tab.finger_up()
  expect tab.texts(css(".watchers span")) == ["Eider Ness"]
}

test "on a phone that's held sideways, a figure isn't cut off by the edge of the chart" {
  set_time_limit(2m)
  tab = open_in_window(3, 700, 400)
  sign = tab.bounding_box(sign_of("Bubble Reach"))
  expect sign.x + sign.width <= tab.bounding_box(css(".sea")).width
}
