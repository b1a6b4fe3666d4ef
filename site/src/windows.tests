// A link shares a puzzle, so these play one case in windows of different shapes.
import test_tabs { css }
import ./looking { open_in_window, wait_for, watch }

with test_tabs

test "case 7 is the same puzzle on a laptop and on a phone" {
  set_time_limit(2m)
  (width, height) = each((1366, 768), (390, 800))
  tab = open_in_window(7, width, height)
  watch(tab, ["Teal Haven", "Gull Sands", "Eider Ness"])
  wait_for(tab, "128 days left")
  expect tab.texts(css(".watchers b")) == ["0", "981", "833"]
}
