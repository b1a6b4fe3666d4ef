// A site's tooltip while the clock runs.
import test_tabs { css, role, wait }
import ./looking { open_in_window, wait_for, watch }

with test_tabs

test "a tooltip follows its site's chance while the pointer rests there" {
  set_time_limit(2m)
  tab = open_in_window(7, 1366, 768)
  watch(tab, ["Teal Haven", "Gull Sands", "Eider Ness"])
  wait_for(tab, "Spring 20, year 1")
  tab.hover("27°N 142°E")
  for (day, tip) in [(21, "3%"), (23, "3%"), (24, "4%"), (25, "Ruled out"), (30, "Ruled out")] {
    wait_for(tab, "Spring {day}, year 1")
    expect tab.texts(role(:tooltip)) == [tip]
  }
}
