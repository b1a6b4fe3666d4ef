// Case 7 on the page. Its ducks fell in at 5°N 133°E on Winter 14.
import test_tabs { BrowserTab }
import ./driving { open_in_window, wait_for, watch }

// Three watchers have reported from the first day up to this date of year 1.
pub fn paused_on(date: Str, width: Int = 1366, height: Int = 768) -> BrowserTab {
  tab = open_in_window(7, width, height)
  watch(tab, ["Teal Haven", "Gull Sands", "Eider Ness"])
  wait_for(tab, "{date}, year 1")
  tab.click("Pause")
  tab
}
