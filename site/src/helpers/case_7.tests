// Case 7 on the page. Its ducks fell in at 5°N 133°E on Winter 14.
import test_tabs { BrowserTab }
import ./driving { open_in_window, wait_for, watch }

// Where its three watchers are posted, on the first day.
pub const watched: List<Text> = ["Teal Haven", "Gull Sands", "Eider Ness"]

// The third posting starts the clock.
pub fn with_watchers(width: Int = 1366, height: Int = 768) -> BrowserTab {
  tab = open_in_window(7, width, height)
  watch(tab, watched)
  tab
}

// The watchers have reported up to this date of year 1, such as "Summer 7".
pub fn running_on(date: Str, width: Int = 1366, height: Int = 768) -> BrowserTab {
  tab = with_watchers(width, height)
  wait_for(tab, "{date}, year 1")
  tab
}

pub fn paused_on(date: Str, width: Int = 1366, height: Int = 768) -> BrowserTab {
  tab = running_on(date, width, height)
  tab.click("Pause")
  tab
}
