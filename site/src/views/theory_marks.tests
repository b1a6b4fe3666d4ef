import test_tabs { BoundingBox, BrowserTab, css }
import ../helpers/driving { choose, open_in_window, try_theory }
import ../helpers/measures { middle_of, pixels_per_unit }

with test_tabs

// The flag is 6.4 of the chart's units high, and flies 3.8 to the right of its site.
fn flag_on(tab: BrowserTab, site: BoundingBox) -> BoundingBox {
  unit = pixels_per_unit(tab)
  BoundingBox {
    x: middle_of(site).x - 0.4 * unit,
    y: middle_of(site).y - 6.4 * unit,
    width: 4.2 * unit,
    height: 6.4 * unit,
  }
}

// On the laptop 5°N 133°E is just below the guess, and on the phone 12°N 136°E is.
test "in the replay, no number or sign hides the guess's flag, and no number hides another" {
  set_time_limit(3m)
  (width, height) = each((1366, 768), (390, 800))
  tab = open_in_window(7, width, height)
  tab.click("Take the case")
  for day in 1..=each(1, 3) { try_theory(tab, "10°N 133°E", day) }
  for site in ["5°N 133°E", "12°N 136°E"] { try_theory(tab, site, 1) }
  flag = flag_on(tab, tab.bounding_box("10°N 133°E"))
  expect tab.bounding_boxes(css(".theory-mark i")).any(number => number.overlaps(flag))

  choose(tab, "10°N 133°E", "They fell in here")
  rows = tab.bounding_boxes(css(".theory-mark div"))
  expect rows.size == 3
  expect not tab.bounding_boxes(css(".beach span")).any(sign => sign.overlaps(flag))
  for row in rows {
    expect not row.overlaps(flag) and rows.count(other => other.overlaps(row)) == 1
  }
}
