import test_tabs { BoundingBox, BrowserTab, css }
import ../helpers/driving { open_in_window }
import ../helpers/measures { middle_of }

with test_tabs

// Reads a position off one edge, between two of its labels, as a player would.
fn degrees_at(tab: BrowserTab, site: Str, side: Str, from: Str, to: Str) -> F64 {
  [a, b, at] = [css(".edges .{side}", text: from), css(".edges .{side}", text: to), "{site}"]
      .map(target => middle_of(tab.bounding_box(target)))
      .map(middle => if side == "top" or side == "bottom" { middle.x } else { middle.y })
    else panic("there are three")
  (at - a) / (b - a) * 10.0
}

test "a site lies where the edges say, and by the scale the longer side is 4,000 miles" {
  set_time_limit(2m)
  is_tall = each(false, true)
  tab = if is_tall { open_in_window(7, 390, 800) } else { open_in_window(7, 1366, 768) }
  tab.click("Take the case")
  (latitudes, longitudes) = if is_tall { ("bottom", "right") } else { ("right", "bottom") }
  expect tab.texts(css(".edges .{latitudes}")) == ["10°N", "20°N", "30°N", "40°N"]
  for (site, north, east) in [("10°N 133°E", 10.0, 133.0), ("36°N 165°E", 36.0, 165.0)] {
    expect (10.0 + degrees_at(tab, site, latitudes, "10°N", "20°N") - north).abs() <= 0.5
    expect (130.0 + degrees_at(tab, site, longitudes, "130°E", "140°E") - east).abs() <= 0.5
  }

  (chart, scale) = (tab.bounding_box(css(".marks")), tab.bounding_box(css(".miles")))
  expect tab.texts(css(".miles b")) == ["0", "500 miles"]
  expect (max(chart.width, chart.height) / scale.width * 500.0 - 4000.0).abs() < 5.0
}

test "the scale and the edges' labels are in sight, and no sign hides them" {
  set_time_limit(5m)
  (width, height) = each((1366, 768), (390, 800))
  tab = open_in_window(each(1..=8), width, height)
  covers = tab.bounding_boxes(css(".beach span, .logbook"))
  for part in tab.bounding_boxes(css(".miles, .edges span")) {
    expect 0.0 <= part.x and part.x + part.width <= F64(width) + 0.1
    expect 0.0 <= part.y and part.y + part.height <= F64(height) + 0.1
    inside = BoundingBox { ..part, width: part.width - 0.1, height: part.height - 0.1 }
    expect not covers.any(cover => cover.overlaps(inside))
  }
}
