// The tests' own measures of what a browser lays out. They take no size from the code that they
// check.
import test_tabs { BoundingBox, BrowserTab, css }

pub data Point { x: F64, y: F64 }

pub fn middle_of(box: BoundingBox) -> Point {
  Point { x: box.x + box.width / 2.0, y: box.y + box.height / 2.0 }
}

// A box with the same middle, and this share of the width and the height.
pub fn shrunk(box: BoundingBox, share: F64) -> BoundingBox {
  (middle, width, height) = (middle_of(box), box.width * share, box.height * share)
  BoundingBox { x: middle.x - width / 2.0, y: middle.y - height / 2.0, width, height }
}

// The chart's longer side is 160 of its units.
pub fn pixels_per_unit(tab: BrowserTab) -> F64 {
  chart = tab.bounding_box(css(".marks"))
  max(chart.width, chart.height) / 160.0
}
