// Which way up the chart is shown. A tall window turns it a quarter clockwise, so that north is on
// the right. The game never hears of this, so a case is the same in every window.
import shading { Vec2, vec2 }
import ./curves { Course }
import ./ocean { chart_size }

pub data Turn { is_quarter: Bool }

pub const wide = Turn { is_quarter: false }
pub const tall = Turn { is_quarter: true }

// The chart's width and height, as it's shown.
pub fn Turn.size(self) -> Vec2 {
  if @is_quarter { vec2(chart_size.y, chart_size.x) } else { chart_size }
}

// Where a point of the chart is shown.
pub fn Turn.point(self, at: Vec2) -> Vec2 {
  if @is_quarter { vec2(chart_size.y - at.y, at.x) } else { at }
}

// The point of the chart that's shown here.
pub fn Turn.back(self, shown: Vec2) -> Vec2 {
  if @is_quarter { vec2(shown.y, chart_size.y - shown.x) } else { shown }
}

pub fn Turn.course(self, course: Course) -> Course {
  heading = if @is_quarter { course.heading.perpendicular() } else { course.heading }
  Course { at: @point(course.at), heading }
}

test "a quarter turn takes the top left corner to the top right, and east to the bottom" {
  expect tall.size() == vec2(110, 160)
  expect tall.course(Course { at: vec2(1, 2), heading: vec2(1, 0) })
    == Course { at: vec2(108, 1), heading: vec2(0, 1) }
  expect tall.back(vec2(108, 1)) == vec2(1, 2)
}
