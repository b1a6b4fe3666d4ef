// The room that things take on the chart. All of it is measured once the chart has been turned.
import shading { Vec2 }
import ../chart/ocean { Ocean }
import ../chart/turn { Turn }

// `half` is half its size.
pub data Patch { middle: Vec2, half: Vec2 }

pub fn Patch.overlaps(self, other: Patch) -> Bool {
  is_within(other.middle - @middle, @half + other.half)
}

pub fn Patch.is_clear_of(self, others: [Patch]) -> Bool {
  not others.any(other => @overlaps(other))
}

pub fn Patch.count_near(self, points: [Vec2], margin: F32) -> Int {
  reach = @half + margin
  points.count(at => is_within(at - @middle, reach))
}

// Where things are shown.
pub data Chart { size: Vec2, beaches: List<Vec2>, sites: List<Vec2>, lanes: List<Vec2> }

pub fn Chart.new(ocean: Ocean, turn: Turn) -> Chart {
  lanes = ocean.courses.map(course => turn.point(course.at))
  Chart {
    size: turn.size(),
    beaches: ocean.beaches.map(beach => lanes[beach.place]),
    sites: ocean.sites.map(site => lanes[site]),
    lanes,
  }
}

pub fn Chart.has_room(self, patch: Patch, taken: [Patch]) -> Bool {
  is_within(patch.middle - @size / 2, @size / 2 - patch.half) and patch.is_clear_of(taken)
}

// A lane counts as hidden if it comes this close.
const lane_margin: F32 = 1

// How many of the lanes' places it would hide.
pub fn Chart.lane_under(self, patch: Patch) -> Int { patch.count_near(@lanes, lane_margin) }

pub fn is_within(offset: Vec2, half: Vec2) -> Bool {
  offset.x.abs() < half.x and offset.y.abs() < half.y
}
