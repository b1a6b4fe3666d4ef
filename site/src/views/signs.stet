// Finds a spot for each beach's sign, where it hides as little as it can.
import shading { Vec2, vec2 }
import ../chart/ocean { Ocean, portrait }
import ../rules/currents { Place }

// `offset` goes from the beach to a point on the sign. `grip` says which point, from 0 for its left
// end to 1 for its right.
pub data Spot { offset: Vec2, grip: F32 }

// These are in order of preference, and all leave room for a watcher and a heap of ducks.
const spots = [
  Spot { offset: vec2(0, 5), grip: 0.5 },
  Spot { offset: vec2(0, 5), grip: 0.05 },
  Spot { offset: vec2(0, 5), grip: 0.95 },
  Spot { offset: vec2(4.5, 0), grip: 0 },
  Spot { offset: vec2(-4.5, 0), grip: 1 },
  Spot { offset: vec2(0, -9), grip: 0.5 },
  Spot { offset: vec2(0, -9), grip: 0.15 },
  Spot { offset: vec2(0, -9), grip: 0.85 },
]

pub fn best_spot(ocean: Ocean, beach: Place) -> Spot {
  spots.sorted_by(spot => spot.nuisance(ocean, ocean.position(beach)))[0]
}

// Leaving the chart is worse than hiding a site, and that's worse than hiding a stretch of lane.
fn Spot.nuisance(self, ocean: Ocean, beach: Vec2) -> (Bool, Int, Int) {
  // Text has a least size, so a sign takes up more of a phone's chart.
  half = if ocean.size == portrait { vec2(17, 2.7) } else { vec2(10, 1.8) }
  center = beach + @offset + vec2(half.x * (1 - 2 * @grip), 0)
  (
    not is_within(center - ocean.size / 2, ocean.size / 2 - half),
    ocean.sites.count(site => is_within(ocean.position(site) - center, half + 2)),
    ocean.courses.count(course => is_within(course.at - center, half + 1)),
  )
}

fn is_within(offset: Vec2, half: Vec2) -> Bool {
  offset.x.abs() < half.x and offset.y.abs() < half.y
}
