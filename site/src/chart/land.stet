// The islands, which grow wherever the lanes leave room.
import random { Rng }
import shading { Vec2, noise, vec2 }
import ./curves
import ./gyres { Gyre }

const most_islands = 18
const lane_clearance: F32 = 4.5

pub data Island { center: Vec2, radius: F32, seed: F32 }

// Roughly how far inland a point is, which is negative at sea. The shaders draw the coast from this
// too, so a beach is always where the land meets the water.
pub fn Island.inland(self, at: Vec2) -> F32 {
  local = (at - @center) / @radius
  bays = noise(local * 1.3 + @seed) * 0.75 + noise(local.rotate(vec2(2.4, 1.8)) + @seed) * 0.3

  // Headlands are worn back beyond the radius, or a large island's would reach the lanes.
  wear = max((at - @center).length() - @radius, 0).powi(2) * 0.5
  coves = (noise(at.rotate(vec2(0.22, 0.17))) - 0.6) * min(@radius * 0.55, 6)
  (0.45 + bays - local.length()) * @radius - wear + coves + (noise(at * 0.8) - 0.5) * 0.8
}

// Where a straight line from `offshore` to the island's center first meets land. It's none if
// that point isn't offshore at all.
pub fn Island.coast_from(self, offshore: Vec2) -> Vec2? {
  if @inland(offshore) > 0 { return none }
  steps = ((@center - offshore).length() * 10).to_int_clamped(1, 1000)
  for step in 0..steps {
    at = offshore.mix(@center, F32(step) / F32(steps))
    if @inland(at) > 0 { return at }
  }

  none
}

// `room` is the distance to the nearest lane or island.
data Plot { at: Vec2, room: F32 }

// Fills the widest stretch of open water again and again, so the roomiest islands come first.
pub fn raise(size: Vec2, lanes: [Vec2], gyres: [Gyre], edit rng: Rng) -> List<Island> {
  var plots = survey(size, lanes), islands = List<Island>()

  // The smallest gyre is left empty, for the compass rose.
  plots.retain(plot => not gyres[gyres.size - 1].contains(plot.at))
  while islands.size < most_islands {
    plot = copy (plots.max_by(plot => plot.room) else break)
    if plot.room < lane_clearance + 1.5 { break }

    // An island inside a gyre is kept small, so that a lane has room to curl in to it.
    is_encircled = gyres.any(gyre => gyre.contains(plot.at))
    radius = (plot.room - lane_clearance) * (if is_encircled { 0.55 } else { 0.8 })
    islands.push(Island { center: plot.at, radius, seed: F32(rng.below(200)) })
    for edit other in plots {
      other.room = min(other.room, (other.at - plot.at).length() - radius)
    }
  }

  islands
}

fn survey(size: Vec2, lanes: [Vec2]) -> List<Plot> {
  List.filled_by(49 * 49, k => {
    at = vec2(F32(k % 49), F32(k / 49)) / 48 * size
    Plot { at, room: curves.distance_to(lanes, at) }
  })
}
