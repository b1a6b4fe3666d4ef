// The great loops of current, which are shaken into place like coins in a tray.
import math { tau }
import random { Rng }
import shading { Vec2, cos, direction, vec2 }

const radii: [F32; _] = [21.0, 18.5, 16.0, 14.5, 13.0, 11.5, 9.5]
const least_gap: F32 = 9.5
const edge_margin: F32 = 6

// `spin` is 1 for clockwise and -1 for the other way. `tilts` turns its two kinds of bulge.
pub data Gyre { center: Vec2, radius: F32, spin: F32, tilts: Vec2 }

fn Gyre.reach(self, toward: Vec2) -> F32 {
  angle = toward.y.atan2(toward.x)
  @radius * (1 + 0.15 * cos(2 * angle + @tilts.x) + 0.06 * cos(3 * angle + @tilts.y))
}

pub fn Gyre.contains(self, at: Vec2) -> Bool { (at - @center).length() < @reach(at - @center) }

// The open water between two gyres, on the line through their centers.
pub fn Gyre.gap_to(self, other: Gyre) -> F32 {
  apart = other.center - @center
  apart.length() - @reach(apart) - other.reach(-apart)
}

// It runs the way that the water does, and ends where it begins.
pub fn Gyre.outline(self) -> List<Vec2> {
  List.filled_by(129, k => {
    outward = direction(F32(k % 128) / 128 * tau * @spin)
    @center + outward * @reach(outward)
  })
}

// Some throws jam before the gyres have come apart, so this keeps the roomiest of several.
pub fn scatter(size: Vec2, edit rng: Rng) -> List<Gyre> {
  var best = throw(size, edit rng)
  for _ in 0..12 {
    if narrowest_gap(best) > least_gap - 1 { break }
    other = throw(size, edit rng)
    if narrowest_gap(other) > narrowest_gap(best) { best = other }
  }

  best
}

fn throw(size: Vec2, edit rng: Rng) -> List<Gyre> {
  var gyres = List<Gyre>()
  for k, radius in radii {
    (center, tilts) = (random_point(edit rng) * size, random_point(edit rng) * F32(tau))
    gyres.push(Gyre { center, radius, spin: if k % 2 == 0 { 1 } else { -1 }, tilts })
  }

  for _ in 0..120 {
    for k in 0..gyres.size { gyres[k].center = jostled(gyres, k, size) }
  }

  gyres
}

fn random_point(edit rng: Rng) -> Vec2 {
  (x, y) = rng.float32_pair()
  vec2(x, y)
}

// Where a gyre's neighbors push it to. They ask for more room than they need, which spreads them
// over the whole chart.
fn jostled(gyres: [Gyre], which: Int, size: Vec2) -> Vec2 {
  gyre = gyres[which]
  var center = gyre.center
  for k, other in gyres {
    if k == which { continue }
    crowding = max(least_gap + 4 - gyre.gap_to(other), 0)
    center += (gyre.center - other.center).normalize_or_zero() * (crowding * 0.4)
  }

  top_left = vec2(gyre.reach(vec2(-1, 0)), gyre.reach(vec2(0, -1))) + edge_margin
  bottom_right = size - vec2(gyre.reach(vec2(1, 0)), gyre.reach(vec2(0, 1))) - edge_margin
  center.max(top_left).min(bottom_right)
}

fn narrowest_gap(gyres: [Gyre]) -> F32 {
  (a, b) = pairs_by_gap(gyres)[0]
  gyres[a].gap_to(gyres[b])
}

fn pairs_by_gap(gyres: [Gyre]) -> List<(Int, Int)> {
  var pairs = List<(Int, Int)>()
  for a in 0..gyres.size {
    for b in 0..a { pairs.push((a, b)) }
  }

  pairs.sorted_by(((a, b)) => gyres[a].gap_to(gyres[b]))
}

// The crossings from one gyre to another. A spanning tree of them runs both ways, so that every
// gyre can be reached from every other. Any other close neighbors get a one-way shortcut.
pub fn crossings(gyres: [Gyre], edit rng: Rng) -> List<(Int, Int)> {
  var groups = List.filled_by(gyres.size, k => k), found = List<(Int, Int)>()
  for (a, b) in pairs_by_gap(gyres) {
    (kept, merged) = (groups[a], groups[b])
    if kept != merged {
      groups = groups.map(group => if group == merged { kept } else { group })
      found.extend([(a, b), (b, a)])
    } else if gyres[a].gap_to(gyres[b]) < least_gap + 6 {
      found.push(if rng.chance(0.5) { (a, b) } else { (b, a) })
    }
  }

  found
}

test "gyres keep clear of each other and stay on the chart" {
  var rng = random.new(each(0..30))
  gyres = scatter(vec2(160, 100), edit rng)
  expect narrowest_gap(gyres) > 7
  expect gyres.all(gyre => gyre.outline().all(at => 0 < at.x < 160 and 0 < at.y < 100))
}
