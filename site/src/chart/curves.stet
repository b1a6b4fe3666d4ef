// Curves, kept as lists of points.
import shading { Vec2 }

// A point, and the unit vector along which the water passes it.
pub data Course { at: Vec2, heading: Vec2 }

pub fn length_of(curve: [Vec2]) -> F32 {
  var length: F32 = 0
  for k in 1..curve.size { length += (curve[k] - curve[k - 1]).length() }
  length
}

// The same curve, cut into pieces of equal length.
pub fn resample(curve: [Vec2], pieces: Int) -> List<Vec2> {
  piece_length = length_of(curve) / F32(pieces)
  var points: List<Vec2> = [curve[0]]
  var passed: F32 = 0
  for k in 1..curve.size {
    length = (curve[k] - curve[k - 1]).length()
    while points.size < pieces and F32(points.size) * piece_length < passed + length {
      points.push(curve[k - 1].mix(curve[k], (F32(points.size) * piece_length - passed) / length))
    }

    passed += length
  }

  points.push(curve[curve.size - 1])
  points
}

// A cubic Bézier curve that leaves along one course and arrives along the other.
pub fn sweep(from: Course, to: Course) -> List<Vec2> {
  pull = (to.at - from.at).length() * 0.4
  (second, third) = (from.at + from.heading * pull, to.at - to.heading * pull)
  List.filled_by(33, k => {
    t = F32(k) / 32
    middle = second.mix(third, t)
    from.at.mix(second, t).mix(middle, t).mix(middle.mix(third.mix(to.at, t), t), t)
  })
}

// How awkward that sweep would be. Short is better than long, and gentle is better still.
pub fn awkwardness(from: Course, to: Course) -> F32 {
  chord = to.at - from.at
  along = chord.normalize_or_zero()
  turning = (1 - along.dot(from.heading)).powi(2) + (1 - along.dot(to.heading)).powi(2)
  chord.length() + turning * 70
}

pub fn distance_to(points: [Vec2], at: Vec2) -> F32 {
  var nearest: F32 = 1e9
  for point in points { nearest = min(nearest, (point - at).length_squared()) }
  nearest.sqrt()
}

test "resampling spaces the points evenly, even round a corner" {
  corner = [shading.vec2(0, 0), shading.vec2(4, 0), shading.vec2(4, 2)]
  expect resample(corner, 3).map(point => (point.x, point.y))
    == [(0.0, 0.0), (2.0, 0.0), (4.0, 0.0), (4.0, 2.0)]
}
