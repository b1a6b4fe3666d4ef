// The chart's scale of miles, and where it goes.
import shading { Vec2, vec2 }
import ../chart/ocean { Ocean, miles_per_unit }
import ../chart/turn { Turn }
import ./patches { Chart, Patch }
import ./signs { Placement }

pub const miles = 500
pub const length = F32(miles) / miles_per_unit

// Half of the room that it takes, with its words, on a small chart.
const half = vec2(length / 2 + 1, 3.5)

// How far it keeps from each of these. A beach has a watcher and a heap of ducks beside it.
const edge_margin: F32 = 2
const site_margin: F32 = 2
const beach_margin: F32 = 6

// Its middle, as it's shown, once the signs have their places. It keeps clear of signs first, then
// of sites and beaches, then of lanes, and then goes near a corner.
pub fn place(ocean: Ocean, turn: Turn, placements: [Placement]) -> Vec2 {
  (chart, taken) = (Chart(ocean, turn), signs.room_taken(placements, ocean, turn))
  grid_over(chart).min_by(middle => {
    patch = Patch { middle, half }
    (
      taken.count(sign => sign.overlaps(patch)),
      patch.count_near(chart.sites, site_margin) + patch.count_near(chart.beaches, beach_margin),
      chart.lane_under(patch),
      -(middle - chart.size / 2).length(),
    )
  }) else panic("there are places to choose from")
}

const columns = 16
const rows = 32

// The middles that are tried, row by row from the bottom left corner.
fn grid_over(chart: Chart) -> List<Vec2> {
  margin = half + edge_margin
  List.filled_by(columns * rows, k => {
    (across, up) = (F32(k % columns) / F32(columns - 1), F32(k / columns) / F32(rows - 1))
    margin + (chart.size - margin * 2) * vec2(across, 1 - up)
  })
}
