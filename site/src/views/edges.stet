// The latitudes and longitudes along the chart's edges, and its scale of miles. The labels are in a
// margin below the chart and to its right, where no sign can hide them.
import shading { Vec2, vec2 }
import ../chart/ocean { chart_size, degrees_between_lines, degrees_per_unit, western_edge }
import ../chart/turn { Turn }
import ../play
import ./scale

// A whole degree, where it meets an edge of the chart as that's shown.
data Notch { at: Vec2, inward: Vec2, degrees: Int, name: Text }

fn notches(turn: Turn) -> List<Notch> {
  var found = List<Notch>()
  spans = chart_size * degrees_per_unit
  for degrees in 1..spans.y.round().to_int_clamped() {
    y = chart_size.y - F32(degrees) / degrees_per_unit
    found.extend(pair(turn.point(vec2(0, y)), turn.point(vec2(chart_size.x, y)), degrees, "N"))
  }

  for east in 1..spans.x.round().to_int_clamped() {
    x = F32(east) / degrees_per_unit
    found.extend(
      pair(turn.point(vec2(x, 0)), turn.point(vec2(x, chart_size.y)), western_edge + east, "E")
    )
  }

  found
}

fn pair(one: Vec2, other: Vec2, degrees: Int, letter: Str) -> List<Notch> {
  (inward, name) = ((other - one).normalize_or_zero(), "{degrees}°{letter}")
  [Notch { at: one, inward, degrees, name }, Notch { at: other, inward: -inward, degrees, name }]
}

fn Notch.stroke(self) -> Text {
  reach = @inward * (if @degrees % 5 == 0 { 1.5 } else { 0.7 })
  "M{@at.x} {@at.y}l{reach.x} {reach.y}"
}

fn Notch.has_label(self) -> Bool {
  @degrees % degrees_between_lines == 0 and @inward.x + @inward.y < 0
}

// `scale_at` is the scale's middle, as it's shown.
pub view Edges(scale_at: Vec2) {
  live all = notches(play.turn)

  size = play.turn.size()

  <div
    class="edges"
    style.width="min(100cqw, {size.x / size.y * 100}cqh)"
    style.aspect-ratio="{size.x / size.y}"
  >
    <svg viewBox="0 0 {size.x} {size.y}" aria-hidden="true">
      <path d="M0 0H{size.x}V{size.y}H0z{@all.map(notch => notch.stroke()).join("")}"/>
    </svg>
    for k, notch in @all.filter(notch => notch.has_label()) key k {
      <span
        class={if notch.inward.x < -0.5 { "right" } else { "bottom" }}
        aria-hidden="true"
        style.left="{notch.at.x / size.x * 100}%"
        style.top="{notch.at.y / size.y * 100}%"
      >
        {notch.name}
      </span>
    }
    <div
      class="miles"
      role="img"
      aria-label="A scale of {scale.miles} miles"
      style.left="{scale_at.x / size.x * 100}%"
      style.top="{scale_at.y / size.y * 100}%"
      style.width="{scale.length / size.x * 100}%"
    >
      <b>"0"</b><b>"{scale.miles} miles"</b>
    </div>
  </div>
}
