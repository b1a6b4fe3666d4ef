// Holds a control over a point of the chart, whichever way up that's shown.
import shading { Vec2 }
import ../play

pub view Pin(at: Vec2, children: view()) {
  percent = play.turn.point(at) / play.turn.size() * 100

  <div class="pin" style.left="{percent.x}%" style.top="{percent.y}%">children()</div>
}
