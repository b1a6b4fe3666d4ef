// A beach's button and its sign. signs.stet finds the sign's place.
import ../chart/ocean { Beach }
import ../play
import ./pin { Pin }
import ./signs

pub view BeachSign(beach: Beach, placement: signs.Placement) {
  live is_watched = play.game.mystery.watchers.beaches.has(beach.place)
  live ducks = play.game.known_ashore(beach.place)

  percent = 100 / play.turn.size().x
  (small, large) = (placement.small.offset * percent, placement.large.offset * percent)
  (small_grip, large_grip) = (placement.small.grip * 100, placement.large.grip * 100)
  (small_line, large_line) =
    (placement.small.tether() * percent, placement.large.tether() * percent)

  <Pin at={play.game.ocean.position(beach.place)}>
    <button
      class="plain beach"
      aria-label="Watch {beach.name}"
      aria-pressed={@is_watched}
      class.replayed={play.game.stage == :replay}
      disabled={play.game.stage == :replay or play.game.is_out_of_time()}
      on.click={play.toggle_watcher(beach.place)}
    >
      <span
        style.--small-spot="calc({small.x}cqw - {small_grip}%) calc({small.y}cqw - 50%)"
        style.--large-spot="calc({large.x}cqw - {large_grip}%) calc({large.y}cqw - 50%)"
        style.--small-width="{signs.Screen.small.largest(beach).x * percent}cqw"
        style.--large-width="{signs.Screen.large.largest(beach).x * percent}cqw"
      >
        <i>{beach.name}</i> if @ducks > 0 { <b>{@ducks.with_commas()}</b> }
      </span>
    </button>
    <hr
      aria-hidden="true"
      style.--small-length="{small_line.length()}cqw"
      style.--small-angle="{small_line.y.atan2(small_line.x)}rad"
      style.--large-length="{large_line.length()}cqw"
      style.--large-angle="{large_line.y.atan2(large_line.x)}rad"
    />
  </Pin>
}
