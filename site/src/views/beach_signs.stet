// A beach's button and its sign. signs.stet finds the sign's place.
import ../chart/ocean { Beach }
import ../play
import ./pin { Pin }
import ./signs

// style.css chooses between the two spots, so a sign follows the window as it's resized.
pub view BeachSign(beach: Beach, when_small: signs.Spot, when_large: signs.Spot) {
  live is_watched = play.game.mystery.watchers.beaches.has(beach.place)
  live ducks = play.game.known_ashore(beach.place)

  percent = 100 / play.turn.size().x
  (small, large) = (when_small.offset * percent, when_large.offset * percent)
  (small_line, large_line) = (when_small.tether() * percent, when_large.tether() * percent)

  <Pin at={play.game.ocean.position(beach.place)}>
    <button
      class="plain beach"
      aria-label="Watch {beach.name}"
      aria-pressed={@is_watched}
      class.replayed={play.game.stage == :replay}
      disabled={play.game.stage == :replay or play.game.is_out_of_time()}
      on.click={play.toggle_watcher(beach.place)}
    >
      <span
        style.--small-spot="calc({small.x}cqw - {when_small.grip * 100}%) calc({small.y}cqw - 50%)"
        style.--large-spot="calc({large.x}cqw - {when_large.grip * 100}%) calc({large.y}cqw - 50%)"
        style.--small-width="{signs.Screen.small.largest(beach).x * percent}cqw"
        style.--large-width="{signs.Screen.large.largest(beach).x * percent}cqw"
      >
        <i>{beach.name}</i> if @ducks > 0 { <b>{@ducks.with_commas()}</b> }
      </span>
    </button>
    <hr
      aria-hidden="true"
      style.--small-length="{small_line.length()}cqw"
      style.--small-angle="{small_line.y.atan2(small_line.x)}rad"
      style.--large-length="{large_line.length()}cqw"
      style.--large-angle="{large_line.y.atan2(large_line.x)}rad"
    />
  </Pin>
}
