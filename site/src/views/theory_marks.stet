// The numbers that mark the theories' sites on the chart.
import shading { Vec2 }
import ../play
import ../rules/currents { Place }
import ./pin { Pin }

// It has the number of each theory that was tried there. A guess's flag stands just where they go,
// so its numbers hang below instead. So do those of the sites further down, or they could meet.
pub view TheoryMark(site: Place) {
  guess = play.game.mystery.guess
  is_hung = guess is some(flagged) and shown_at(site).y >= shown_at(flagged).y

  <Pin at={play.game.ocean.position(site)}>
    <div class="theory-mark" class.hung={is_hung} class.flagged={guess == site}>
      <div>
        for k, theory in play.game.theories key k {
          if theory.spill.site == site { <i class="theory-number">"{k + 1}"</i> }
        }
      </div>
    </div>
  </Pin>
}

fn shown_at(place: Place) -> Vec2 { play.turn.point(play.game.ocean.position(place)) }
