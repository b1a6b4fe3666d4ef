// The controls that lie over the chart. They're real buttons, so a keyboard can reach them too.
import shading { Vec2 }
import widgets/menus
import ../chart/ocean { Beach }
import ../evidence
import ../game { Lead }
import ../play
import ../rules/calendar { date_of }
import ../rules/currents { Place }
import ../scene/outcome { outcome_of }
import ./edges { Edges, scale_room }
import ./signs
import ./theories { TheoryDialog }

pub view Marks() {
  var when_small = signs.arrange(play.game.ocean, play.turn, :small, outcome_of(play.game))
  var when_large = signs.arrange(play.game.ocean, play.turn, :large, outcome_of(play.game))
  var scale_at = signs.room_for(scale_room, play.game.ocean, play.turn, @when_small, @when_large)
  var supposed: Place? = none

  fn begin_theory(site: Place) {
    play.set_paused(true)
    @supposed = site
  }

  size = play.turn.size()

  <Edges scale_at={@scale_at}/>
  <div
    class="marks"
    style.width="min(100cqw, {size.x / size.y * 100}cqh)"
    style.aspect-ratio="{size.x / size.y}"
  >
    for k, beach in play.game.ocean.beaches {
      <BeachSign beach={beach} when_small={@when_small[k]} when_large={@when_large[k]}/>
    }
    if play.game.stage == :search {
      for lead in play.leads {
        <SiteMenu lead={lead} on.theory={begin_theory(lead.site)}/>
      }
    }
    for site in Set.of(play.game.theories.map(theory => theory.spill.site)) {
      <TheoryMark site={site}/>
    }
  </div>
  if @supposed is some(site) { <TheoryDialog site={site} on.close={@supposed = none}/> }
}

view Pin(at: Vec2, children: view()) {
  percent = play.turn.point(at) / play.turn.size() * 100

  <div class="pin" style.left="{percent.x}%" style.top="{percent.y}%">children()</div>
}

// style.css chooses between the two spots, so a sign follows the window as it's resized.
view BeachSign(beach: Beach, when_small: signs.Spot, when_large: signs.Spot) {
  live is_watched = play.game.mystery.watchers.beaches.has(beach.place)
  live ducks = play.game.known_ashore(beach.place)

  percent = 100 / play.turn.size().x
  (small, large) = (when_small.offset * percent, when_large.offset * percent)
  (small_line, large_line) = (when_small.tether() * percent, when_large.tether() * percent)

  <Pin at={play.game.ocean.position(beach.place)}>
    <button
      class="plain beach"
      aria-label="Watch {beach.name}"
      aria-pressed={@is_watched}
      class.replayed={play.game.stage == :replay}
      disabled={play.game.stage == :replay or play.game.is_out_of_time()}
      on.click={play.toggle_watcher(beach.place)}
    >
      <span
        style.--small-spot="calc({small.x}cqw - {when_small.grip * 100}%) calc({small.y}cqw - 50%)"
        style.--large-spot="calc({large.x}cqw - {when_large.grip * 100}%) calc({large.y}cqw - 50%)"
        style.--small-width="{signs.Screen.small.largest(beach).x * percent}cqw"
        style.--large-width="{signs.Screen.large.largest(beach).x * percent}cqw"
      >
        <i>{beach.name}</i> if @ducks > 0 { <b>{@ducks.with_commas()}</b> }
      </span>
    </button>
    <hr
      aria-hidden="true"
      style.--small-length="{small_line.length()}cqw"
      style.--small-angle="{small_line.y.atan2(small_line.x)}rad"
      style.--large-length="{large_line.length()}cqw"
      style.--large-angle="{large_line.y.atan2(large_line.x)}rad"
    />
  </Pin>
}

view SiteMenu(lead: Lead, on.theory) {
  name = play.game.ocean.name_of(lead.site)
  summary = if lead.is_crossed_off { "{lead.summary()} · Crossed off" } else { lead.summary() }

  <Pin at={play.game.ocean.position(lead.site)}>
    <menus.Menu id="site-{lead.site}" class="plain site" aria-label={name} data-tip={summary}>
      view label() { "" }
      <small class="site-name">"{name} · {summary}"</small>
      <SiteItems lead={lead} on.theory={on.theory()}/>
    </menus.Menu>
  </Pin>
}

// The clock runs while a menu is open, and a click may be on its way. So what the menu holds is
// settled as it opens, and an item that's withdrawn stays in its place, disabled.
view SiteItems(lead: Lead, on.theory) {
  var at_opening = lead

  if @at_opening.is_ruled_out { <Alibi site={lead.site}/> }
  <menus.MenuItem
    disabled={play.game.batches_left() == 0}
    on.click={play.release_test_ducks(lead.site)}
  >
    "Release test ducks"
  </menus.MenuItem>
  if not @at_opening.is_ruled_out {
    <menus.MenuItem
      disabled={lead.is_ruled_out or play.game.theories_left() == 0}
      on.click={on.theory()}
    >
      "Try a theory"
    </menus.MenuItem>
    if @at_opening.is_crossed_off {
      <menus.MenuItem
        disabled={not play.game.can_put_back(lead.site)}
        on.click={play.put_back(lead.site)}
      >
        "Put it back"
      </menus.MenuItem>
    } else {
      <menus.MenuItem
        disabled={not play.game.can_cross_off(lead.site)}
        on.click={play.cross_off(lead.site)}
      >
        "Cross it off"
      </menus.MenuItem>
    }
  }
  <menus.MenuItem on.click={play.guess(lead.site)}><b>"They fell in here"</b></menus.MenuItem>
}

view Alibi(site: Place) {
  var alibi = evidence.first_alibi(play.game.ocean, play.game.mystery.reports, site)

  report = @alibi else return

  <small class="alibi">
    "Ruled out by {report.ducks.with_noun("duck", "ducks")} at {play.game.ocean.name_of(report.beach)} on {date_of(report.day)}. "
    "None from here could have got there in time."
  </small>
}

// It has the number of each theory that was tried there. A guess's flag stands just where they go,
// so its numbers hang below instead. So do those of the sites further down, or they could meet.
view TheoryMark(site: Place) {
  guess = play.game.mystery.guess
  is_hung = guess is some(flagged) and shown_at(site).y >= shown_at(flagged).y

  <Pin at={play.game.ocean.position(site)}>
    <div class="theory-mark" class.hung={is_hung} class.flagged={guess == site}>
      <div>
        for k, theory in play.game.theories key k {
          if theory.spill.site == site { <i class="theory-number">"{k + 1}"</i> }
        }
      </div>
    </div>
  </Pin>
}

fn shown_at(place: Place) -> Vec2 { play.turn.point(play.game.ocean.position(place)) }
