// A site's button, and the menu that it opens.
import widgets/menus
import ../evidence
import ../game { Lead }
import ../play
import ../rules/calendar { date_of }
import ../rules/currents { Place }
import ./pin { Pin }

pub view SiteMenu(lead: Lead, on.theory) {
  name = play.game.ocean.name_of(lead.site)
  summary = if lead.is_crossed_off { "{lead.summary()} · Crossed off" } else { lead.summary() }

  <Pin at={play.game.ocean.position(lead.site)}>
    <menus.Menu id="site-{lead.site}" class="plain site" aria-label={name} data-tip={summary}>
      view label() { "" }
      <small class="site-name">"{name} · {summary}"</small>
      <SiteItems lead={lead} on.theory={on.theory()}/>
    </menus.Menu>
  </Pin>
}

// The clock runs while a menu is open, and a click may be on its way. So what the menu holds is
// settled as it opens, and an item that's withdrawn stays in its place, disabled.
view SiteItems(lead: Lead, on.theory) {
  var at_opening = lead

  if @at_opening.is_ruled_out { <Alibi site={lead.site}/> }
  <menus.MenuItem
    disabled={play.game.batches_left() == 0}
    on.click={play.release_test_ducks(lead.site)}
  >
    "Release test ducks"
  </menus.MenuItem>
  if not @at_opening.is_ruled_out {
    <menus.MenuItem
      disabled={lead.is_ruled_out or play.game.theories_left() == 0}
      on.click={on.theory()}
    >
      "Try a theory"
    </menus.MenuItem>
    if @at_opening.is_crossed_off {
      <menus.MenuItem
        disabled={not play.game.can_put_back(lead.site)}
        on.click={play.put_back(lead.site)}
      >
        "Put it back"
      </menus.MenuItem>
    } else {
      <menus.MenuItem
        disabled={not play.game.can_cross_off(lead.site)}
        on.click={play.cross_off(lead.site)}
      >
        "Cross it off"
      </menus.MenuItem>
    }
  }
  <menus.MenuItem on.click={play.guess(lead.site)}><b>"They fell in here"</b></menus.MenuItem>
}

view Alibi(site: Place) {
  var alibi = evidence.first_alibi(play.game.ocean, play.game.mystery.reports, site)

  report = @alibi else return

  <small class="alibi">
    "Ruled out by {report.ducks.with_noun("duck", "ducks")} at {play.game.ocean.name_of(report.beach)} on {date_of(report.day)}. "
    "None from here could have got there in time."
  </small>
}
