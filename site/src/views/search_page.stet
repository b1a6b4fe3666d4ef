// The logbook's page during the search.
import widgets/menus
import ../game { Voyage, last_search_day }
import ../play
import ../rules/currents { Place }
import ../rules/watchers { watcher_count }
import ../shortlist

live watched = play.game.mystery.watchers.beaches

pub view SearchPage() {
  <p class="advice" role="status">{advice()}</p>
  <section>
    <h2>
      "Watchers" <span>"{(last_search_day - play.game.day()).with_noun("day", "days")} left"</span>
    </h2>
    <ul class="watchers">
      for beach in @watched { <Watcher beach={beach}/> }
      for k in @watched.size..watcher_count { <li class="muted">"Waiting for a beach"</li> }
    </ul>
  </section>
  <Leads/>
  <TestDucks/>
}

fn advice() -> Text {
  idle = watcher_count - @watched.size
  if play.game.is_out_of_time() {
    return "The watchers have gone home. Choose a site on the chart, and make your guess."
  }

  if idle > 0 {
    return "Choose {idle.with_noun("beach", "beaches")} to watch. Nobody counts the ducks on the others."
  }

  if play.game.mystery.reports.all(report => report.ducks == 0) {
    return "No ducks yet, though an empty beach is a clue too. Try one whose lane is open, downstream of the glow."
  }

  "Move watchers downstream of the glow to sharpen it. When you're ready, choose a site and make your guess."
}

view Watcher(beach: Place) {
  <li>
    <span>{play.game.ocean.name_of(beach)}</span>
    <b>{play.game.known_ashore(beach).with_commas()}</b>
  </li>
}

view Leads() {
  live ruled_out = play.leads.count(lead => lead.is_ruled_out)

  <section class="likeliest">
    <h2>"Likeliest sites"</h2>
    <ul class="leads">
      for k, lead in shortlist.likeliest(play.leads) key k {
        <li>
          <span>
            <button
              class="link"
              aria-label="Show {play.game.ocean.name_of(lead.site)}"
              on.click={menus.open_menu("site-{lead.site}")}
            >
              {play.game.ocean.name_of(lead.site)}
            </button>
          </span>
          <div class="bar"><i style.width="{lead.chance * 100.0}%"></i></div>
          <b>{lead.summary()}</b>
        </li>
      }
      <li class="muted">"{@ruled_out} of {play.leads.size} sites ruled out"</li>
    </ul>
    <p class="running" role="status">{what_is_left()}</p>
  </section>
}

fn what_is_left() -> Text {
  match shortlist.in_the_running(play.leads) {
    [] => "No site is in the running. Put one back?"
    [last] => "Only {play.game.ocean.name_of(last.site)} is in the running. Make it your guess?"
    several => "{several.size} sites still in the running"
  }
}

view TestDucks() {
  left = play.game.batches_left()

  <section>
    <h2>"Test ducks"</h2>
    <ul class="batches">
      for voyage in play.game.voyages { <Batch voyage={voyage}/> }
      if left > 0 {
        <li class="muted">
          "{left.with_noun("batch", "batches")} left. Choose a site to release one."
        </li>
      }
    </ul>
  </section>
}

view Batch(voyage: Voyage) {
  (ocean, counts) = (play.game.ocean, voyage.flotilla.counts)
  landings =
    ocean.beaches.filter(beach => counts[beach.place] > 0).sorted_by(beach => -counts[beach.place])

  <li>
    <i class="dye {voyage.dye.name}"></i>
    <div>
      "{voyage.flotilla.tally(ocean.currents).afloat} afloat from {ocean.name_of(voyage.flotilla.spill.site)}"
      <small>{landings.map(beach => "{counts[beach.place]} at {beach.name}").join(", ")}</small>
    </div>
  </li>
}
