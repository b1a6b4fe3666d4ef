// The logbook's page during the search.
import ../play
import ../rules/currents { Place }
import ../rules/deduction { spill_days }
import ../rules/verdict { search_days }
import ../rules/watchers { watcher_count }

live watched = play.game.mystery.watchers.beaches

pub view SearchPage() {
  <p class="advice" role="status">{advice()}</p>
  <section>
    <h2>"Watchers"</h2>
    <ul class="watchers">
      for beach in @watched { <Watcher beach={beach}/> }
      for k in @watched.size..watcher_count { <li class="muted">"Waiting for a beach"</li> }
    </ul>
  </section>
}

fn advice() -> Text {
  idle = watcher_count - @watched.size
  if play.game.is_out_of_time() {
    return "The watchers have gone home. Choose a site on the chart, and make your guess."
  }

  if idle > 0 {
    return "Choose {idle.with_noun("beach", "beaches")} to watch. Nobody counts the ducks on the others."
  }

  if play.game.mystery.reports.all(report => report.ducks == 0) {
    return "No ducks yet, though an empty beach is a clue too. Try one whose lane is open, downstream of the glow."
  }

  "Move watchers downstream of the glow to sharpen it. When you're ready, choose a site and make your guess."
}

// A bar for each report. Its height goes by the square root, so that a single duck still shows.
view Watcher(beach: Place) {
  live reports = play.game.mystery.reports.filter(report => report.beach == beach)
  live most = max(@reports.map(report => report.ducks).max() else 0, 50)

  <li>
    <span>{play.game.ocean.name_of(beach)}</span>
    <svg
      viewBox="{spill_days} 0 {search_days + 2} 20"
      preserveAspectRatio="none"
      aria-hidden="true"
    >
      for report in @reports key report.day {
        height = 1.0 + 19.0 * (F64(report.ducks) / F64(@most)).sqrt()
        <rect x={report.day} y={20.0 - height} width="1.3" height={height}/>
      }
    </svg>
    <b>{play.game.mystery.reported_at(beach).with_commas()}</b>
  </li>
}
