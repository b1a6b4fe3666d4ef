// The logbook beside the chart, which has a page for each stage of a case.
import icons { Icon }
import ../desk
import ../play
import ../rules/calendar { Season, date_of, days_per_year, season_of }
import ./graphs { Graphs }
import ./lanes { Lanes }
import ./replay_page { Ledger, ReplayPage }
import ./search_page { SearchPage }
import ./theories { Theories }

pub view Logbook() {
  // A verdict is at the top, and the player may have been far down among the graphs.
  task turn_the_page {
    restart on play.game.stage

    Window.scroll("logbook", 0, 0)
  }

  <aside id="logbook" class="logbook">
    <header>
      <small>"Case {play.case_number}"</small>
      <h1>"Where the Ducks Fell In"</h1>
    </header>
    if not desk.is_kept {
      <p class="unkept" role="alert">
        "This search isn't being kept, because the browser's storage is full or turned off."
      </p>
    }
    <Calendar/>
    match play.game.stage {
      :opening => <OpeningPage/>
      :search => <SearchPage/>
      :replay => <ReplayPage/>
    }
    if play.game.stage != :opening {
      <Theories/>
      <Graphs key={play.case_number}/>
      <Lanes/>
    }
  </aside>
}

view Calendar() {
  live day = play.game.day()
  live is_over = play.game.is_out_of_time()

  <div class="clock row">
    <time>{date_of(@day)}</time>
    <button class="small end" disabled={@is_over} on.click={play.set_paused(not play.is_paused)}>
      if play.is_paused {
        <Icon name={icons.play}/>"Play"
      } else {
        <Icon name={icons.pause}/>"Pause"
      }
    </button>
    <button
      id="hurry"
      class="small icon"
      aria-label="Hurry"
      data-tip="Hurry"
      aria-pressed={play.is_hurried}
      disabled={@is_over}
      on.click={play.toggle_hurry()}
    >
      <Icon name={icons.fast_forward}/>
    </button>
  </div>
  <div class="year" aria-hidden="true">
    for season in Season.all {
      <span class={season.name} class.now={season == season_of(@day)}>{season.title}</span>
    }
    <i style.left="{F64(@day % days_per_year) / F64(days_per_year) * 100.0}%"></i>
  </div>
}

view OpeningPage() {
  <section>
    <p class="lead">
      "Somewhere on this chart, in the first fortnight of winter, a hundred thousand bath ducks went overboard. Nobody saw where."
    </p>
    <button class="primary" on.click={play.begin_search()}>"Take the case"</button>
    <ol>
      <li>
        <b>"Post three watchers"</b>
        " on beaches. They count the ducks that wash up, and you can move them at any time."
      </li>
      <li>
        <b>"Release test ducks"</b>
        " to learn the lanes. The forks shift with the seasons, and a dotted lane is closed."
      </li>
      <li>
        <b>"Try a theory"</b>
        " of where and when, and compare it with the watchers' graphs."
      </li>
      <li>
        <b>"Name the site."</b>
        " Each report is traced backward, and the likely sites glow. Be close, and be quick."
      </li>
    </ol>
    <p class="muted">"The chart is showing an earlier spill. Yours will be invisible."</p>
  </section>
  <Ledger/>
}
