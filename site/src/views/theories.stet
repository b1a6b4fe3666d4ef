// The player's theories: the question that begins one, and their list in the logbook.
import widgets/dialog
import ../evidence
import ../play
import ../rules/calendar { Day, date_of }
import ../rules/currents { Place }
import ../rules/deduction { ducks_spilled, spill_days }
import ../rules/theory { Theory }
import ../rules/verdict { theory_price }

var chosen: Size? = none

// Which theory is laid over the graphs. For a moment, `chosen` may still be of the last case.
pub live overlaid =
  Size.of(play.game.theories.size - 1).map(newest => min(@chosen else newest, newest))

task lay_over_the_newest {
  restart on play.case_number, play.game.theories.size

  @chosen = none
}

pub view TheoryDialog(site: Place, on.close) {
  var spill_day: Day? = none

  fn try_it() {
    play.try_theory(site, @spill_day else return)
    on.close()
    Window.scroll_to("theories")
    Window.scroll_into_view("theory-{play.game.theories.size}")
  }

  <dialog.Dialog class="theory-dialog" aria-label="A new theory" on.close={on.close()}>
    <form on.submit={try_it()}>
      <h2>"Suppose they fell in at {play.game.ocean.name_of(site)}"</h2>
      <p>
        "See what your watchers would have counted of {ducks_spilled.with_commas()} ducks from there."
      </p>
      <fieldset>
        <legend>"On which day of winter, year 1?"</legend>
        for day in 0..spill_days {
          <label>
            <input
              type="radio"
              name="day"
              aria-label="Winter {day + 1}"
              disabled={not play.game.can_try(site, day)}
              checked={@spill_day == day}
              on.change={@spill_day = day}
            />
            "{day + 1}"
          </label>
        }
      </fieldset>
      <p class="price">
        "It takes {theory_price} points off your score. "
        "You have {play.game.theories_left().with_noun("theory", "theories")} left."
      </p>
      <footer>
        <button type="button" on.click={on.close()}>"Back out"</button>
        <button class="primary" disabled={@spill_day is none}>"Try it"</button>
      </footer>
    </form>
  </dialog.Dialog>
}

pub view Theories() {
  live left = play.game.theories_left()

  if play.game.theories.is_empty() and @left == 0 { return }

  <section id="theories">
    <h2>
      "Theories" if play.game.stage == :search { <span>"{@left} left"</span> }
    </h2>
    <ul class="theories">
      for k, theory in play.game.theories key k { <TheoryRow index={k} theory={theory}/> }
      if play.game.theories.is_empty() {
        <li class="muted">"Choose a site to try one, for {theory_price} points."</li>
      }
    </ul>
  </section>
}

view TheoryRow(index: Size, theory: Theory) {
  live miss = evidence.first_miss(play.game.ocean, play.game.mystery.reports, theory.predictions)

  ocean = play.game.ocean

  <li id="theory-{index + 1}">
    <label>
      <i class="theory-number">"{index + 1}"</i>
      <div>
        <span>"{ocean.name_of(theory.spill.site)} on {date_of(theory.spill.day)}"</span>
        if @miss is some(miss) {
          <small class="fails">
            <b>"Fails"</b>
            " at {ocean.name_of(miss.report.beach)} on {date_of(miss.report.day)}, with "
            "{miss.report.ducks.with_commas()} counted and {miss.predicted.with_commas()} predicted."
          </small>
        } else {
          <small class="fits"><b>"Fits so far"</b></small>
        }
      </div>
      <input
        type="radio"
        name="overlaid"
        aria-label="Lay theory {index + 1} over the graphs"
        checked={@overlaid == index}
        on.change={@chosen = index}
      />
    </label>
  </li>
}
