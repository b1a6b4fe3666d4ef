// The logbook's page after a guess.
import fields
import extra/data_table
import ../desk
import ../play
import ../rules/calendar { date_of }
import ../rules/verdict { Verdict, headline, theory_price }

pub view ReplayPage() {
  verdict = play.game.verdict() else return
  spill = play.game.mystery.solution() else return

  <section class="verdict">
    <h3>{headline(verdict.miles_out)}</h3>
    <p role="status">
      "They fell in at {play.game.ocean.name_of(spill.site)} on {date_of(spill.day)}. "
      if verdict.miles_out == 0 {
        "You found it"
      } else {
        "You were {verdict.miles_out.with_commas()} miles out"
      }
      " after {verdict.days_spent.with_noun("day", "days")}."
    </p>
    if verdict.theories > 0 { <p class="taken">{what_was_taken(verdict)}</p> }
    <p class="score">
      <b>{verdict.points().with_noun("point", "points")}</b>
      <small>"Your best: {desk.best_score.with_commas()}"</small>
    </p>
    <div class="row">
      <button class="primary" on.click={play.next_case()}>"Next case"</button>
      <button on.click={play.replay()}>"Watch again"</button>
    </div>
  </section>
  <Ledger/>
  <Landings/>
}

fn what_was_taken(verdict: Verdict) -> Text {
  earned = "That earned {verdict.earned().with_noun("point", "points")}"
  theories = verdict.theories.with_noun("theory", "theories")
  price = verdict.theories * theory_price
  if verdict.taken() == price { return "{earned}, less {price} for {theories}." }
  "{earned}, so {theories} took {verdict.taken()} and not {price}. A score stops at 0."
}

pub view Ledger() {
  voyage = play.game.voyages.first() else return
  tally = voyage.flotilla.tally(play.game.ocean.currents)

  <dl class="ledger">
    <div><dt>"Afloat"</dt><dd>{tally.afloat.with_commas()}</dd></div>
    <div><dt>"+ Ashore"</dt><dd>{tally.ashore.with_commas()}</dd></div>
    <div><dt>"= Spilled"</dt><dd>{voyage.flotilla.spill.ducks.with_commas()}</dd></div>
  </dl>
}

data Landing { beach: Text, ashore: Int, reported: Int }
Landing is fields.Fields

view Landings() {
  live rows = play.game.ocean.beaches
    .map(beach => Landing {
      beach: beach.name,
      ashore: play.game.known_ashore(beach.place),
      reported: play.game.mystery.reported_at(beach.place, play.game.day()),
    })
    .filter(row => row.ashore > 0)
  live columns = [
    data_table.column("beach", "Beach"),
    data_table.column("ashore", "Ashore", numeric: true),
    data_table.column("reported", "Reported", numeric: true),
  ]
  live landings = data_table.table(@rows, row => row.beach, @columns, default_sort: "-ashore")

  <data_table.Table
    table={@landings}
    label="Where they washed up"
    empty="None has washed up yet."
    cards={false}
    class="landings"
  >
    view cell(row, field) {
      match field {
        "ashore" => "{row.ashore.with_commas()}"
        "reported" => "{row.reported.with_commas()}"
        else => "{row.beach}"
      }
    }
  </data_table.Table>
}
