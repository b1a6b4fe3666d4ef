// The season in which no duck can turn off toward each beach.
import fields
import extra/data_table
import ../play

data Closure { beach: Text, season: Text }
Closure is fields.Fields

pub view Lanes() {
  live rows = play.game.ocean.beaches.map(beach => Closure {
    beach: beach.name,
    season: beach.closed_in.title,
  })

  live columns = [data_table.column("beach", "Lane to"), data_table.column("season", "Closed in")]
  live closures = data_table.table(@rows, row => row.beach, @columns, default_sort: "beach")

  <section>
    <h2>"Closed lanes"</h2>
    <data_table.Table table={@closures} label="Closed lanes" cards={false} class="lanes"/>
  </section>
}
