// The controls that lie over the chart. They're real buttons, so a keyboard can reach them too.
import ../play
import ../rules/currents { Place }
import ../scene/outcome { outcome_of }
import ./beach_signs { BeachSign }
import ./edges { Edges, scale_room }
import ./signs
import ./site_menus { SiteMenu }
import ./theories { TheoryDialog }
import ./theory_marks { TheoryMark }

pub view Marks() {
  var when_small = signs.arrange(play.game.ocean, play.turn, :small, outcome_of(play.game))
  var when_large = signs.arrange(play.game.ocean, play.turn, :large, outcome_of(play.game))
  var scale_at = signs.room_for(scale_room, play.game.ocean, play.turn, @when_small, @when_large)
  var supposed: Place? = none

  fn begin_theory(site: Place) {
    play.set_paused(true)
    @supposed = site
  }

  size = play.turn.size()

  <Edges scale_at={@scale_at}/>
  <div
    class="marks"
    style.width="min(100cqw, {size.x / size.y * 100}cqh)"
    style.aspect-ratio="{size.x / size.y}"
  >
    for k, beach in play.game.ocean.beaches {
      <BeachSign beach={beach} when_small={@when_small[k]} when_large={@when_large[k]}/>
    }
    if play.game.stage == :search {
      for lead in play.leads {
        <SiteMenu lead={lead} on.theory={begin_theory(lead.site)}/>
      }
    }
    for site in Set.of(play.game.theories.map(theory => theory.spill.site)) {
      <TheoryMark site={site}/>
    }
  </div>
  if @supposed is some(site) { <TheoryDialog site={site} on.close={@supposed = none}/> }
}
