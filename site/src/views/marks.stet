// The controls that lie over the chart. They're real buttons, so a keyboard can reach them too.
import ../play
import ../rules/currents { Place }
import ../scene/outcome { outcome_of }
import ./beach_signs { BeachSign }
import ./edges { Edges }
import ./scale
import ./signs
import ./site_menus { SiteMenu }
import ./theories { TheoryDialog }
import ./theory_marks { TheoryMark }

pub view Marks() {
  var placements = signs.place(play.game.ocean, play.turn, outcome_of(play.game))
  var scale_at = scale.place(play.game.ocean, play.turn, @placements)
  var supposed: Place? = none

  fn begin_theory(site: Place) {
    play.set_paused(true)
    @supposed = site
  }

  size = play.turn.size()

  <Edges scale_at={@scale_at}/>
  <div
    class="marks"
    style.width="min(100cqw, {size.x / size.y * 100}cqh)"
    style.aspect-ratio="{size.x / size.y}"
  >
    for k, beach in play.game.ocean.beaches {
      <BeachSign beach={beach} placement={@placements[k]}/>
    }
    if play.game.stage == :search {
      for lead in play.leads {
        <SiteMenu lead={lead} on.theory={begin_theory(lead.site)}/>
      }
    }
    for site in Set.of(play.game.theories.map(theory => theory.spill.site)) {
      <TheoryMark site={site}/>
    }
  </div>
  if @supposed is some(site) { <TheoryDialog site={site} on.close={@supposed = none}/> }
}
