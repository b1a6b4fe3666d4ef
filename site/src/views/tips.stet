// The tooltip of any element that has an id and a `data-tip`. widgets/tooltips reads those words
// only as it appears, but a site's change with the days, so this one follows them.
import widgets/floating
import ../play

const pointed_at = "[data-tip]:hover, #tip:hover"
const focused = "[data-tip]:focus-visible"

// The id of the element whose tooltip is showing.
var owner: Text? = none

action give_to(id: Text?, delay: Duration) {
  restart if running

  if delay > 0s { await sleep(delay) }
  @owner = id
}

fn attribute_of(selector: Str, name: Str) -> Text? { Window.find(selector, name).first()?.0 }

// The pointer has to rest before a tooltip comes, and is given time to cross over onto it.
task follow_the_pointer {
  loop {
    await Window.wait_for_match(pointed_at)
    match attribute_of(pointed_at, "id") {
      some("tip") => give_to.stop()
      some(id) => give_to(id, if @owner is none { 300ms } else { 0s })
      none => give_to(none, 100ms)
    }
  }
}

task follow_the_focus {
  loop {
    await Window.wait_for_match(focused)
    give_to(attribute_of(focused, "id"), 0s)
  }
}

task hide_at_a_press_key_or_scroll {
  restart on @owner

  loop {
    _ = await Window.wait_for_input(@owner is not none)
    give_to(none, 0s)
  }
}

task describe_the_owner {
  restart on @owner

  selector: Text? = @owner.map(id => "#" + id)
  Window.move_description("tip", selector)
}

pub view Tips() {
  if @owner is some(id) { <Tip key={id} selector="#{id}"/> }
}

view Tip(selector: Text) {
  var words = attribute_of(selector, "data-tip")

  task follow_the_words {
    restart on play.leads, play.game.stage

    await next_draw()
    @words = attribute_of(selector, "data-tip")
  }

  shown = @words else return

  <floating.Panel
    id="tip"
    anchor={:element(selector)}
    placement={floating.Placement { align: :center }}
  >
    <div role="tooltip">{shown}</div>
  </floating.Panel>
}
