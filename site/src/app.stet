// The page: it finds a GPU, and moves and draws the scene on each frame.
import browser
import gpu
import graphics
import widgets/toasts
import ./desk
import ./play
import ./rules/mystery
import ./scene/scene { Scene }
import ./views/logbook { Logbook }
import ./views/marks { Marks }
import ./views/tips { Tips }

with desk.Spills = desk.NothingPlanted {}

// The only guess is the player's own, so no code learns the spill by guessing on a copy. Here and
// below, catching up only repeats what the browser had kept.
claim never uses mystery.Mystery.make_guess except [play.guess, desk.catch_up]

// Only the clock moves the spill on, a day at a time and on the desk, where it can't be undone. So
// no code reads reports that haven't been made.
claim never uses mystery.Mystery.pass_a_day except [desk.pass_a_day, desk.catch_up]
claim never uses desk.pass_a_day except [play.keep_time]

// No tab saves over what another has done without first looking at it.
claim before desk.keep() { desk.catch_up returned false }

// A score only counts once the browser has kept its guess, so that the case can't be guessed again.
claim before desk.raise_best_score(_) { desk.keep returned true }

var screen: HTMLCanvasElement? = none
var has_gpu: Bool? = none

// A browser may take its GPU away, as after a long sleep, and then have none for a while.
task find_gpu {
  loop {
    @has_gpu = await gpu.start()
    if @has_gpu == true {
      await gpu.lost()
      @has_gpu = none
      play.set_paused(true)
    }

    await sleep(2s)
  }
}

task animate {
  run while @has_gpu == true and @screen is some(canvas)
  restart on play.case_number, play.catch_ups

  var scene = Scene(play.game, play.turn)
  var last_frame = await Window.next_frame()
  loop {
    now = await Window.next_frame()
    graphics.resize_to_display(canvas)
    scene.follow(play.game, play.hour, play.seconds_between(last_frame, now))
    scene.draw(canvas)
    last_frame = now
  }
}

view Page() {
  <main class="light">
    <div class="sea">
      <canvas
        role="img"
        aria-label="A chart of looping ocean currents"
        on.mount={@screen = element}
      ></canvas>
      <Marks key={(play.case_number, play.game.stage == :replay)}/>
      if @has_gpu == false { <p role="alert">"The chart needs a browser with WebGPU."</p> }
    </div>
    <Logbook/>
    <toasts.ToastList/>
    <Tips/>
  </main>
}
