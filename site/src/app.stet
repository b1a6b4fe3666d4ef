// The page: it finds a GPU, and moves and draws the scene on each frame.
import browser
import gpu
import graphics
import ./play
import ./scene/scene { Scene }

var screen: HTMLCanvasElement? = none
var has_gpu: Bool? = none

// A browser may take its GPU away, as after a long sleep, and then have none for a while.
task find_gpu {
  loop {
    @has_gpu = await gpu.start()
    if @has_gpu == true {
      await gpu.lost()
      @has_gpu = none
    }

    await sleep(2s)
  }
}

task animate {
  run while @has_gpu == true and @screen is some(canvas)

  var scene = Scene(play.game.ocean)
  var last_frame = await Window.next_frame()
  loop {
    now = await Window.next_frame()

    // A hidden tab gets no frames, so the gap is limited.
    seconds = F32(min(now - last_frame, 250.0) / 1000.0)
    last_frame = now
    graphics.resize_to_display(canvas)
    play.pass_time(seconds)
    scene.follow(play.game, play.hour, seconds)
    scene.draw(canvas)
  }
}

view Page() {
  <main>
    <canvas
      role="img"
      aria-label="A chart of looping ocean currents"
      on.mount={@screen = element}
    ></canvas>
    if @has_gpu == false { <p>"This page needs WebGPU."</p> }
  </main>
}
