// Everything that the GPU draws. It only follows the game, so it can be thrown away and made again.
import browser
import gpu
import graphics { Frame, Texture }
import shading { vec2 }
import ../chart/ocean { Ocean }
import ./ribbons
import ./sight { Sight }
import ./terrain

pub type Scene {
  ocean: Ocean,
  lanes: gpu.Buffer<ribbons.Piece>,
  surveyed: Texture? = none,
  time: F64 = 0.0,
}

pub fn Scene.new(take ocean: Ocean) -> Scene {
  Scene { lanes: gpu.Buffer.of(ocean.lanes.flat_map(ribbons.pieces_of)), ocean }
}

pub fn Scene.step(edit self, seconds: F32) { @time += seconds }

pub fn Scene.draw(edit self, canvas: HTMLCanvasElement) {
  frame = Frame.new(canvas)
  sight = Sight(@ocean.size, vec2(F32(frame.width), F32(frame.height)), F32(@time), F32(@time * 3))
  ground = @ground(frame, sight)
  frame.render_to_screen(shading.black, (edit pass) => {
    pass.camera = sight.camera
    terrain.draw(edit pass, ground, @ocean.compass_rose, sight)
    ribbons.draw(edit pass, @lanes, sight)
  })
}

// The terrain is surveyed again whenever the canvas changes size.
fn Scene.ground(edit self, frame: Frame, sight: Sight) -> Texture {
  if @surveyed is some(kept) and kept.width == frame.width and kept.height == frame.height {
    return kept
  }

  fresh = terrain.survey(@ocean.islands, sight, frame.width, frame.height)
  @surveyed = fresh
  fresh
}
