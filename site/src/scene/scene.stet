// Everything that the GPU draws. It only follows the game, so it can be thrown away and made again.
import browser
import gpu
import graphics { Frame, Sampler, Texture }
import shading { vec2 }
import ../chart/ocean { Ocean }
import ../chart/turn { Turn }
import ../game { Game, Stage }
import ./echoes { Echoes }
import ./outcome { Outcome, outcome_of }
import ./ribbons
import ./shore
import ./sight { Sight }
import ./suspicion
import ./swarm { Swarm, Waypoint }
import ./terrain
import ./trails

// After this many days, a duck has reached its place and a trail has faded away.
const ages: F32 = 1000

// `day` includes the part of a day that has passed. `unfaded_days` is the fading that the trails
// are owed.
pub type Scene {
  ocean: Ocean,
  turn: Turn,
  lanes: gpu.Buffer<ribbons.Piece>,
  route: gpu.Buffer<Waypoint>,
  buoys: List<suspicion.Buoy>,
  posts: List<shore.Post>,
  echoes: Echoes,
  swarms: List<Swarm> = [],
  surveyed: Texture? = none,
  stage: Stage = :opening,
  outcome: Outcome? = none,
  time: F64 = 0.0,
  day: F32 = 0,
  unfaded_days: F32 = ages,
}

pub fn Scene.new(game: Game, turn: Turn) -> Scene {
  ocean = game.ocean
  Scene {
    lanes: gpu.Buffer.of(ocean.lanes.flat_map(ribbons.pieces_of)),
    route: swarm.waypoints(ocean, turn),
    buoys: suspicion.buoys(ocean),
    posts: shore.posts(ocean),
    echoes: Echoes(game.mystery.reports.size),
    ocean,
    turn,
  }
}

// `hour` runs from 0 to 1 through the game's day, and `seconds` is the time since the last frame.
pub fn Scene.follow(edit self, game: Game, hour: F32, seconds: F32) {
  day = F32(game.day()) + hour
  days = max(day - @day, 0)
  (@day, @stage, @outcome) = (day, game.stage, outcome_of(game))
  @time += seconds
  @unfaded_days += days

  // Ducks go on settling while the game is paused.
  @follow_voyages(game, hour, max(days, seconds))
  suspicion.follow(edit @buoys, game, seconds)
  for edit post in @posts { post.follow(game.mystery, seconds) }
  @echoes.follow(@ocean, game.mystery.reports, seconds)
}

fn Scene.follow_voyages(edit self, game: Game, hour: F32, days: F32) {
  if not @swarms.all(ducks => game.voyages.any(voyage => ducks.can_follow(voyage))) {
    @swarms.clear()
    @unfaded_days = ages
  }

  for k, voyage in game.voyages {
    is_new = k == @swarms.size
    if is_new { @swarms.push(Swarm(voyage, @ocean)) }
    is_joined_late = is_new and game.day() > voyage.flotilla.spill.day + 3
    @swarms[k].catch_up(@ocean, game.day())
    @swarms[k].glide(@route, hour, if is_joined_late { ages } else { days })
  }
}

pub fn Scene.draw(edit self, canvas: HTMLCanvasElement) {
  var frame = Frame.new(canvas)
  sight = Sight(@turn, vec2(F32(frame.width), F32(frame.height)), F32(@time), @day)
  ground = @ground(frame, sight)

  // A texture's 16 bits would round a tiny fade away, so it's saved up.
  faded_days = if @unfaded_days > 0.2 { replace(edit @unfaded_days, 0) } else { 0 }
  wakes = frame.render_to_persistent_texture(
    0,
    frame.width,
    frame.height,
    (edit pass, before) => { trails.lay(edit pass, before, @swarms, faded_days, sight) },
    sampler: Sampler { repeats: false },
  )

  frame.render_to_screen(shading.black, (edit pass) => {
    pass.camera = sight.camera
    terrain.draw(edit pass, ground, @ocean.compass_rose, sight)
    if @stage == :search { suspicion.draw_glow(edit pass, @buoys, sight) }
    ribbons.draw(edit pass, @lanes, sight)
    trails.draw(edit pass, wakes, sight)
    if @stage == :search {
      @echoes.draw(edit pass, sight)
      suspicion.draw_buoys(edit pass, @buoys, sight)
      shore.draw(edit pass, @posts, sight)
    }

    for ducks in @swarms { trails.draw_large_ducks(edit pass, ducks, sight) }
    if @outcome is some(settled) { settled.draw(edit pass, sight) }
  })
}

// When the canvas changes size, the terrain is surveyed again, and the old trails no longer fit.
fn Scene.ground(edit self, frame: Frame, sight: Sight) -> Texture {
  if @surveyed is some(kept) and kept.width == frame.width and kept.height == frame.height {
    return kept
  }

  fresh = terrain.survey(@ocean.islands, sight, frame.width, frame.height)
  @surveyed = fresh
  @unfaded_days = ages
  fresh
}
