// A voyage's ducks, one by one, moved on the GPU.
import gpu
import shading { Vec2, direction, exp, noise, random, vec2 }
import ../chart/curves { Course }
import ../chart/network { days_drift }
import ../chart/ocean { Ocean }
import ../chart/turn { Turn }
import ../game { Dye, Voyage }
import ../rules/flotilla { Flotilla }
import ./routing { Berth }

pub const strand_count = 37
pub const golden_angle: F32 = 2.39996

pub data Waypoint { course: Course, is_beach: Bool, runs_left: Bool }

pub fn waypoints(ocean: Ocean, turn: Turn) -> gpu.Buffer<Waypoint> {
  gpu.Buffer.of(List.filled_by(ocean.courses.size, place => Waypoint {
    course: ocean.courses[place],
    is_beach: ocean.currents.stations[place].is_beach,
    runs_left: turn.course(ocean.courses[place]).heading.x < 0,
  }))
}

// By the rules a duck stops and starts. To make it glide, `lure` chases the place where it should
// be, and `at` chases the lure. `was` is where it was a frame ago.
pub data Duck {
  number: u32,
  berth: Berth,
  came_from: u32,
  lure: Vec2,
  at: Vec2,
  was: Vec2,
  is_facing_left: Bool = false,
  is_ashore: Bool = false,
}

// `counted` is kept a day ahead of the game, and says where the ducks are heading.
pub type Swarm { pub readonly dye: Dye, pub readonly ducks: gpu.Buffer<Duck>, counted: Flotilla }

pub fn Swarm.new(voyage: Voyage, ocean: Ocean) -> Swarm {
  spill = voyage.flotilla.spill
  (place, at) = (u32(spill.site), ocean.position(spill.site))
  ducks = gpu.Buffer.filled_by(spill.ducks, k => Duck {
    number: u32.wrap(k),
    berth: Berth { place, rank: u32.wrap(k) },
    came_from: place,
    lure: at,
    at,
    was: at,
  })

  Swarm { dye: voyage.dye, ducks, counted: Flotilla(ocean.currents, spill) }
}

// A swarm can't go back in time, so a replay that starts over needs a new one.
pub fn Swarm.can_follow(self, voyage: Voyage) -> Bool {
  @dye == voyage.dye
    and @counted.spill == voyage.flotilla.spill
    and @counted.day <= voyage.flotilla.day + 1
}

// The ducks are shuffled every day, so the first few are as fair a sample as any.
pub fn Swarm.sample(self, count: Size) -> gpu.Buffer<Duck> {
  gpu.Buffer.filled_by(min(count, @ducks.size), k => @ducks.items()[k])
}

pub fn Swarm.catch_up(edit self, ocean: Ocean, day: Int) {
  while @counted.day <= day {
    orders = gpu.Buffer.of(routing.orders_for(@counted, ocean.currents))
    @ducks.each((_, edit duck) => {
      here = orders.items().get(duck.berth.place) else return
      duck.came_from = duck.berth.place
      duck.berth = here.next_berth(duck.berth)
    })

    @counted.drift(ocean.currents)
  }
}

// `hour` runs from 0 to 1 through the day, and `days` is how long the ducks have had to move.
pub fn Swarm.glide(edit self, route: gpu.Buffer<Waypoint>, hour: F32, days: F32) {
  pull = 1 - exp(days * -1.6)
  heap_scale = 9 / F32(@ducks.size).sqrt()
  is_jump = days > 5
  @ducks.each((_, edit duck) => {
    from = route.items().get(duck.came_from) else return
    to = route.items().get(duck.berth.place) else return
    goal = if to.is_beach {
      duck.spot_in_heap(to.course, min(heap_scale, 0.15))
    } else {
      duck.spot_in_lane(from.course, to.course, hour)
    }

    duck.lure = duck.lure.mix(goal, pull)
    moved = duck.at.mix(duck.lure, pull)
    duck.was = if is_jump { moved } else { duck.at }
    duck.at = moved
    duck.is_facing_left = to.runs_left
    duck.is_ashore = from.is_beach
  })
}

// Each duck keeps to one of several strands, which weave from side to side of the lane.
fn Duck.spot_in_lane(self, from: Course, to: Course, hour: F32) -> Vec2 {
  head_start = (random(@number) + random(@number +% 500_000) - 1) * days_drift
  middle = from.at.mix(to.at, hour) + from.heading.mix(to.heading, hour) * head_start
  strand = middle * 0.055 + F32(@number % strand_count) * 3.7
  weave = vec2(noise(strand), noise(strand + 17.3)) - 0.5
  middle
    + weave * 6.5
    + direction(random(@number +% 700_000) * 6.283) * random(@number +% 900_000).powi(9) * 1.3
}

// Ducks settle like the seeds of a sunflower, so a heap's area shows how many are in it.
fn Duck.spot_in_heap(self, beach: Course, scale: F32) -> Vec2 {
  spot = direction(F32(@berth.rank % 987) * golden_angle) * (F32(@berth.rank).sqrt() * scale)
  beach.at + (spot * vec2(0.55, 1) + vec2(0.6 + spot.y * spot.y * 0.08, 0)).rotate(beach.heading)
}
