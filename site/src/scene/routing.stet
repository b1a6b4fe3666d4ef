// The rules only count the ducks at each place. This turns those counts into a route for every
// single duck, so that the ducks in the picture are exactly the ducks that were counted.
import ../rules/currents { Currents }
import ../rules/flotilla { Flotilla }

// The ducks at a place are numbered from 0, by `rank`.
pub data Berth { place: u32, rank: u32 }

// One place's orders for a day. Its ducks are shuffled, and then the first `staying` stay, the next
// `going_ahead` fill the berths from `ahead` on, and the rest fill those from `aside` on.
pub data Orders {
  ducks: u32,
  stride: u32,
  shift: u32,
  staying: u32,
  going_ahead: u32,
  ahead: Berth,
  aside: Berth,
}

pub fn orders_for(flotilla: Flotilla, currents: Currents) -> List<Orders> {
  splits = List.filled_by(
    flotilla.counts.size,
    place => currents.split(place, flotilla.day, flotilla.counts[place]),
  )
  var taken = splits.map(split => Int(split.staying)), orders = List<Orders>()
  for place, station in currents.stations {
    if station.is_beach { taken[place] = flotilla.counts[place] }
  }

  for place, station in currents.stations {
    (ducks, split) = (u32(flotilla.counts[place]), splits[place])
    if station.is_beach {
      orders.push(stay_put(ducks))
      continue
    }

    orders.push(Orders {
      ducks,
      stride: stride_for(ducks),
      shift: u32((flotilla.day * 7919 + place * 104_729) % 100_000),
      staying: u32(split.staying),
      going_ahead: u32(split.ahead),
      ahead: reserve(edit taken, station.ahead, split.ahead),
      aside: reserve(edit taken, station.aside, split.aside),
    })
  }

  orders
}

// Ducks that are ashore keep their ranks, and so their spots in the heap.
fn stay_put(ducks: u32) -> Orders {
  unused = Berth { place: 0, rank: 0 }
  Orders {
    ducks,
    stride: 1,
    shift: 0,
    staying: ducks,
    going_ahead: 0,
    ahead: unused,
    aside: unused,
  }
}

// Stepping by a prime that doesn't divide the count visits each rank once. These two are small
// enough that a rank of 100,000 times either fits in 32 bits.
fn stride_for(ducks: u32) -> u32 {
  if ducks % 39_989 == 0 { 39_983 } else { 39_989 }
}

fn reserve(edit taken: List<Int>, place: Int, ducks: Int) -> Berth {
  first = Berth { place: u32(place), rank: u32(taken[place]) }
  taken[place] += ducks
  first
}

pub fn Orders.next_berth(self, berth: Berth) -> Berth {
  turn = (berth.rank *% @stride +% @shift) % max(@ducks, 1)
  if turn < @staying { return Berth { ..berth, rank: turn } }

  leaving = turn - @staying
  if leaving < @going_ahead { return Berth { ..@ahead, rank: @ahead.rank +% leaving } }
  Berth { ..@aside, rank: @aside.rank +% (leaving - @going_ahead) }
}
