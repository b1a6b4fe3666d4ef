// The ducks of one spill, counted place by place as the currents carry them.
import ./calendar { Day }
import ./currents { Currents, Place }

pub data Spill { site: Place, day: Day, ducks: Size }

// `counts` has the number of ducks at each place at the start of `day`.
pub type Flotilla {
  pub readonly spill: Spill,
  pub readonly day: Day,
  pub readonly counts: List<Size>,
}
  // No duck is ever lost or made.
  claim @counts.sum() == @spill.ducks

pub fn Flotilla.new(currents: Currents, spill: Spill) -> Flotilla {
  require spill.site < currents.place_count()

  var counts: List<Size> = List.filled(currents.place_count(), 0)
  counts[spill.site] = spill.ducks
  Flotilla { spill, day: spill.day, counts }
}

// Moves every duck on by a day.
pub fn Flotilla.drift(edit self, currents: Currents) {
  require @counts.size == currents.place_count()
  claim @spill == old @spill and @day == old @day + 1 and @counts.size == old @counts.size

  // A duck that has washed up stays ashore.
  claim every place, station in currents.stations {
    if station.is_beach { @counts[place] >= (old @counts)[place] }
  }

  var next: List<Size> = List.filled(@counts.size, 0)
  for place, ducks in @counts {
    invariant next.size == @counts.size and next.sum() == @counts[..place].sum()
    invariant every done in 0..place {
      if currents.stations[done].is_beach { next[done] >= @counts[done] }
    }

    if ducks == 0 { continue }
    station = currents.stations[place]
    split = currents.split(place, @day, ducks)
    next[place] += split.staying
    next[station.ahead] += split.ahead
    next[station.aside] += split.aside
  }

  @counts = next
  @day += 1
}

pub data Tally { afloat: Int, ashore: Int }

// Each figure is added up from its own places, and neither is worked out from the other.
pub fn Flotilla.tally(self, currents: Currents) -> Tally {
  require @counts.size == currents.place_count()
  claim result.afloat + result.ashore == @spill.ducks
  claim result.afloat >= 0 and result.ashore >= 0

  var afloat = 0, ashore = 0
  for place, ducks in @counts {
    invariant afloat + ashore == @counts[..place].sum()

    if currents.stations[place].is_beach { ashore += ducks } else { afloat += ducks }
  }

  Tally { afloat, ashore }
}
