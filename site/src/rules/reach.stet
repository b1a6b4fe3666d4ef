// Where a duck could have come from, given the best of luck. A site is ruled out by this alone.
import ./calendar { Day }
import ./currents { Currents, Place }

// Whether some voyage, a day's drift at a time, leaves `from` on `start` and is at `to` on `end`.
pub spec fn can_reach(currents: Currents, from: Place, start: Day, to: Place, end: Day) -> Bool {
  if start >= end { return from == to }
  any next in 0..currents.place_count() {
    currents.can_drift(from, next, start) and can_reach(currents, next, start + 1, to, end)
  }
}

// Says of each place whether a duck that was there on day 0 could be on `beach` by `deadline`. A
// duck may dawdle for any length of time, so that covers one that's spilled later too.
pub fn origins(currents: Currents, beach: Place, deadline: Day) -> List<Bool> {
  claim result.size == currents.place_count()
  claim every place, is_origin in result {
    is_origin == can_reach(currents, place, 0, beach, deadline)
  }

  var in_time = List.filled_by(currents.place_count(), place => place == beach)
  var day = deadline
  while day > 0 {
    // The question has been answered for ducks that set out on `day`, which is wound back to 0.
    invariant every place, is_in_time in in_time {
      is_in_time == can_reach(currents, place, day, beach, deadline)
    }

    day -= 1
    in_time = one_day_upstream(currents, in_time, day)
  }

  in_time
}

fn one_day_upstream(currents: Currents, targets: [Bool], day: Day) -> List<Bool> {
  require targets.size == currents.place_count()
  claim result.size == targets.size
  claim every place, is_upstream in result {
    is_upstream
      == (any next in 0..targets.size { currents.can_drift(place, next, day) and targets[next] })
  }

  List.filled_by(targets.size, place => {
    station = currents.stations[place]
    targets[place]
      or targets[station.ahead]
      or (targets[station.aside] and station.share_on(day) > 0)
  })
}

// Whatever a duck can reach from a later start, it can reach from day 0 by dawdling until then.
pub proof fn an_early_start_loses_nothing(
  currents: Currents,
  from: Place,
  start: Day,
  to: Place,
  end: Day,
) {
  require from < currents.place_count() and start <= end
  require can_reach(currents, from, start, to, end)
  claim can_reach(currents, from, 0, to, end)

  if start > 0 {
    an_early_start_loses_nothing(currents, from, start - 1, to, end)
  }
}

// A voyage can be carried on for one more day.
pub proof fn a_voyage_goes_on(
  currents: Currents,
  from: Place,
  start: Day,
  via: Place,
  end: Day,
  to: Place,
) {
  require start <= end < Size.largest() and to < currents.place_count()
  claim if can_reach(currents, from, start, via, end) and currents.can_drift(via, to, end) {
    can_reach(currents, from, start, to, end + 1)
  }

  if start < end and currents.can_drift(via, to, end) {
    prove every next in 0..currents.place_count() {
      if can_reach(currents, next, start + 1, via, end) {
        can_reach(currents, next, start + 1, to, end + 1)
      }
    } by {
      a_voyage_goes_on(currents, next, start + 1, via, end, to)
    }
  }
}
