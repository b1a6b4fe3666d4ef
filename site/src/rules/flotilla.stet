// The ducks of one spill, counted place by place as the currents carry them.
import ./calendar { Day }
import ./currents { Currents, Place }
import ./reach { can_reach }

pub data Spill { site: Place, day: Day, ducks: Size }

// `counts` has the number of ducks at each place at the start of `day`.
pub type Flotilla {
  pub readonly spill: Spill,
  pub readonly day: Day,
  pub readonly counts: List<Size>,
}
  // No duck is ever lost or made.
  claim @counts.sum() == @spill.ducks

// Every duck is somewhere that these currents could have taken it.
pub spec fn Flotilla.has_followed(self, currents: Currents) -> Bool {
  @counts.size == currents.place_count() and every place, ducks in @counts {
    if ducks > 0 { can_reach(currents, @spill.site, 0, place, @day) }
  }
}

// A spill has just one voyage, and this is where its ducks are on a day, whoever follows them.
pub spec fn voyage_of(currents: Currents, spill: Spill, day: Day) -> Flotilla? {
  claim if result is some(flotilla) { flotilla.counts.size == currents.place_count() }

  if day < spill.day or spill.site >= currents.place_count() { return none }
  if day == spill.day { return Flotilla(currents, spill) }
  next_day(currents, try voyage_of(currents, spill, day - 1))
}

// A recursive spec can only call code that might panic if its result is optional.
fn next_day(currents: Currents, flotilla: Flotilla) -> Flotilla? { flotilla.a_day_later(currents) }

pub spec fn Flotilla.is_on_course(self, currents: Currents) -> Bool {
  voyage_of(currents, @spill, @day) == some(self)
}

pub fn Flotilla.new(currents: Currents, spill: Spill) -> Flotilla {
  require spill.site < currents.place_count()
  claim result.spill == spill
    and result.day == spill.day
    and result.counts[spill.site] == spill.ducks
  claim result.has_followed(currents)

  proof reach.an_early_start_loses_nothing(currents, spill.site, spill.day, spill.site, spill.day)
  var counts: List<Size> = List.filled(currents.place_count(), 0)
  counts[spill.site] = spill.ducks
  Flotilla { spill, day: spill.day, counts }
}

// Moves every duck on by a day.
pub fn Flotilla.drift(edit self, currents: Currents) {
  require @counts.size == currents.place_count()
  claim self == (old self).a_day_later(currents)
  claim if (old self).is_on_course(currents) { @is_on_course(currents) }

  self = @a_day_later(currents)
}

fn Flotilla.a_day_later(self, currents: Currents) -> Flotilla {
  require @counts.size == currents.place_count()
  claim result.spill == @spill and result.day == @day + 1 and result.counts.size == @counts.size
  claim if @has_followed(currents) { result.has_followed(currents) }

  // A duck that has washed up stays ashore.
  claim every place, station in currents.stations {
    if station.is_beach { result.counts[place] >= @counts[place] }
  }

  tomorrow: Day = @day + 1
  var next: List<Size> = List.filled(@counts.size, 0)
  for place, ducks in @counts {
    invariant next.size == @counts.size and next.sum() == @counts[..place].sum()

    if ducks == 0 { continue }
    station = currents.stations[place]
    split = currents.split(place, @day, ducks)

    // Each of the three groups carries on a voyage that could have brought it here.
    proof reach.a_voyage_goes_on(currents, @spill.site, 0, place, @day, place)
    proof reach.a_voyage_goes_on(currents, @spill.site, 0, place, @day, station.ahead)
    proof reach.a_voyage_goes_on(currents, @spill.site, 0, place, @day, station.aside)
    next[place] += split.staying
    next[station.ahead] += split.ahead
    next[station.aside] += split.aside
  }

  Flotilla { spill: @spill, day: tomorrow, counts: next }
}

pub data Tally { afloat: Int, ashore: Int }

// Each figure is added up from its own places, and neither is worked out from the other.
pub fn Flotilla.tally(self, currents: Currents) -> Tally {
  require @counts.size == currents.place_count()
  claim result.afloat + result.ashore == @spill.ducks
  claim result.afloat >= 0 and result.ashore >= 0
  claim result.ashore == range_list(0, @counts.size).sum(place => @ashore_at(currents, place))

  var afloat = 0, ashore = 0
  for place, ducks in @counts {
    invariant afloat + ashore == @counts[..place].sum()

    if currents.stations[place].is_beach { ashore += ducks } else { afloat += ducks }
  }

  Tally { afloat, ashore }
}

spec fn Flotilla.ashore_at(self, currents: Currents, place: Int) -> Int {
  if 0 <= place < @counts.size and currents.is_beach(place) { @counts[place] } else { 0 }
}
