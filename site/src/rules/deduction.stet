// What the reports say about where the ducks fell in. This module is given the currents and the
// watchers' reports, and never sees the spill.
import ./calendar { Day }
import ./currents { Currents, Place, dawdling_percent }
import ./reach { can_reach }

// Everyone knows this much: so many ducks were lost, on some day in the first fortnight of winter.
pub const ducks_spilled = 100_000
pub const spill_days = 14

// The number of ducks that washed up on a watched beach in the night before `day`. It may be 0.
pub data Report { beach: Place, day: Day, ducks: Size }

// `misfits` says, for each day that the spill could have been, how badly a spill here would explain
// the counts.
pub data Suspect {
  site: Place,
  is_ruled_out: Bool = false,
  misfits: [F64; spill_days] = [0.0; spill_days],
}

pub spec fn is_alibi(currents: Currents, report: Report, site: Place) -> Bool {
  report.ducks > 0 and not can_reach(currents, site, 0, report.beach, report.day)
}

pub fn first_suspects(sites: [Place]) -> List<Suspect> { sites.map(site => Suspect { site }) }

// Works backward from one more report.
pub fn consider(currents: Currents, suspects: [Suspect], report: Report) -> List<Suspect> {
  require suspects.all(suspect => suspect.site < currents.place_count())
  claim result.size == suspects.size
  claim every k, suspect in suspects {
    result[k].site == suspect.site
      and result[k].is_ruled_out
        == (suspect.is_ruled_out or is_alibi(currents, report, suspect.site))
  }

  // An empty beach rules nothing out, since the ducks may all have dawdled.
  is_possible = if report.ducks > 0 {
    reach.origins(currents, report.beach, report.day)
  } else {
    List.filled(currents.place_count(), true)
  }

  chances = landing_chances(currents, report)
  suspects.map(suspect => Suspect {
    site: suspect.site,
    is_ruled_out: suspect.is_ruled_out or not is_possible[suspect.site],
    misfits: suspect.misfits_after(report, chances),
  })
}

fn Suspect.misfits_after(self, report: Report, chances: [List<F64>]) -> [F64; spill_days] {
  var misfits = @misfits
  for day, by_place in chances {
    misfits[day] += misfit(F64(report.ducks), by_place[@site] * F64(ducks_spilled))
  }

  misfits
}

// For each day of that fortnight and each place, the chance in average weather that a duck
// from there lands on the report's beach on just the report's day.
fn landing_chances(currents: Currents, report: Report) -> List<List<F64>> {
  claim result.size <= spill_days and result.all(chances => chances.size == currents.place_count())

  var chances =
    List.filled_by(currents.place_count(), place => if place == report.beach { 1.0 } else { 0.0 })
  var by_day = List.filled(spill_days, List.filled(currents.place_count(), 0.0))
  for day in reverse 0..report.day {
    invariant chances.size == currents.place_count() and by_day.size == spill_days

    chances = one_day_earlier(currents, chances, day)
    if day < spill_days { by_day[day] = chances }
  }

  by_day
}

fn one_day_earlier(currents: Currents, chances: [F64], day: Day) -> List<F64> {
  dawdling = F64(dawdling_percent) / 100.0
  List.filled_by(chances.size, place => {
    station = currents.stations[place]

    // A duck that's already ashore has landed too soon to be in this report.
    if station.is_beach { return 0.0 }
    turning = F64(station.share_on(day)) / 100.0
    moving_on = chances[station.ahead] * (1.0 - turning) + chances[station.aside] * turning
    chances[place] * dawdling + moving_on * (1.0 - dawdling)
  })
}

// The wind scales a count up or down, so counts are compared by their ratio. A few ducks are added
// to each, so that a straggler more or less means little.
fn misfit(counted: F64, expected: F64) -> F64 { ((counted + 8.0) / (expected + 8.0)).ln().powi(2) }

// Neighboring days share their weather, so their reports are far from independent. These two keep
// the shading from being surer than it has any right to be.
const caution = 20.0
const sharpness = 4

// Each suspect's chance of being the site. They add up to 1, unless all are ruled out.
pub fn chances(suspects: [Suspect]) -> List<F64> {
  claim result.size == suspects.size
  claim every k, suspect in suspects {
    if suspect.is_ruled_out { result[k] == 0.0 }
  }

  weights = suspects.map(suspect => suspect.weight())
  total = weights.sum()
  weights.map(weight => if weight == 0.0 { 0.0 } else { weight / total })
}

fn Suspect.weight(self) -> F64 {
  if @is_ruled_out { return 0.0 }
  @misfits.sum(amount => (caution / (caution + amount)).powi(sharpness))
}
