// A spill that the player supposes, and what the watchers would have reported of it. This module is
// given the currents and the watchers' reports, and never sees the real spill.
import ./calendar { Day }
import ./currents { Currents, Place }
import ./deduction { Report, ducks_spilled, spill_days }
import ./flotilla { Flotilla, Spill }
import ./mystery { are_in_order, is_true_of }

pub const theory_count = 5

// `eve` and `morning` are its ducks before and after the night of its latest prediction.
pub type Theory {
  pub readonly spill: Spill,
  pub readonly predictions: List<Report> = [],
  eve: Flotilla,
  morning: Flotilla,
}
  claim @spill.day < spill_days and @spill.ducks == ducks_spilled
  claim @eve.spill == @spill and @morning.spill == @spill and @morning.day == @eve.day + 1
  claim @eve.day < (@predictions.last()?.day else spill_days)

// It has a prediction for each of these reports, and no other. Each is just what that watcher would
// have counted that day, by the very rule that the real reports keep.
pub spec fn Theory.answers(self, currents: Currents, reports: [Report]) -> Bool {
  @eve.is_on_course(currents)
    and @morning.is_on_course(currents)
    and @predictions.size == reports.size
    and every k, prediction in @predictions {
      prediction.beach == reports[k].beach
        and prediction.day == reports[k].day
        and is_true_of(currents, @spill, prediction)
    }
}

pub fn Theory.new(currents: Currents, site: Place, day: Day) -> Theory {
  require site < currents.place_count() and day < spill_days
  claim result.spill == Spill { site, day, ducks: ducks_spilled } and result.answers(currents, [])

  spill = Spill { site, day, ducks: ducks_spilled }
  var morning = Flotilla(currents, spill)
  eve = morning
  morning.drift(currents)
  Theory { spill, eve, morning }
}

// Predicts the reports that have come in since it last looked.
pub fn Theory.keep_up(edit self, currents: Currents, reports: [Report]) {
  proved require @predictions.size <= reports.size
    and @answers(currents, reports[..@predictions.size])
  proved require are_in_order(reports)
    and every report in reports { report.day > spill_days and currents.is_beach(report.beach) }
  claim @spill == old @spill and @answers(currents, reports)

  while @predictions.size < reports.size {
    report = reports[@predictions.size]
    @predict(currents, report.beach, report.day)
  }
}

fn Theory.predict(edit self, currents: Currents, beach: Place, day: Day) {
  proved require @eve.is_on_course(currents) and @morning.is_on_course(currents)
  proved require @eve.day < day and currents.is_beach(beach)
  claim @spill == old @spill and @eve.is_on_course(currents) and @morning.is_on_course(currents)
  claim @predictions.last() is some(latest)
    and @predictions == old @predictions + [latest]
    and latest.beach == beach
    and latest.day == day
    and is_true_of(currents, @spill, latest)

  while @morning.day < day {
    @eve = @morning
    @morning.drift(currents)
  }

  @predictions.push(Report { beach, day, ducks: @morning.counts[beach] - @eve.counts[beach] })
}
