// What the reports add up to, and which of them tells against a site or a theory. Like the
// deduction, this is given the chart and the reports, and never sees the spill.
import ./chart/ocean { Ocean }
import ./rules/calendar { Day }
import ./rules/currents { Place }
import ./rules/deduction { Report, is_alibi }
import ./rules/reach

// Reports go by their date, and on one date by their beach's name.
fn order_of(report: Report, ocean: Ocean) -> (Day, Text) {
  (report.day, ocean.name_of(report.beach))
}

// The first report that a site couldn't have sent in time.
pub fn first_alibi(ocean: Ocean, reports: [Report], site: Place) -> Report? {
  require site < ocean.currents.place_count()
  claim if result is some(first) { reports.has(first) and is_alibi(ocean.currents, first, site) }
  claim every report in reports {
    if is_alibi(ocean.currents, report, site) {
      result is some(first) and order_of(first, ocean) <= order_of(report, ocean)
    }
  }

  reports
    .sorted_by(report => order_of(report, ocean))
    .first_where(
      report => report.ducks > 0
        and not reach.origins(ocean.currents, report.beach, report.day)[site]
    )
}

pub data Miss { report: Report, predicted: Size }

// The first report that a theory gets wrong. It's none while the theory fits.
pub fn first_miss(ocean: Ocean, reports: [Report], predictions: [Report]) -> Miss? {
  require predictions.size == reports.size
  claim if result is some(miss) {
    miss.predicted != miss.report.ducks and any k, report in reports {
      report == miss.report and predictions[k].ducks == miss.predicted
    }
  }

  claim every k, report in reports {
    if predictions[k].ducks != report.ducks {
      result is some(miss) and order_of(miss.report, ocean) <= order_of(report, ocean)
    }
  }

  List
    .filled_by(reports.size, k => Miss { report: reports[k], predicted: predictions[k].ducks })
    .filter(miss => miss.predicted != miss.report.ducks)
    .min_by(miss => order_of(miss.report, ocean))
}

// One beach's reports, or a theory's predictions of them.
pub data Counts { days: List<Report> }

// It's none until the beach has a report, since knowing nothing isn't the same as counting no
// ducks.
pub fn counts_at(beach: Place, reports: [Report]) -> Counts? {
  claim (result is none) == (every report in reports { report.beach != beach })

  days = reports.filter(report => report.beach == beach)
  if days.is_empty() { none } else { Counts { days } }
}

pub fn Counts.total(self) -> Int { @days.sum(report => Int(report.ducks)) }

// It's none for a day when the beach wasn't watched.
pub fn Counts.on_day(self, day: Day) -> Size? {
  @days.first_where(report => report.day == day)?.ducks
}

pub fn Counts.busiest(self) -> Report? {
  claim (result is none) == (every report in @days { report.ducks == 0 })
  claim if result is some(busiest) {
    @days.has(busiest) and every report in @days {
      report.ducks < busiest.ducks or (report.ducks == busiest.ducks and report.day >= busiest.day)
    }
  }

  @days.filter(report => report.ducks > 0).min_by(report => (-report.ducks, report.day))
}

// The days that show whether a theory runs early or late.
pub data Landmarks { first: Day, busiest: Day }

// It's none if there are no ducks.
pub fn Counts.landmarks(self) -> Landmarks? {
  (first, busiest) = (try @days.first_where(report => report.ducks > 0), try @busiest())
  Landmarks { first: first.day, busiest: busiest.day }
}
