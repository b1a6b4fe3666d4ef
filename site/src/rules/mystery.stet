// One case: a spill that nobody saw, the watchers' reports of it, and what can be deduced from
// them. The spill is private to this module, which gives it out only after a guess.
import ./calendar { Day }
import ./currents { Currents, Place }
import ./flotilla { Flotilla, Spill, voyage_of }
import ./reach { can_reach }
import ./deduction { Report, Suspect, ducks_spilled, is_alibi, spill_days }
import ./watchers { Watchers }

pub type Mystery {
  pub readonly currents: Currents,
  pub readonly sites: List<Place>,
  pub readonly reports: List<Report> = [],
  pub readonly suspects: List<Suspect>,
  pub readonly guess: Place? = none,
  pub readonly watchers: Watchers = Watchers(),
  unseen: Flotilla,
}
  claim @unseen.spill.ducks == ducks_spilled and @unseen.has_followed(@currents)
  claim @unseen.is_on_course(@currents)
  // Every report is true, however the watchers have been moved since.
  claim every report in @reports {
    report.day <= @unseen.day and is_true_of(@currents, @unseen.spill, report)
  }
  claim are_in_order(@reports) and @unseen.day >= spill_days
  claim every report in @reports { report.day > spill_days }
  // No duck is counted twice, so a beach's reports never add up to more than have washed up there.
  claim every place, ducks in @unseen.counts { total_from(@reports, place) <= ducks }
  // Only a beach keeps its ducks. Anywhere else, a day's count could be less than none.
  claim every beach in @watchers.beaches { @currents.is_beach(beach) }
  claim @suspects.size == @sites.size
  claim every k, site in @sites { @suspects[k].site == site and site < @currents.place_count() }
  // The shading is just what someone would get who had only the chart and the reports.
  claim identical(@suspects, deduced(@currents, @sites, @reports))
  // A site is ruled out when, and only when, some ducks were seen that it couldn't have sent in
  // time.
  claim every suspect in @suspects {
    suspect.is_ruled_out == (any report in @reports { is_alibi(@currents, report, suspect.site) })
  }
  // The player is never steered away from the truth.
  claim @sites.has(@unseen.spill.site)
  claim every suspect in @suspects {
    if suspect.site == @unseen.spill.site { not suspect.is_ruled_out }
  }

// Whether just this many of the spill's ducks wash up on that beach, in the night before that day.
pub spec fn is_true_of(currents: Currents, spill: Spill, report: Report) -> Bool {
  if report.day == 0 or not currents.is_beach(report.beach) { return false }
  before = voyage_of(currents, spill, report.day - 1)?.counts.get(report.beach) else return false
  after = voyage_of(currents, spill, report.day)?.counts.get(report.beach) else return false
  before + report.ducks == after
}

pub spec fn are_in_order(reports: [Report]) -> Bool {
  every k in 1..reports.size { reports[k - 1].day <= reports[k].day }
}

// All the ducks that these reports count on one beach.
pub spec fn total_from(reports: [Report], beach: Int) -> Int {
  reports.sum(report => if report.beach == beach { Int(report.ducks) } else { 0 })
}

pub spec fn deduced(currents: Currents, sites: [Place], reports: [Report]) -> List<Suspect> {
  require sites.all(site => site < currents.place_count())
  claim result.size == sites.size and every k, site in sites { result[k].site == site }

  latest = reports.last() else return deduction.first_suspects(sites)
  deduction.consider(currents, deduced(currents, sites, reports[..reports.size - 1]), latest)
}

// The search begins after the fortnight of the spill, when the ducks are already adrift.
pub fn Mystery.new(
  take currents: Currents,
  take sites: List<Place>,
  site: Place,
  day: Day,
) -> Mystery {
  require sites.has(site)
    and sites.all(other => other < currents.place_count())
    and day < spill_days
  claim result.currents == currents and result.sites == sites and result.day() == spill_days
  claim result.unseen.spill == Spill { site, day, ducks: ducks_spilled }
  claim result.reports.is_empty() and result.watchers.beaches.is_empty() and result.guess is none

  var unseen = Flotilla(currents, Spill { site, day, ducks: ducks_spilled })
  while unseen.day < spill_days { unseen.drift(currents) }

  Mystery { suspects: deduction.first_suspects(sites), currents, sites, unseen }
}

// Claims may name the spill. This is never built, so no code can.
pub spec fn Mystery.truth(self) -> Spill { @unseen.spill }

pub spec fn Mystery.looks_like(self, other: Mystery) -> Bool {
  @day() == other.day() and identical(self, Mystery { ..other, unseen: @unseen })
}

pub fn Mystery.day(self) -> Day { @unseen.day }

// Posts or recalls a watcher, and does nothing for a place that isn't a beach.
pub fn Mystery.toggle_watcher(edit self, place: Place) {
  claim identical(self, Mystery { ..old self, watchers: @watchers })
  claim @watchers
    == if @currents.is_beach(place) { (old @watchers).toggled(place) } else { old @watchers }

  if @currents.is_beach(place) { @watchers.toggle(place) }
}

// The ducks drift for a day, and each watcher reports just how many have washed up since the last.
pub fn Mystery.pass_a_day(edit self) {
  claim @day() == old @day() + 1 and @unseen.spill == old @unseen.spill
  claim @reports == old @reports + arrivals(old @unseen, @unseen, @watchers)
  claim identical(self, Mystery {
    ..old self,
    reports: @reports,
    suspects: @suspects,
    unseen: @unseen,
  })

  yesterday = @unseen
  @unseen.drift(@currents)
  news = arrivals(yesterday, @unseen, @watchers)
  for at, report in news {
    invariant every k in at..news.size {
      total_from(@reports, news[k].beach) <= yesterday.counts[news[k].beach]
    }

    @file(report)
  }
}

fn arrivals(yesterday: Flotilla, today: Flotilla, watchers: Watchers) -> List<Report> {
  proved require yesterday.counts.size == today.counts.size
  proved require every beach in watchers.beaches {
    beach < today.counts.size and yesterday.counts[beach] <= today.counts[beach]
  }

  claim never panics
  claim result.size == watchers.beaches.size
  claim every k, beach in watchers.beaches {
    result[k].beach == beach
      and result[k].day == today.day
      and yesterday.counts[beach] + result[k].ducks == today.counts[beach]
  }

  watchers.beaches.map(beach => Report {
    beach,
    day: today.day,
    ducks: today.counts[beach] - yesterday.counts[beach],
  })
}

fn Mystery.file(edit self, report: Report) {
  proved require report.day == @day() and is_true_of(@currents, @unseen.spill, report)
  proved require report.day > spill_days
  proved require total_from(@reports, report.beach) + report.ducks <= @unseen.counts[report.beach]
  proved require not is_alibi(@currents, report, @unseen.spill.site)
  claim identical(self, Mystery { ..old self, reports: @reports, suspects: @suspects })
  claim @reports == old @reports + [report]

  @suspects = deduction.consider(@currents, @suspects, report)
  @reports.push(report)
}

// Only the first guess counts.
pub fn Mystery.make_guess(edit self, site: Place) {
  claim @guess == (old @guess else site)
  claim identical(self, Mystery { ..old self, guess: @guess })

  if @guess is none { @guess = site }
}

pub fn Mystery.solution(self) -> Spill? {
  claim (result is none) == (@guess is none)
  claim if result is some(spill) { spill == @unseen.spill }

  @guess.map(_ => @unseen.spill)
}

// The ducks that have been reported from a beach, up to and including this day.
pub fn Mystery.reported_at(self, beach: Place, day: Day) -> Int {
  claim result == total_from(@reports.filter(report => report.day <= day), beach)
  claim if day >= @day() { result == total_from(@reports, beach) }

  @reports.sum(report => if report.beach == beach and report.day <= day {
    Int(report.ducks)
  } else {
    0
  })
}

pub fn Mystery.first_sighting(self, beach: Place) -> Day? {
  claim (result is none)
    == (every report in @reports { report.beach != beach or report.ducks == 0 })

  @reports.first_where(report => report.beach == beach and report.ducks > 0)?.day
}
