// The dates along a graph, and the ducks up its side.
import ../rules/calendar { Day, days_per_season, days_per_year, season_of }
import ../rules/deduction { spill_days }

// The first reports come the day after the search begins.
pub const first_day = spill_days + 1

// `span` grows by half a season at a time, so that a young search isn't squeezed into a corner.
// `latest` is the last day that can be read.
pub data Dates { span: Int, latest: Day }

pub fn Dates.new(today: Day) -> Dates {
  Dates { span: max((today + 1 - first_day).ceil_div(15), 2) * 15, latest: max(today, first_day) }
}

pub fn Dates.percent_at(self, day: F64) -> F64 { (day - F64(first_day)) / F64(@span) * 100.0 }

// `share` runs from 0 to 1 across the graph. A drag may go beyond that.
pub fn Dates.day_at(self, share: F64) -> Day {
  (F64(first_day) + share * F64(@span)).floor().to_int_clamped(first_day, @latest)
}

// So many days on from this one, as far as there are any to read.
pub fn Dates.step(self, day: Day, days: Int) -> Day { (day + days).clamp(first_day, @latest) }

pub fn Dates.ticks(self) -> List<Day> {
  gap = if @span <= 45 { 10 } else if @span <= 75 { 15 } else { days_per_season }
  var ticks = List<Day>()
  for day in first_day + 1..first_day + @span {
    if day % gap == 0 { ticks.push(day) }
  }

  ticks
}

pub fn label_of(tick: Day) -> Text {
  if tick % days_per_year == 0 { return "Year {tick / days_per_year + 1}" }
  "{season_of(tick).title} {tick % days_per_season + 1}"
}

// The least round number, with a whole half, that leaves room for this many ducks.
pub fn top_for(most: Size) -> Int {
  claim result >= most and result >= 10 and result % 2 == 0

  var unit = 1
  while unit * 100 < most { unit *= 10 }
  for round in [10, 20, 30, 40, 60, 80] {
    if unit * round >= most { return unit * round }
  }

  unit * 100
}

// As a percentage of the graph's height. A single duck still shows.
pub fn height_of(ducks: Size, top: Int) -> F64 {
  if ducks == 0 { 0.0 } else { max(F64(ducks) / F64(top) * 100.0, 2.5) }
}

expect [0, 10, 11, 115, 242, 801, 56_250].map(most => top_for(most))
  == [10, 10, 20, 200, 300, 1000, 60_000]

expect [14, 44, 45, 194].map(today => Dates(today).span) == [30, 30, 45, 180]
expect Dates(14).ticks().map(label_of) == ["Winter 21", "Spring 1", "Spring 11"]

expect Dates(194).ticks().map(label_of)
  == ["Spring 1", "Summer 1", "Autumn 1", "Year 2", "Spring 1", "Summer 1"]

expect [-0.5, 0.0, 0.5, 1.0].map(share => Dates(66).day_at(share)) == [15, 15, 45, 66]
