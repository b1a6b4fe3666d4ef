// The ocean's calendar. Day 0 is the first day of the winter in which the ducks were spilled.

pub const days_per_season = 30
pub const days_per_year = 4 * days_per_season

pub type Day = Size

pub table Season | title: Str {
  winter         | "Winter"
  spring         | "Spring"
  summer         | "Summer"
  autumn         | "Autumn"
}

pub fn season_of(day: Day) -> Season {
  match day / days_per_season % 4 {
    0 => :winter
    1 => :spring
    2 => :summer
    else => :autumn
  }
}

pub fn date_of(day: Day) -> Text {
  "{season_of(day).title} {day % days_per_season + 1}, year {day / days_per_year + 1}"
}

expect date_of(0) == "Winter 1, year 1"
expect date_of(59) == "Spring 30, year 1"
expect date_of(60) == "Summer 1, year 1"
expect date_of(119) == "Autumn 30, year 1"
expect date_of(120) == "Winter 1, year 2"
