// How good a guess was.

pub const search_days = 180

pub type DaysSpent = Int where 0 <= it <= search_days

// A guess that's this far out earns nothing.
const hopeless_miles = 1000

pub data Verdict { miles_out: Size, days_spent: DaysSpent }

// A close guess earns up to 1,000 points, of which a slow search loses up to half.
pub fn Verdict.points(self) -> Int {
  claim 0 <= result <= 1000
  claim if @miles_out == 0 { result >= 500 }
  claim (result == 1000) == (@miles_out == 0 and @days_spent == 0)
  claim if @miles_out >= 1000 { result == 0 }

  max(hopeless_miles - @miles_out, 0) * (2 * search_days - @days_spent) / (2 * search_days)
}

pub proof fn closer_and_quicker_never_scores_less(better: Verdict, worse: Verdict) {
  require better.miles_out <= worse.miles_out and better.days_spent <= worse.days_spent
  claim better.points() >= worse.points()
}

pub table headline(miles_out: Size) -> Str {
  0         => "Spot on!"
  1..=300   => "Within a quack"
  301..=700 => "The right waters"
  else      => "A wild duck chase"
}

expect Verdict { miles_out: 0, days_spent: 0 }.points() == 1000
expect Verdict { miles_out: 200, days_spent: 90 }.points() == 600
expect Verdict { miles_out: 3000, days_spent: 0 }.points() == 0
