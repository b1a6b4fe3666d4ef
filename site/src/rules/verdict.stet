// How good a guess was.

pub const search_days = 180

pub type DaysSpent = Int where 0 <= it <= search_days

// A guess that's this far out earns nothing.
const hopeless_miles = 1000

pub const theory_price = 10

pub data Verdict { miles_out: Size, days_spent: DaysSpent, theories: Size = 0 }

// A close guess earns up to 1,000 points, of which a slow search loses up to half.
pub fn Verdict.earned(self) -> Int {
  claim 0 <= result <= 1000
  claim if @miles_out == 0 { result >= 500 }
  claim (result == 1000) == (@miles_out == 0 and @days_spent == 0)
  claim if @miles_out >= 1000 { result == 0 }

  max(hopeless_miles - @miles_out, 0) * (2 * search_days - @days_spent) / (2 * search_days)
}

// What the theories take from that, which is never more than there is.
pub fn Verdict.taken(self) -> Int { min(@theories * theory_price, @earned()) }

pub fn Verdict.points(self) -> Int {
  claim result == max(@earned() - 10 * @theories, 0)
  claim 0 <= result <= 1000
  claim (result == 1000) == (@miles_out == 0 and @days_spent == 0 and @theories == 0)

  @earned() - @taken()
}

pub proof fn closer_and_quicker_never_scores_less(better: Verdict, worse: Verdict) {
  require better.miles_out <= worse.miles_out and better.days_spent <= worse.days_spent
  require better.theories <= worse.theories
  claim better.points() >= worse.points()
}

pub table headline(miles_out: Size) -> Str {
  0         => "Spot on!"
  1..=300   => "Within a quack"
  301..=700 => "The right waters"
  else      => "A wild duck chase"
}

expect Verdict { miles_out: 0, days_spent: 0 }.points() == 1000
expect Verdict { miles_out: 200, days_spent: 90 }.points() == 600
expect Verdict { miles_out: 3000, days_spent: 0 }.points() == 0
expect Verdict { miles_out: 0, days_spent: 72, theories: 3 }.points() == 770
expect Verdict { miles_out: 980, days_spent: 0, theories: 5 }.points() == 0
expect Verdict { miles_out: 980, days_spent: 0, theories: 5 }.taken() == 20
