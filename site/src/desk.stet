// The case that's open. No other file can change it, and nothing here hands out a way to put back
// an earlier game. So keep this file small, and leave the clock and the notices to play.stet.
import router
import ./casefile { Casefile }
import ./game { Move }
import ./rules/currents { Place }
import ./rules/flotilla { Spill }

const case_count = 9999

// A test can plant another spill on the same chart, to check that the page looks no different.
pub port Spills {
  planted() -> Spill?
}

pub data NothingPlanted {}

pub NothingPlanted is Spills {
  fn planted(self) -> Spill? { none }
}

// The same number always gives the same case, and the address can ask for one, as in `?case=7`.
pub var file = open_case(router.query("case")?.to_int() else (1 + Random.below(case_count)))

fn open_case(number: Int) -> Casefile { Casefile(number, Spills.planted()) }

pub fn open_next_case() {
  @file = open_case(@file.number.floor_mod(case_count) + 1)
  router.replace("?case={@file.number}")
}

pub fn make(move: Move) { @file.make(move) }

pub fn pass_a_day() {
  claim Casefile.pass_a_day.calls.size <= 1

  @file.pass_a_day()
}

pub fn guess(site: Place) { @file.guess(site) }
