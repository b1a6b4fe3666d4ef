// The case that's open. No other file can change it, and nothing here hands out a way to put back
// an earlier game. So keep this file small, and leave the clock and the notices to play.stet.
import router
import ./game as games { Game, Move }
import ./rules/currents { Place }
import ./rules/flotilla { Spill }

const case_count = 9999

// A test can plant another spill on the same chart, to check that the page looks no different.
pub port Spills {
  planted() -> Spill?
}

pub data NothingPlanted {}

pub NothingPlanted is Spills {
  fn planted(self) -> Spill? { none }
}

// The same number always gives the same case, and the address can ask for one, as in `?case=7`.
pub var case_number: Int = router.query("case")?.to_int() else (1 + Random.below(case_count))
pub var game = open_case(@case_number)

fn open_case(number: Int) -> Game { Game(number, Spills.planted()) }

pub fn open_next_case() {
  @case_number = @case_number.floor_mod(case_count) + 1
  @game = open_case(@case_number)
  router.replace("?case={@case_number}")
}

pub fn make(move: Move) { games.make(move, edit @game) }

pub fn pass_a_day() {
  claim Game.pass_a_day.calls.size <= 1

  @game.pass_a_day()
}

pub fn guess(site: Place) { @game.guess(site) }
