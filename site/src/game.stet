// One case from start to finish. It opens on the voyage of an earlier spill, goes on to the search,
// and ends by replaying the truth.
import random
import shading { Vec2 }
import ./chart/ocean { Ocean }
import ./rules/calendar { Day }
import ./rules/currents { Place }
import ./rules/deduction { ducks_spilled, spill_days }
import ./rules/flotilla { Flotilla, Spill }
import ./rules/mystery { Mystery }
import ./rules/verdict { Verdict, search_days }

pub const last_search_day = spill_days + search_days
pub const last_replay_day = 300
pub const batch_size = 500

// The opening skips ahead, so that the first screen already has ducks in several lanes.
const opening_day = 75

// The ducks that were lost are yellow, and each batch of test ducks has a color of its own.
pub type Dye = yellow | white | green | violet
const test_dyes: [Dye; _] = [:white, :green, :violet]

// Ducks that the player can see.
pub data Voyage { key dye: Dye, flotilla: Flotilla }

pub type Stage = opening | search | replay

pub type Game {
  pub readonly ocean: Ocean,
  pub readonly mystery: Mystery,
  pub readonly stage: Stage = :opening,
  pub readonly voyages: List<Voyage> = [],
  rng: random.Rng,
}

pub fn Game.new(seed: Int, size: Vec2) -> Game {
  ocean = Ocean(seed, size)
  var rng = random.stream(seed, -1)
  site = ocean.sites[rng.below(ocean.sites.size)]
  mystery = Mystery(ocean.currents, ocean.sites, site, rng.below(spill_days))
  var game = Game { ocean, mystery, rng }
  game.show_an_earlier_spill()
  for _ in 0..opening_day { game.pass_a_day() }
  game
}

fn Game.show_an_earlier_spill(edit self) {
  site = @ocean.sites[@rng.below(@ocean.sites.size)]
  @show(Spill { site, day: 0, ducks: ducks_spilled })
}

fn Game.show(edit self, spill: Spill) {
  @voyages = [Voyage { dye: :yellow, flotilla: Flotilla(@ocean.currents, spill) }]
}

pub fn Game.day(self) -> Day {
  if @stage == :search { @mystery.day() } else { @voyages[0].flotilla.day }
}

pub fn Game.is_out_of_time(self) -> Bool {
  match @stage {
    :opening => false
    :search => @day() >= last_search_day
    :replay => @day() >= last_replay_day
  }
}

pub fn Game.pass_a_day(edit self) {
  if @is_out_of_time() { return }
  for edit voyage in @voyages { voyage.flotilla.drift(@ocean.currents) }
  if @stage == :search { @mystery.pass_a_day() }
  if @stage == :opening and @day() >= last_replay_day { @show_an_earlier_spill() }
}

pub fn Game.begin_search(edit self) {
  if @stage != :opening { return }
  @stage = :search
  @voyages.clear()
}

pub fn Game.toggle_watcher(edit self, beach: Place) {
  if @stage == :search { @mystery.toggle_watcher(beach) }
}

pub fn Game.batches_left(self) -> Int {
  if @stage == :search and not @is_out_of_time() { test_dyes.size - @voyages.size } else { 0 }
}

pub fn Game.release_test_ducks(edit self, site: Place) {
  // Test ducks teach the player, but they never get into the reports or the shading.
  claim identical(@mystery, old @mystery)

  if @batches_left() == 0 { return }
  flotilla = Flotilla(@ocean.currents, Spill { site, day: @day(), ducks: batch_size })
  @voyages.push(Voyage { dye: test_dyes[@voyages.size], flotilla })
}

pub fn Game.guess(edit self, site: Place) {
  if @stage != :search { return }
  @mystery.make_guess(site)
  @replay()
}

// Starts the true voyage from the day of the spill, if a guess has been made.
pub fn Game.replay(edit self) {
  @show(@mystery.solution() else return)
  @stage = :replay
}

pub fn Game.verdict(self) -> Verdict? {
  (guess, spill) = (try @mystery.guess, try @mystery.solution())
  Verdict {
    miles_out: @ocean.miles_between(guess, spill.site),
    days_spent: @mystery.day() - spill_days,
  }
}

// The yellow ducks that the player knows to be on a beach.
pub fn Game.known_ashore(self, beach: Place) -> Int {
  if @stage == :search {
    @mystery.reported_at(beach, @day())
  } else {
    @voyages[0].flotilla.counts[beach]
  }
}

// A site, and what the reports say of it.
pub data Lead { key site: Place, chance: F64, is_ruled_out: Bool }

pub fn Game.leads(self) -> List<Lead> {
  chances = deduction.chances(@mystery.suspects)
  List.filled_by(chances.size, k => {
    suspect = @mystery.suspects[k]
    Lead { site: suspect.site, chance: chances[k], is_ruled_out: suspect.is_ruled_out }
  })
}

// A site that's still possible is never shown as 0%.
pub fn Lead.summary(self) -> Text {
  if @is_ruled_out { return "Ruled out" }
  if @chance < 0.01 { "Under 1%" } else { "{(@chance * 100.0).to_fixed(0)}%" }
}
