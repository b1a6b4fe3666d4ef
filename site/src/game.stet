// One case from start to finish. It opens on the voyage of an earlier spill, goes on to the search,
// and ends by replaying the truth.
part secrecy

import json { Json }
import random
import ./chart/ocean { Ocean }
import ./rules/calendar { Day }
import ./rules/currents { Currents, Place }
import ./rules/deduction { Report, ducks_spilled, is_alibi, spill_days }
import ./rules/flotilla { Flotilla, Spill }
import ./rules/mystery { Mystery, are_in_order, deduced, total_from }
import ./rules/theory { Theory, theory_count }
import ./rules/verdict { Verdict, search_days }

pub const last_search_day = spill_days + search_days
pub const last_replay_day = 300
pub const batch_size = 500

// The opening skips ahead, so that the first screen already has ducks in several lanes.
const opening_day = 75

// The ducks that were lost are yellow, and each batch of test ducks has a color of its own.
pub type Dye = yellow | white | green | violet
const test_dyes: [Dye; _] = [:white, :green, :violet]

// Ducks that the player can see.
pub data Voyage { key dye: Dye, flotilla: Flotilla }

pub type Stage = opening | search | replay

// `crossed_off` may still have a site that a report has since ruled out, which `leads` allows for.
pub type Game {
  pub readonly ocean: Ocean,
  pub readonly mystery: Mystery,
  pub readonly stage: Stage = :opening,
  pub readonly voyages: List<Voyage>,
  pub readonly theories: List<Theory> = [],
  crossed_off: List<Place> = [],
  rng: random.Rng,
}
  // The mystery is set on the chart that the player sees.
  claim @mystery.currents == @ocean.currents and @mystery.sites == @ocean.sites
  claim spill_days <= @mystery.day() <= last_search_day
  claim every voyage in @voyages { voyage.flotilla.is_on_course(@ocean.currents) }
  // During the search, the only ducks in sight are the player's own.
  claim if @stage == :search {
    @voyages.size <= test_dyes.size and every voyage in @voyages {
      voyage.dye != :yellow
        and voyage.flotilla.spill.ducks == batch_size
        and voyage.flotilla.day == @mystery.day()
    }
  } else {
    @voyages.size == 1 and @voyages[0].flotilla.spill.ducks == ducks_spilled
  }
  // The replay comes with the guess, and is of the true spill.
  claim @mystery.solution()
    == if @stage == :replay { some(@voyages[0].flotilla.spill) } else { none }
  // A theory predicts every report that has been made, and no other.
  claim every theory in @theories { theory.answers(@ocean.currents, @mystery.reports) }
  // So the true one never fails.
  claim every theory in @theories {
    if theory.spill == @mystery.truth() { theory.predictions == @mystery.reports }
  }
  // There are at most five, and no two are the same.
  claim @theories.size <= (if @stage == :opening { 0 } else { theory_count })
  claim every later in 0..@theories.size {
    every earlier in 0..later { @theories[earlier].spill != @theories[later].spill }
  }
  // A theory keeps its number, site and day, and only the player adds one.
  claim every method { @has_theories_of(old self) }
  claim every method except [try_theory] { @theories.size == (old @theories).size }
  // Only the player crosses a site off, or puts one back.
  claim every method except [cross_off, put_back] { @crossed_off == old @crossed_off }
  // The spill never moves, and each other part of the mystery is changed by just one move.
  claim every method { @mystery.truth() == (old @mystery).truth() }
  claim every method except [pass_a_day] { @mystery.day() == (old @mystery).day() }
  claim every method except [guess] { @mystery.guess == old @mystery.guess }
  claim every method except [toggle_watcher] { @mystery.watchers == old @mystery.watchers }
  claim every method except [pass_a_day] { @mystery.reports == old @mystery.reports }
  // The search's day never goes back.
  claim every method { @mystery.day() >= (old @mystery).day() }

// The seed chooses the chart, and the spill's site and day too unless one is planted.
pub fn Game.new(seed: Int, planted: Spill? = none) -> Game {
  ocean = Ocean(seed)
  var rng = random.stream(seed, -1)
  (site, day) = (ocean.sites[rng.below(ocean.sites.size)], rng.below(spill_days))
  Game.hiding(planted?.site else site, planted?.day else day, ocean, rng)
}

// `rng` chooses the earlier spills that the opening shows.
fn Game.hiding(site: Place, day: Day, take ocean: Ocean, take rng: random.Rng) -> Game {
  mystery = Mystery(ocean.currents, ocean.sites, site, day)
  voyage = earlier_spill(ocean, opening_day, edit rng)
  Game { ocean, mystery, voyages: [voyage], rng }
}

fn earlier_spill(ocean: Ocean, days_ago: Day, edit rng: random.Rng) -> Voyage {
  claim result.flotilla.spill.ducks == ducks_spilled
    and result.flotilla.is_on_course(ocean.currents)

  site = ocean.sites[rng.below(ocean.sites.size)]
  var voyage = lost_ducks(ocean, Spill { site, day: 0, ducks: ducks_spilled })
  for _ in 0..days_ago { voyage.flotilla.drift(ocean.currents) }
  voyage
}

fn lost_ducks(ocean: Ocean, spill: Spill) -> Voyage {
  Voyage { dye: :yellow, flotilla: Flotilla(ocean.currents, spill) }
}

// The two may differ only in how far their opening or their replay has run.
pub spec fn Game.has_same_search(self, other: Game) -> Bool {
  @stage == other.stage
    and identical(@ocean, other.ocean)
    and identical(@mystery, other.mystery)
    and identical(@theories, other.theories)
    and identical(@crossed_off, other.crossed_off)
    and (@stage != :search or identical(@voyages, other.voyages))
}

spec fn Game.has_theories_of(self, earlier: Game) -> Bool {
  @theories.size >= earlier.theories.size
    and every k, theory in earlier.theories { @theories[k].spill == theory.spill }
}

pub fn Game.day(self) -> Day {
  if @stage == :search { @mystery.day() } else { @voyages[0].flotilla.day }
}

pub fn Game.is_out_of_time(self) -> Bool {
  match @stage {
    :opening => false
    :search => @day() >= last_search_day
    :replay => @day() >= last_replay_day
  }
}

pub fn Game.pass_a_day(edit self) {
  spec is_running = not (old self).is_out_of_time()
  claim @stage == old @stage
  claim if is_running and @stage != :opening { @day() == old @day() + 1 }
  claim if not is_running or @stage != :search { identical(@mystery, old @mystery) }

  // Day by day, the replay lands the very ducks that were reported.
  claim if is_running and @stage == :replay {
    every report in @mystery.reports {
      if report.day == @day() {
        @known_ashore(report.beach) == (old self).known_ashore(report.beach) + report.ducks
      }
    }
  }

  if @is_out_of_time() { return }
  drift_all(edit @voyages, @ocean.currents)
  if @stage == :search {
    @mystery.pass_a_day()
    keep_all_up(edit @theories, @ocean.currents, @mystery.reports)
  }

  if @stage == :opening and @day() >= last_replay_day {
    @voyages = [earlier_spill(@ocean, 0, edit @rng)]
  }
}

fn drift_all(edit voyages: List<Voyage>, currents: Currents) {
  proved require every voyage in voyages { voyage.flotilla.is_on_course(currents) }
  claim voyages.size == (old voyages).size
  claim every k, voyage in old voyages {
    voyages[k].dye == voyage.dye
      and voyages[k].flotilla.spill == voyage.flotilla.spill
      and voyages[k].flotilla.day == voyage.flotilla.day + 1
      and voyages[k].flotilla.is_on_course(currents)
  }

  for edit voyage in voyages { voyage.flotilla.drift(currents) }
}

fn keep_all_up(edit theories: List<Theory>, currents: Currents, reports: [Report]) {
  proved require every theory in theories {
    theory.predictions.size <= reports.size
      and theory.answers(currents, reports[..theory.predictions.size])
  }

  proved require are_in_order(reports)
    and every report in reports { report.day > spill_days and currents.is_beach(report.beach) }
  claim theories.size == (old theories).size
  claim every k, theory in old theories {
    theories[k].spill == theory.spill and theories[k].answers(currents, reports)
  }

  for edit theory in theories { theory.keep_up(currents, reports) }
}

pub fn Game.begin_search(edit self) {
  if @stage != :opening { return }
  @stage = :search
  @voyages.clear()
}

pub fn Game.toggle_watcher(edit self, beach: Place) {
  claim identical(self, Game { ..old self, mystery: @mystery })
  claim @mystery.watchers
    == if @stage == :search and @ocean.currents.is_beach(beach) {
      (old @mystery.watchers).toggled(beach)
    } else {
      old @mystery.watchers
    }

  if @stage == :search { @mystery.toggle_watcher(beach) }
}

pub fn Game.batches_left(self) -> Int {
  if @stage == :search and not @is_out_of_time() { test_dyes.size - @voyages.size } else { 0 }
}

pub fn Game.release_test_ducks(edit self, site: Place) {
  // Test ducks teach the player, but they never get into the reports or the shading.
  claim identical(@mystery, old @mystery)

  // A batch sets out from the chosen site, today, and no other batch is disturbed.
  claim if (old self).batches_left() > 0 and @ocean.sites.has(site) {
    @voyages.size == (old @voyages).size + 1
      and @voyages[..@voyages.size - 1] == old @voyages
      and @voyages.last()?.flotilla.spill == some(Spill { site, day: @day(), ducks: batch_size })
  } else {
    identical(self, old self)
  }

  if @batches_left() == 0 or not @ocean.sites.has(site) { return }
  flotilla = Flotilla(@ocean.currents, Spill { site, day: @day(), ducks: batch_size })
  @voyages.push(Voyage { dye: test_dyes[@voyages.size], flotilla })
}

pub fn Game.theories_left(self) -> Int {
  if @stage == :search { theory_count - @theories.size } else { 0 }
}

pub fn Game.can_try(self, site: Place, day: Day) -> Bool {
  claim result
    == (@stage == :search
      and @theories.size < 5
      and day < 14
      and @ocean.sites.has(site)
      and not @has_alibi(site)
      and every theory in @theories { theory.spill.site != site or theory.spill.day != day })

  @theories_left() > 0
    and day < spill_days
    and @is_possible(site)
    and not @theories.any(theory => theory.spill.site == site and theory.spill.day == day)
}

fn Game.is_possible(self, site: Place) -> Bool {
  @mystery.suspects.any(suspect => suspect.site == site and not suspect.is_ruled_out)
}

pub fn Game.try_theory(edit self, site: Place, day: Day) {
  // A theory changes no report, shading, cross or test duck.
  claim identical(self, Game { ..old self, theories: @theories })
  claim if (old self).can_try(site, day) {
    @theories.size == (old @theories).size + 1
      and @theories.last()?.spill == some(Spill { site, day, ducks: ducks_spilled })
  } else {
    identical(self, old self)
  }

  if not @can_try(site, day) { return }
  var theory = Theory(@ocean.currents, site, day)
  theory.keep_up(@ocean.currents, @mystery.reports)
  @theories.push(theory)
}

// A site that's ruled out is like any other that is, whatever the player had thought of it.
pub spec fn Game.has_crossed_off(self, site: Place) -> Bool {
  @crossed_off.has(site) and not @has_alibi(site)
}

pub fn Game.can_cross_off(self, site: Place) -> Bool {
  claim result
    == (@stage == :search
      and @ocean.sites.has(site)
      and not @has_alibi(site)
      and not @has_crossed_off(site))

  @stage == :search and @is_possible(site) and not @crossed_off.has(site)
}

pub fn Game.can_put_back(self, site: Place) -> Bool {
  claim result == (@stage == :search and @ocean.sites.has(site) and @has_crossed_off(site))

  @stage == :search and @is_possible(site) and @crossed_off.has(site)
}

pub fn Game.cross_off(edit self, site: Place) {
  // It changes no day, report, chance, theory or test duck, and no other site.
  claim identical(self, Game { ..old self, crossed_off: @crossed_off })
  claim every other: Place {
    @has_crossed_off(other)
      == ((old self).has_crossed_off(other) or (other == site and (old self).can_cross_off(site)))
  }

  if @can_cross_off(site) { @crossed_off.push(site) }
}

pub fn Game.put_back(edit self, site: Place) {
  claim identical(self, Game { ..old self, crossed_off: @crossed_off })
  claim every other: Place {
    @has_crossed_off(other)
      == ((old self).has_crossed_off(other)
        and not (other == site and (old self).can_put_back(site)))
  }

  if @can_put_back(site) { @crossed_off.retain(other => other != site) }
}

// Proves that crossing a site off and putting it back gives the very same game. A claim is about
// one call, so this makes both moves in one. It's only here for its claim, and nothing calls it.
pub fn thinking_again_leaves_no_trace(edit game: Game, site: Place) {
  claim if not (old game).has_crossed_off(site) { identical(game, old game) }

  make(:cross_off(site), edit game)
  make(:put_back(site), edit game)
}

pub fn Game.guess(edit self, site: Place) {
  claim if old @stage == :search and @ocean.sites.has(site) {
    @mystery.guess == some(site) and some(@day()) == @mystery.solution()?.day
  } else {
    identical(self, old self)
  }

  if @stage != :search or not @ocean.sites.has(site) { return }
  @mystery.make_guess(site)
  @voyages = [lost_ducks(@ocean, @mystery.solution() else panic("a guess was just made"))]
  @stage = :replay
}

// Starts the true voyage again from the day of the spill, if a guess has been made.
pub fn Game.replay(edit self) {
  claim identical(@mystery, old @mystery)
  claim if @mystery.solution() is some(spill) {
    @day() == spill.day
  } else {
    identical(self, old self)
  }

  @voyages = [lost_ducks(@ocean, @mystery.solution() else return)]
}

// All that the player can do, short of a guess.
pub type Move =
  | begin_search
  | toggle_watcher(Place)
  | release_test_ducks(Place)
  | try_theory(site: Place, day: Day)
  | cross_off(Place)
  | put_back(Place)
  | replay

pub Move is Json

pub fn make(move: Move, edit game: Game) {
  match move {
    :begin_search => game.begin_search()
    :toggle_watcher(place) => game.toggle_watcher(place)
    :release_test_ducks(place) => game.release_test_ducks(place)
    :try_theory(site, day) => game.try_theory(site, day)
    :cross_off(site) => game.cross_off(site)
    :put_back(site) => game.put_back(site)
    :replay => game.replay()
  }
}

pub fn Game.verdict(self) -> Verdict? {
  // Every guess is judged, against the true site, by the days that the search took, and by every
  // theory that was tried.
  claim (result is not none) == (@stage == :replay)
  claim if result is some(verdict) and @mystery.guess is some(guess) {
    verdict.miles_out == @ocean.miles_between(guess, @mystery.truth().site)
      and spill_days + verdict.days_spent == @mystery.day()
      and verdict.theories == @theories.size
  }

  (guess, spill) = (try @mystery.guess, try @mystery.solution())
  Verdict {
    miles_out: @ocean.miles_between(guess, spill.site),
    days_spent: @mystery.day() - spill_days,
    theories: @theories.size,
  }
}

// The yellow ducks that the player knows to be on a beach.
pub fn Game.known_ashore(self, beach: Place) -> Int {
  claim if @stage == :search { result == total_from(@mystery.reports, beach) }

  if @stage == :search {
    @mystery.reported_at(beach, @day())
  } else {
    @voyages[0].flotilla.counts[beach]
  }
}

// A site, and what the reports say of it. It's certain once every other site is ruled out. Crossing
// a site off is only the player's opinion, so it has no part in any chance or certainty.
pub data Lead {
  key site: Place,
  chance: F64,
  is_ruled_out: Bool,
  is_certain: Bool = false,
  is_crossed_off: Bool = false,
}

// Whether some ducks were reported that this site couldn't have sent in time.
pub spec fn Game.has_alibi(self, site: Place) -> Bool {
  any report in @mystery.reports { is_alibi(@ocean.currents, report, site) }
}

pub fn Game.leads(self) -> List<Lead> {
  claim result.size == @ocean.sites.size
  claim every k, lead in result {
    lead.site == @ocean.sites[k] and lead.is_ruled_out == @has_alibi(lead.site)
  }

  claim every lead in result { lead.is_crossed_off == @has_crossed_off(lead.site) }

  // Each chance is just what someone would get who had only the chart and the reports.
  claim every k, chance in deduction.chances(
    deduced(@ocean.currents, @ocean.sites, @mystery.reports)
  ) {
    identical(result[k].chance, chance)
  }

  // The player is never drawn to an impossible site, or warned off the true one.
  claim every lead in result {
    if lead.is_ruled_out { lead.chance == 0.0 and lead.site != @mystery.truth().site }
  }

  // Nor are they promised a site that could turn out to be wrong.
  claim every lead in result {
    if lead.summary() == "100%" { lead.site == @mystery.truth().site }
  }

  chances = deduction.chances(@mystery.suspects)
  List.filled_by(chances.size, k => {
    suspect = @mystery.suspects[k]
    Lead {
      site: suspect.site,
      chance: chances[k],
      is_ruled_out: suspect.is_ruled_out,
      is_certain: @mystery.suspects.all(other => other.is_ruled_out or other.site == suspect.site),
      is_crossed_off: not suspect.is_ruled_out and @crossed_off.has(suspect.site),
    }
  })
}

// Rounding never makes a site look impossible, or certain.
pub fn Lead.summary(self) -> Text {
  claim (result == "Ruled out") == @is_ruled_out
  claim (result == "100%") == (@is_certain and not @is_ruled_out)

  if @is_ruled_out { return "Ruled out" }
  if @is_certain { return "100%" }
  if @chance < 0.01 { "Under 1%" } else { "{(@chance * 100.0).round().to_int_clamped(1, 99)}%" }
}
