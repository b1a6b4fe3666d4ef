// A game, with a record of all that has happened in its search. A case always plays out in the same
// way, so the record is all that has to be saved.
import json { Json }
import ./game as games { Game, Move }
import ./rules/currents { Place }
import ./rules/deduction { spill_days }
import ./rules/flotilla { Spill }
import ./rules/theory { theory_count }

pub type Entry = move(Move) | day | guess(Place)
pub Entry is Json

pub data Record { entries: List<Entry> }
pub Record is Json { is_saved = true }

pub type Casefile {
  pub readonly number: Int,
  pub readonly game: Game,
  pub readonly record: Record = Record { entries: [] },
  unopened: Game,
}
  // The record leaves nothing out: playing it gives this very search.
  claim played(@unopened, @record.entries) is some(again) and again.has_same_search(@game)
  claim @unopened.stage == :opening and @unopened.mystery.day() == spill_days
  claim every method { @is_as_far_on_as(old self) }
  claim every method {
    @number == old @number and identical(@unopened, old @unopened)
  }
  // What has happened stays in the record.
  claim every method except [catch_up] { @record.entries.starts_with(old @record.entries) }
  // Once the days have run out, nobody is posted or recalled.
  claim every method except [catch_up] {
    if (old @game).is_out_of_time() { @game.mystery.watchers == (old @game).mystery.watchers }
  }

// A search never goes back a day or gets a theory back, and a guess and its price are never
// replaced or taken back.
pub spec fn Casefile.is_as_far_on_as(self, earlier: Casefile) -> Bool {
  match earlier.game.stage {
    :opening => true
    :search => @game.stage == :replay
      or (@game.stage == :search
        and @game.day() >= earlier.game.day()
        and @game.theories.size >= earlier.game.theories.size)
    :replay => identical(@game.mystery, earlier.game.mystery)
      and identical(@game.theories, earlier.game.theories)
  }
}

pub fn Casefile.new(number: Int, planted: Spill? = none) -> Casefile {
  game = Game(number, planted)
  Casefile { number, unopened: game, game }
}

pub fn Casefile.make(edit self, move: Move) {
  // It's refused here, and not by the game, since older records have such moves and must still
  // open.
  if move is :toggle_watcher(_) and @game.is_out_of_time() { return }
  proof a_move_keeps_them_alike(played(@unopened, @record.entries) else @game, @game, move)
  if changes_the_search(:move(move), @game) { @record.entries.push(:move(move)) }
  games.make(move, edit @game)
}

pub fn Casefile.pass_a_day(edit self) {
  claim @game.mystery.day() <= (old @game).mystery.day() + 1

  if changes_the_search(:day, @game) { @record.entries.push(:day) }
  @game.pass_a_day()
}

pub fn Casefile.guess(edit self, site: Place) {
  if changes_the_search(:guess(site), @game) { @record.entries.push(:guess(site)) }
  @game.guess(site)
}

// Only such an entry is recorded. The opening's days and the replay's are no part of the search.
fn changes_the_search(entry: Entry, game: Game) -> Bool {
  match entry {
    :move(:begin_search) => game.stage == :opening
    :move(:toggle_watcher(beach)) => game.stage == :search and game.ocean.currents.is_beach(beach)
    :move(:release_test_ducks(site)) => game.batches_left() > 0 and game.ocean.sites.has(site)
    :move(:try_theory(site, day)) => game.can_try(site, day)
    :move(:cross_off(site)) => game.can_cross_off(site)
    :move(:put_back(site)) => game.can_put_back(site)
    :move(:replay) => false
    :day => game.stage == :search and not game.is_out_of_time()
    :guess(site) => game.stage == :search and game.ocean.sites.has(site)
  }
}

// Takes up a saved record, unless this case already has its guess, or the record has nothing new or
// is damaged. One with a guess is taken whole, and any other is merged with this search. Returns
// whether anything changed.
pub fn Casefile.catch_up(edit self, saved: Record) -> Bool {
  claim if result {
    @record == saved
      or @record == saved.with_theories_of(old @record)
      or @record == (old @record).with_theories_of(saved)
  } else {
    identical(self, old self)
  }

  if @game.stage == :replay or @record.starts_with(saved) { return false }
  theirs = Search.of(saved, @unopened) else return false
  winner = if theirs.game.stage == :replay {
    theirs
  } else {
    @merged_with(theirs) else return false
  }

  Search { record, game } = take winner
  (@record, @game) = (record, game)
  true
}

// A record, and the game that playing it gives.
data Search { record: Record, game: Game }

// It's none if the record is damaged.
fn Search.of(take record: Record, unopened: Game) -> Search? {
  game = try play_through(unopened, record.entries)
  Search { record, game }
}

// Of two searches with no guess, the one on the later day wins, or theirs in a tie. It gains the
// other's theories. The answer is none if that would bring nothing new.
fn Casefile.merged_with(self, take theirs: Search) -> Search? {
  record = if theirs.game.mystery.day() < @game.mystery.day() {
    @record.with_theories_of(theirs.record)
  } else {
    theirs.record.with_theories_of(@record)
  }

  if @record.starts_with(record) { return none }

  // Playing a record is slow, and theirs has just been played.
  merged = if record == theirs.record { theirs } else { try Search.of(record, @unopened) }

  // Only a bug in the merging could leave it behind, since it has the later day, and takes our
  // theories until it has five. But that's only tested, so the proof of `is_as_far_on_as` rests on
  // this check.
  if is_behind(merged.game, @game) { none } else { merged }
}

fn is_behind(game: Game, other: Game) -> Bool {
  game.mystery.day() < other.mystery.day() or game.theories.size < other.theories.size
}

fn Record.starts_with(self, other: Record) -> Bool { @entries.starts_with(other.entries) }

// Those that it lacks go just after the search begins, when no site has been ruled out. A theory
// predicts the same whenever it was tried.
fn Record.with_theories_of(self, other: Record) -> Record {
  var missing = other.entries.filter(entry => entry.is_theory() and not @entries.has(entry))
  if missing.is_empty() { return self }
  missing.truncate(theory_count - @entries.count(entry => entry.is_theory()))
  Record { entries: @entries[..1] + missing + @entries[1..] }
}

fn Entry.is_theory(self) -> Bool { self is :move(:try_theory(_, _)) }

// It's none if some entry couldn't have been made.
fn play_through(unopened: Game, entries: [Entry]) -> Game? {
  claim identical(result, played(unopened, entries))

  var game = unopened
  for entry in entries { game = try after(entry, game) }
  game
}

spec fn played(unopened: Game, entries: [Entry]) -> Game? {
  latest = entries.last() else return unopened
  after(latest, try played(unopened, entries[..entries.size - 1]))
}

fn after(entry: Entry, take game: Game) -> Game? {
  if not changes_the_search(entry, game) { return none }
  match entry {
    :move(move) => games.make(move, edit game)
    :day => game.pass_a_day()
    :guess(site) => game.guess(site)
  }

  game
}

proof fn a_move_keeps_them_alike(one: Game, other: Game, move: Move) {
  require one.has_same_search(other)
  claim changes_the_search(:move(move), one) == changes_the_search(:move(move), other)
  claim if after(:move(move), one) returns some(next)
      and after(:move(move), other) returns some(twin) {
    next.has_same_search(twin)
  }
}

// Proves that a fresh copy of a case that's given the record of another has just its day, watchers,
// reports, shading, test ducks, theories, crossed-off sites and guess. It's only here for its
// claim, and nothing calls it.
pub fn reopening_loses_nothing(left: Casefile, edit fresh: Casefile) {
  claim if identical(fresh.unopened, left.unopened) and (old fresh).record.entries.is_empty() {
    fresh.game.has_same_search(left.game)
  }

  _ = fresh.catch_up(left.record)
}

pub proof fn a_record_reads_back(record: Record) {
  claim json.try_decode<Record>(json.encode(record)) == record
}
