// The case that's open, and what the browser keeps of it. No other file can change either, and
// nothing here hands out a way to put back an earlier game. So keep this file small, and leave the
// clock and the notices to play.stet.
import json
import router
import storage
import ./casefile { Casefile, Record }
import ./game { Move }
import ./rules/currents { Place }
import ./rules/flotilla { Spill }

const case_count = 9999

// A test can plant another spill on the same chart, to check that the page looks no different.
pub port Spills {
  planted() -> Spill?
}

pub data NothingPlanted {}

pub NothingPlanted is Spills {
  fn planted(self) -> Spill? { none }
}

pub var file = first_case()

// Whether the browser took the record when it was last offered.
pub var is_kept = true

live best = storage.slot("best score", 0)
pub live best_score = @best.value

// The same number always gives the same case, and the address can ask for one, as in `?case=7`.
fn first_case() -> Casefile {
  if case_in_address() is some(number) { return open_case(number) }
  if Storage.get(:local, last_played_key)?.to_int() is some(number) {
    last_played = open_case(number)
    if last_played.game.stage == :search { return last_played }
  }

  open_case(1 + Random.below(case_count))
}

fn case_in_address() -> Int? { router.query("case")?.to_int() }

task name_the_case {
  restart on @file.number

  if case_in_address() != @file.number { router.replace("?case={@file.number}") }
}

fn open_case(number: Int) -> Casefile {
  var opened = Casefile(number, Spills.planted())
  _ = catch_up(edit opened)
  opened
}

pub fn open_next_case() { @file = open_case(@file.number.floor_mod(case_count) + 1) }

// ## Changing the case

// Each of these returns false if another tab has taken the case further. It then catches up with
// that tab, and does nothing else.

pub fn make(move: Move) -> Bool {
  if catch_up(edit @file) { return false }
  @file.make(move)
  if @file.game.stage == :search { _ = keep() }
  true
}

pub fn pass_a_day() -> Bool {
  claim Casefile.pass_a_day.calls.size <= 1

  is_searching = @file.game.stage == :search
  if is_searching and catch_up(edit @file) { return false }
  @file.pass_a_day()
  if is_searching { _ = keep() }
  true
}

pub fn guess(site: Place) -> Bool {
  if catch_up(edit @file) { return false }
  if @file.game.stage != :search { return true }
  @file.guess(site)

  // A guess that isn't kept could be made again after a reload, so it can't count.
  if keep() and @file.game.verdict() is some(verdict) { raise_best_score(verdict.points()) }
  true
}

// ## The browser's storage

const last_played_key = "last played"

// Each case has a key of its own, so damage to one record harms no other.
fn key_of(number: Int) -> Text { "case {number}" }

fn saved_record(number: Int) -> Record? {
  json.try_decode<Record>(try Storage.get(:local, key_of(number)))
}

fn catch_up(edit behind: Casefile) -> Bool {
  claim before Casefile.catch_up(_, record) {
    last saved_record returned some(kept) and kept == record
  }

  behind.catch_up(saved_record(behind.number) else return false)
}

fn keep() -> Bool {
  @is_kept = Storage.set(:local, key_of(@file.number), json.encode(@file.record))
  _ = Storage.set(:local, last_played_key, "{@file.number}")
  @is_kept
}

fn raise_best_score(points: Int) { @best.change(score => score = max(score, points)) }
