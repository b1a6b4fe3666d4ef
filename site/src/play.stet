// The page's state: the case that's being played, and its clock.
import router
import storage
import widgets/toasts
import ./chart/turn { Turn, tall, wide }
import ./game { Game, Stage }
import ./rules/currents { Place }
import ./rules/flotilla { Spill }
import ./rules/watchers { watcher_count }

const case_count = 9999

// A test can plant another spill on the same chart, to check that the page looks no different.
pub port Spills {
  planted() -> Spill?
}

pub data NothingPlanted {}

pub NothingPlanted is Spills {
  fn planted(self) -> Spill? { none }
}

// The same number always gives the same case, and the address can ask for one, as in `?case=7`.
pub var case_number: Int = router.query("case")?.to_int() else (1 + Random.below(case_count))
pub var game = open_case(@case_number)
pub var turn = turn_for_window()
pub live leads = @game.leads()
pub live best_score = storage.slot("best score", 0)

// How much of the game's day has passed, from 0 to 1.
pub var hour: F32 = 0
pub var is_paused = false
pub var is_hurried = false

fn open_case(number: Int) -> Game { Game(number, Spills.planted()) }

fn turn_for_window() -> Turn {
  (width, height) = Window.size()
  if width > height { wide } else { tall }
}

// ## The clock

table days_per_second(stage: Stage) -> F32 {
  :opening => 6
  :search  => 2.5
  :replay  => 8
}

// Frame times are in milliseconds. A hidden tab gets no frames, so the gap is limited.
pub fn seconds_between(last_frame: F64, now: F64) -> F32 {
  F32(min(now - last_frame, 250.0) / 1000.0)
}

task keep_time {
  run while not @is_paused and not @game.is_out_of_time()

  var last_frame = await Window.next_frame()
  loop {
    now = await Window.next_frame()
    @hour += seconds_between(last_frame, now) * days_per_second(@game.stage)
      * (if @is_hurried { 4 } else { 1 })
    last_frame = now
    while @hour >= 1 {
      @hour -= 1
      pass_a_day()
    }
  }
}

fn pass_a_day() {
  @game.pass_a_day()
  if @game.stage == :search { announce_first_sightings() }
  if @game.is_out_of_time() { @hour = 0 }
}

fn announce_first_sightings() {
  for beach in @game.ocean.beaches {
    if @game.mystery.first_sighting(beach.place) == @game.day() {
      toasts.show("Ducks ashore at {beach.name}!")
    }
  }
}

pub fn set_paused(is_on: Bool) { @is_paused = is_on }

pub fn toggle_hurry() { @is_hurried = not @is_hurried }

// ## The player's moves

// The clock waits, so that there's time to study the chart.
pub fn begin_search() {
  @game.begin_search()
  reset_clock(is_waiting: true)
}

fn reset_clock(is_waiting: Bool = false) {
  (@hour, @is_paused, @is_hurried) = (0, is_waiting, false)
}

pub fn toggle_watcher(beach: Place) {
  if @game.stage == :opening { begin_search() }
  @game.toggle_watcher(beach)

  is_ready = @game.mystery.watchers.beaches.size == watcher_count
  if is_ready and @game.mystery.reports.is_empty() { @is_paused = false }
}

pub fn release_test_ducks(site: Place) {
  @game.release_test_ducks(site)
  @is_paused = false
}

pub fn guess(site: Place) {
  @game.guess(site)
  reset_clock()

  points = @game.verdict()?.points() else return
  @best_score.change(best => best = max(best, points))
}

pub fn replay() {
  @game.replay()
  reset_clock()
}

pub fn next_case() {
  @case_number = @case_number.floor_mod(case_count) + 1
  @game = open_case(@case_number)
  @turn = turn_for_window()
  router.replace("?case={@case_number}")
  begin_search()
}
