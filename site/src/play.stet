// The player's moves, and the clock. The case itself is desk.stet's.
import widgets/toasts
import ./chart/turn { Turn, tall, wide }
import ./desk
import ./game { Move, Stage }
import ./rules/calendar { Day }
import ./rules/currents { Place }
import ./rules/watchers { watcher_count }

pub live case_number = desk.file.number
pub live game = desk.file.game
pub live leads = @game.leads()
pub var turn = turn_for_window()

// How many times this tab has had to catch up with another. The scene starts over each time.
pub var catch_ups = 0

// How much of the game's day has passed, from 0 to 1.
pub var hour: F32 = 0
pub var is_paused = @game.stage == :search
pub var is_hurried = false

fn turn_for_window() -> Turn {
  (width, height) = Window.size()
  if width > height { wide } else { tall }
}

// ## The clock

table days_per_second(stage: Stage) -> F32 {
  :opening => 6
  :search  => 2.5
  :replay  => 8
}

// Frame times are in milliseconds. A hidden tab gets no frames, so the gap is limited.
pub fn seconds_between(last_frame: F64, now: F64) -> F32 {
  F32(min(now - last_frame, 250.0) / 1000.0)
}

task keep_time {
  run while not @is_paused and not @game.is_out_of_time()

  var last_frame = await Window.next_frame()
  loop {
    now = await Window.next_frame()
    @hour += seconds_between(last_frame, now) * days_per_second(@game.stage)
      * (if @is_hurried { 4 } else { 1 })
    last_frame = now
    while @hour >= 1 {
      @hour -= 1
      pass_a_day()
    }
  }
}

fn pass_a_day() {
  if not desk.pass_a_day() { return show_other_tabs_play() }
  if @game.stage == :search { announce_first_sightings() }
  if @game.is_out_of_time() { @hour = 0 }
}

fn announce_first_sightings() {
  for beach in @game.ocean.beaches {
    if @game.mystery.first_sighting(beach.place) == @game.day() {
      toasts.show("Ducks ashore at {beach.name}!")
    }
  }
}

pub fn set_paused(is_on: Bool) { @is_paused = is_on }

pub fn toggle_hurry() { @is_hurried = not @is_hurried }

// ## The player's moves

// Returns false if the move wasn't made.
fn make(move: Move) -> Bool {
  is_made = desk.make(move)
  if not is_made { show_other_tabs_play() }
  is_made
}

fn show_other_tabs_play() {
  @catch_ups += 1
  reset_clock()
  toasts.show("This case has moved on in another tab.")
}

// In a search the clock waits, so that there's time to study the chart.
fn reset_clock() {
  (@hour, @is_paused, @is_hurried) = (0, @game.stage == :search, false)
}

pub fn begin_search() {
  if make(:begin_search) { reset_clock() }
}

pub fn toggle_watcher(beach: Place) {
  if @game.stage == :opening {
    if not make(:begin_search) { return }
    reset_clock()
  }

  if not make(:toggle_watcher(beach)) { return }

  is_ready = @game.mystery.watchers.beaches.size == watcher_count
  if is_ready and @game.mystery.reports.is_empty() { @is_paused = false }
}

pub fn release_test_ducks(site: Place) {
  if make(:release_test_ducks(site)) { @is_paused = false }
}

pub fn try_theory(site: Place, day: Day) { _ = make(:try_theory(site, day)) }

pub fn cross_off(site: Place) { _ = make(:cross_off(site)) }

pub fn put_back(site: Place) { _ = make(:put_back(site)) }

pub fn guess(site: Place) {
  if not desk.guess(site) { return show_other_tabs_play() }
  reset_clock()
}

pub fn replay() {
  if make(:replay) { reset_clock() }
}

pub fn next_case() {
  desk.open_next_case()
  @turn = turn_for_window()
  begin_search()
}
