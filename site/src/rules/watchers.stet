// The few watchers that the player can post on beaches.
import ./currents { Place }

pub const watcher_count = 3

// The beaches are in the order that they were posted to.
pub type Watchers { pub readonly beaches: List<Place> }
  claim @beaches.size <= watcher_count
  // No beach is watched twice, or its ducks would be counted twice.
  claim every later in 0..@beaches.size {
    every earlier in 0..later { @beaches[earlier] != @beaches[later] }
  }

pub fn Watchers.new() -> Watchers { Watchers { beaches: [] } }

// Posts a watcher, or recalls the one who's there. If nobody is free, whoever has served longest is
// moved.
pub fn Watchers.toggle(edit self, beach: Place) {
  claim @beaches.has(beach) == not (old @beaches).has(beach)

  // Nobody else moves.
  spec posted = old @beaches
  claim every k, other in posted {
    if other == beach { @beaches == posted[..k] + posted[k + 1..] }
  }

  claim if not posted.has(beach) {
    @beaches == posted[if posted.size == watcher_count { 1 } else { 0 }..] + [beach]
  }

  if @beaches.find(beach) is some(position) {
    _ = @beaches.remove(position)
    return
  }

  if @beaches.size == watcher_count { _ = @beaches.remove(0) }
  @beaches.push(beach)
}

// For claims, which can't call a method that edits.
pub spec fn Watchers.toggled(self, beach: Place) -> Watchers {
  var watchers = self
  watchers.toggle(beach)
  watchers
}

test "a fourth posting moves the first watcher, and a second click recalls one" {
  var watchers = Watchers()
  for beach in [5, 6, 7, 8] { watchers.toggle(beach) }
  expect watchers.beaches == [6, 7, 8]
  watchers.toggle(7)
  expect watchers.beaches == [6, 8]
}
