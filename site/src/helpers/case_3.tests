// Case 3, played without a page, to say what its page should show.
import ../game { Game }
import ../onlooker { Onlooker }
import ../rules/currents { Place }

pub fn opening() -> Game { Game(3) }

// The names of the beaches that are watched below, from the first day.
pub fn watched() -> List<Text> { opening().ocean.beaches[..3].map(beach => beach.name) }

pub fn searched_for(days: Int) -> Game {
  var game = opening()
  game.begin_search()
  for beach in opening().ocean.beaches[..3] { game.toggle_watcher(beach.place) }
  for _ in 0..days { game.pass_a_day() }
  game
}

// The same search in the plain model, whose figures owe nothing to the code that the page shows.
pub fn onlooker_after(days: Int) -> Onlooker {
  var onlooker = Onlooker(opening().ocean, replayed_to(0).voyages[0].flotilla.spill)
  for beach in opening().ocean.beaches[..3] { onlooker.click(beach.place) }
  onlooker.wait(days)
  onlooker
}

pub fn true_site() -> Place { replayed_to(0).voyages[0].flotilla.spill.site }

pub fn replayed_to(day: Int) -> Game {
  var game = searched_for(0)
  game.guess(0)
  while game.day() < day { game.pass_a_day() }
  game
}
