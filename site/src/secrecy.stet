// Proves that nothing but the reports gives the spill away before a guess. Take two games on one
// chart, with any two spills. They start out alike, the same moves keep them alike for as long as
// their reports agree, and while they're alike they answer every question in the same way.
//
// Nothing calls this code. Add to it when Game or Mystery gets a new move or a new question.
part of game

// Everything is the same, apart from the unseen ducks. That covers a field that's added later.
pub spec fn Game.looks_like(self, other: Game) -> Bool {
  @mystery.looks_like(other.mystery) and identical(self, Game { ..other, mystery: @mystery })
}

pub proof fn any_two_spills_start_alike(a: Spill, b: Spill, ocean: Ocean, rng: random.Rng) {
  claim if Game.hiding(a.site, a.day, ocean, rng) returns one
      and Game.hiding(b.site, b.day, ocean, rng) returns other {
    one.looks_like(other) and one.mystery.guess is none
  }
}

pub fn only_a_report_tells_them_apart(edit one: Game, edit other: Game) {
  claim if (old one).looks_like(old other) and one.mystery.reports == other.mystery.reports {
    one.looks_like(other)
  }

  one.pass_a_day()
  other.pass_a_day()
}

pub fn no_move_tells_them_apart(edit one: Game, edit other: Game, move: Move) {
  claim if (old one).looks_like(old other) { one.looks_like(other) }

  make(move, edit one)
  make(move, edit other)
}

pub proof fn alike_games_answer_alike(one: Game, other: Game, beach: Place, site: Place, day: Day) {
  require one.looks_like(other) and one.mystery.guess is none
  claim one.mystery.solution() is none and one.verdict() is none
  claim one.day() == other.day() and one.is_out_of_time() == other.is_out_of_time()
  claim one.batches_left() == other.batches_left()
  claim one.theories_left() == other.theories_left()
  claim one.can_try(site, day) == other.can_try(site, day)
  claim one.can_cross_off(site) == other.can_cross_off(site)
  claim one.can_put_back(site) == other.can_put_back(site)
  claim one.known_ashore(beach) == other.known_ashore(beach)
  claim one.mystery.reported_at(beach, day) == other.mystery.reported_at(beach, day)
  claim one.mystery.first_sighting(beach) == other.mystery.first_sighting(beach)
  claim identical(one.leads(), other.leads())
}
