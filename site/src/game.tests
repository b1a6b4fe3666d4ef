import ./onlooker { Onlooker }

fn searching() -> Game {
  var game = Game(3)
  game.begin_search()
  game
}

fn pass_days(edit game: Game, days: Int) {
  for _ in 0..days { game.pass_a_day() }
}

test "the opening plays one spill after another, and uses up none of the search" {
  var game = Game(3)
  pass_days(edit game, 230)
  expect game.stage == :opening and game.day() == 5
  game.begin_search()
  expect game.day() == 14 and game.voyages.is_empty()
}

test "there are three batches of test ducks, and each drifts from the day of its release" {
  var game = searching()
  for k in 0..4 {
    game.release_test_ducks(game.ocean.sites[k])
    pass_days(edit game, 10)
  }

  expect game.voyages.map(voyage => (voyage.dye, voyage.flotilla.spill.day, voyage.flotilla.day))
    == [(:white, 14, 54), (:green, 24, 54), (:violet, 34, 54)]
}

// Place 0 is this case's true site, whose count falls as the ducks drift away.
test "a watcher can't be posted at sea or off the chart, and nobody is moved by the attempt" {
  var game = searching()
  beaches = game.ocean.beaches[..3].map(beach => beach.place)
  for beach in beaches { game.toggle_watcher(beach) }
  game.toggle_watcher(each(0, 1, 99_999))
  pass_days(edit game, 40)
  expect game.mystery.watchers.beaches == beaches and game.mystery.reports.size == 120
}

test "the truth can't be replayed before a guess" {
  var game = searching()
  game.replay()
  expect game.stage == :search and game.voyages.is_empty() and game.verdict() is none
}

test "test ducks and guesses are ignored anywhere but at a marked site" {
  var game = searching()
  place = each(1, game.ocean.beaches[0].place, 99_999)
  game.release_test_ducks(place)
  game.guess(place)
  expect game.stage == :search and game.voyages.is_empty() and game.verdict() is none
}

test "day by day, the replay after a wrong guess lands just what each watcher reported" {
  var game = Game(each(3, 7))
  beaches = game.ocean.beaches.map(beach => beach.place)
  game.begin_search()
  for k in 0..20 {
    game.toggle_watcher(beaches[k % beaches.size])
    pass_days(edit game, 9)
  }

  reports = game.mystery.reports
  expect reports.count(report => report.ducks > 0) > 50
  guess = game.ocean.sites[20]
  game.guess(guess)
  expect game.mystery.solution()?.site != guess

  // The second showing is the one after "Watch again".
  for _ in 0..2 {
    var replayed = List<deduction.Report>()
    while not game.is_out_of_time() {
      before = game.voyages[0].flotilla.counts
      game.pass_a_day()
      for report in reports.filter(report => report.day == game.day()) {
        ducks = game.known_ashore(report.beach) - before[report.beach]
        replayed.push(deduction.Report { ..report, ducks })
      }

      for beach in beaches {
        so_far = replayed.filter(report => report.beach == beach).sum(report => Int(report.ducks))
        expect game.mystery.reported_at(beach, game.day()) == so_far
      }
    }

    expect replayed == reports
    game.replay()
  }
}

test "the search stops after 180 days, and a right guess then earns half marks" {
  var peek = searching(), game = searching()
  peek.guess(0)
  spill = peek.voyages[0].flotilla.spill

  pass_days(edit game, 200)
  game.guess(spill.site)
  expect game.day() == spill.day

  pass_days(edit game, 400)
  expect game.day() == 300
  expect game.verdict() == Verdict { miles_out: 0, days_spent: 180 }
  expect game.verdict()?.points() == 500
}

expect Lead { site: 0, chance: 0.0, is_ruled_out: true }.summary() == "Ruled out"
expect Lead { site: 0, chance: 1e-9, is_ruled_out: false }.summary() == "Under 1%"
expect Lead { site: 0, chance: 0.426, is_ruled_out: false }.summary() == "43%"

// The summaries of the sites that are still possible, after 40 days of watching three beaches.
fn possibilities_in(case_number: Int) -> List<Text> {
  var game = Game(case_number)
  game.begin_search()
  for k in 5..8 { game.toggle_watcher(copy game.ocean.beaches[k].place) }
  pass_days(edit game, 40)
  game.leads().filter(lead => not lead.is_ruled_out).map(lead => lead.summary())
}

test "a site is only shown as 100% once every other is ruled out" {
  expect possibilities_in(1235) == ["100%"]
  expect possibilities_in(135) == ["99%", "Under 1%", "Under 1%"]
}

test "with three watchers who never move, the brightest site is usually near the truth" {
  set_time_limit(5m)
  var close_calls = 0
  for seed in 0..12 {
    var game = Game(seed)
    game.begin_search()
    for k in 0..3 { game.toggle_watcher(copy game.ocean.beaches[k].place) }
    pass_days(edit game, 120)
    game.guess(game.leads().sorted_by(lead => -lead.chance)[0].site)
    if game.verdict() is some(verdict) and verdict.miles_out <= 500 { close_calls += 1 }
  }

  expect close_calls >= 8
}

test "any number in the address makes a playable case" {
  var game = Game(each(0, -1, Int.max_value(), Int.min_value()))
  game.begin_search()
  pass_days(edit game, 2)
  expect game.day() == 16
}

fn spill_of(game: Game) -> Spill {
  var peek = game
  peek.begin_search()
  peek.guess(game.ocean.sites[0])
  peek.mystery.solution() else panic("a guess was made")
}

// A click on one of the first six beaches, perhaps some test ducks, and then a wait.
data Stint { beach: BeachNumber, days: FewDays, has_test_ducks: Bool = false }
type BeachNumber = Int where 0 <= it < 6
type FewDays = Int where 0 <= it <= 15
type Stints = List<Stint> where it.size <= 8

fn compare_with_an_onlooker(take game: Game, stints: [Stint]) -> Onlooker {
  ocean = copy game.ocean
  var onlooker = Onlooker(ocean, spill_of(game))
  game.begin_search()
  for stint in stints {
    game.toggle_watcher(ocean.beaches[stint.beach].place)
    onlooker.click(ocean.beaches[stint.beach].place)
    if stint.has_test_ducks { game.release_test_ducks(spill_of(game).site) }
    pass_days(edit game, stint.days)
    onlooker.wait(stint.days)

    expect game.mystery.watchers.beaches == onlooker.watched
    expect game.mystery.reports == onlooker.reports
    expect ocean.beaches.map(beach => game.known_ashore(beach.place))
      == ocean.beaches.map(beach => onlooker.counted_at(beach.place))
    expect game.leads().map(lead => (lead.site, lead.is_ruled_out))
      == ocean.sites.map(site => (site, onlooker.rules_out(site)))
  }

  for beach in ocean.beaches {
    sightings = onlooker.reports.filter(report => report.beach == beach.place and report.ducks > 0)
    expect game.mystery.first_sighting(beach.place) == sightings.map(report => report.day).min()
  }

  chances = onlooker.chances()
  for k, lead in game.leads() {
    expect (lead.chance - chances[k]).abs() <= chances[k] * 1e-9
    expect (lead.chance > 0.0) == not lead.is_ruled_out
  }

  onlooker
}

test "however the watchers are moved, the counts and the shading agree with an onlooker's" (
  seed: u8,
  stints: Stints,
) {
  set_time_limit(5m)
  _ = compare_with_an_onlooker(Game(seed), stints)
}

test "the game agrees with an onlooker while watchers are moved, recalled and sent back to the last day" {
  set_time_limit(5m)
  stints = [2, 0, 1, 3, 3, 2, 4, 5, 2, 0, 0, 1, 3, 2].map(beach => Stint { beach, days: 15 })
  onlooker = compare_with_an_onlooker(Game(each(3, 7)), stints)
  expect onlooker.reports.last()?.day == 194
  expect onlooker.reports.count(report => report.ducks > 0) > 50
}

// The opening and the spill are drawn from one seed, which is where secrecy.stet's proof stops.
test "the spill may be anywhere, and the opening's earlier spill is no clue to it" {
  set_time_limit(5m)
  var spills = List<Spill>(), gaps = List<Int>()
  for seed in 1..=60 {
    game = Game(seed)
    spill = spill_of(game)
    gaps.push(spill.site - game.voyages[0].flotilla.spill.site)
    spills.push(spill)
  }

  expect Set.of(spills.map(spill => spill.site)).size > 30
  expect Set.of(spills.map(spill => spill.day)).size > 10
  expect gaps.all(gap => gaps.count(other => other == gap) <= 5)
}

test "a case number keeps its spill" {
  expect spill_of(Game(3)) == Spill { site: 0, day: 9, ducks: 100_000 }
}

// ## Theories

// A click on a beach, a wait, and perhaps a theory of one of the sites that are still possible.
data Hunch { beach: BeachNumber, days: FewDays, theory: (u8, SpillDay)? }
type SpillDay = Int where 0 <= it < 14
type Hunches = List<Hunch> where it.size <= 7

// Each theory is compared with an onlooker who has watched its spill with the same watchers.
fn follow_hunches(take game: Game, hunches: [Hunch]) -> Game {
  game.begin_search()
  ocean = copy game.ocean
  var without_theories = copy game
  for done, hunch in hunches {
    game.toggle_watcher(ocean.beaches[hunch.beach].place)
    without_theories.toggle_watcher(ocean.beaches[hunch.beach].place)
    pass_days(edit game, hunch.days)
    pass_days(edit without_theories, hunch.days)
    if hunch.theory is some((k, day)) {
      possible = game.leads().filter(lead => not lead.is_ruled_out)
      game.try_theory(possible[Int(k) % possible.size].site, day)
    }

    expect game.mystery == without_theories.mystery
    for theory in game.theories {
      var onlooker = Onlooker(ocean, theory.spill)
      for earlier in hunches[..done + 1] {
        onlooker.click(ocean.beaches[earlier.beach].place)
        onlooker.wait(earlier.days)
      }

      expect theory.predictions == onlooker.reports
    }
  }

  game
}

test "a theory predicts what the watchers would have reported, and changes nothing else" (
  seed: u8,
  hunches: Hunches,
) {
  set_time_limit(5m)
  _ = follow_hunches(Game(seed), hunches)
}

test "a theory predicts a whole search's reports, with days when nobody watches, and after time runs out" {
  set_time_limit(5m)
  var hunches =
    [2, 2, 2, 0, 1, 3, 3, 2, 4, 5, 2, 0, 0].map(beach => Hunch { beach, days: 15, theory: none })
  for k in [0, 1, 5, 12] { hunches[k].theory = (0, k) }
  game = follow_hunches(Game(each(3, 7)), hunches)
  expect game.is_out_of_time() and game.theories.size == 4
  expect game.theories.all(theory => theory.predictions.count(report => report.ducks > 0) > 20)
}

test "the true theory predicts every report, whenever it's tried" {
  set_time_limit(2m)
  var game = Game(each(3, 7, 8))
  (spill, tried_on) = (spill_of(game), each(0, 7, 20))
  game.begin_search()
  for k in 0..=20 {
    if k == tried_on { game.try_theory(spill.site, spill.day) }
    game.toggle_watcher(copy game.ocean.beaches[k % game.ocean.beaches.size].place)
    pass_days(edit game, 9)
  }

  expect game.theories.map(theory => theory.predictions) == [game.mystery.reports]
}

test "there are five theories, apart from the batches, and none can be tried twice" {
  var game = searching()
  for day in [0, 0, 13, 1, 13, 2, 3, 4] { game.try_theory(0, day) }
  expect game.theories.map(theory => theory.spill.day) == [0, 13, 1, 2, 3]
  expect game.theories_left() == 0 and game.batches_left() == 3
}

test "a theory needs a search, a day in the fortnight, and a site that isn't ruled out" {
  var game = Game(3)
  game.try_theory(0, 0)
  game.begin_search()
  game.toggle_watcher(copy game.ocean.beaches[2].place)
  pass_days(edit game, 10)
  ruled_out = game.leads().filter(lead => lead.is_ruled_out)[0].site
  for site in [ruled_out, 1, game.ocean.beaches[0].place, 99_999] { game.try_theory(site, 0) }
  game.try_theory(0, 14)
  expect game.theories.is_empty() and game.can_try(0, 0)
  game.guess(0)
  game.try_theory(0, 0)
  expect game.theories.is_empty()
}

test "each theory takes 10 points, even the true one" {
  var game = searching()
  for day in [9, 0] { game.try_theory(0, day) }
  game.guess(0)
  expect game.verdict()?.points() == 980
}

// ## Crossing off

fn crossed_off(game: Game) -> List<Place> {
  game.leads().filter(lead => lead.is_crossed_off).map(lead => lead.site)
}

// A click on a beach, a wait, and then some sites to cross off, or to put back if they already are.
data Doubt { beach: BeachNumber, days: FewDays, sites: List<u8> }
type Doubts = List<Doubt> where it.size <= 6

test "whatever is crossed off, the search goes as it would have, and matches a list on paper" (
  seed: u8,
  doubts: Doubts,
) {
  set_time_limit(5m)
  var game = Game(seed), paper = Set<Place>()
  game.begin_search()
  ocean = copy game.ocean
  var undoubting = copy game, onlooker = Onlooker(ocean, spill_of(game))
  for doubt in doubts {
    beach = ocean.beaches[doubt.beach].place
    game.toggle_watcher(beach)
    undoubting.toggle_watcher(beach)
    onlooker.click(beach)
    pass_days(edit game, doubt.days)
    pass_days(edit undoubting, doubt.days)
    onlooker.wait(doubt.days)
    for site in doubt.sites.map(k => ocean.sites[Int(k) % ocean.sites.size]) {
      if paper.has(site) {
        _ = paper.swap_remove(site)
        game.put_back(site)
      } else {
        _ = paper.add(site)
        game.cross_off(site)
      }
    }

    expect crossed_off(game)
      == ocean.sites.filter(site => paper.has(site) and not onlooker.rules_out(site))
    expect game.leads().map(lead => Lead { ..lead, is_crossed_off: false }) == undoubting.leads()
  }

  game.guess(ocean.sites[0])
  undoubting.guess(ocean.sites[0])
  expect game.verdict() == undoubting.verdict()
}

test "crossing a site off and putting it back leaves the game as it was, even out of time" {
  var game = searching()
  game.cross_off(game.ocean.sites[5])
  pass_days(edit game, each(0, 180))
  before = copy game
  game.cross_off(0)
  expect crossed_off(game) == [0, game.ocean.sites[5]]
  game.put_back(0)
  expect game.crossed_off == before.crossed_off and game.mystery == before.mystery
}

test "only a marked site that isn't ruled out can be crossed off or put back, and only in the search" {
  var game = Game(3)
  game.cross_off(0)
  game.begin_search()
  for place in [1, game.ocean.beaches[0].place, 99_999] { game.cross_off(place) }
  expect game.crossed_off.is_empty()

  for site in copy game.ocean.sites { game.cross_off(site) }
  game.toggle_watcher(copy game.ocean.beaches[2].place)
  pass_days(edit game, 10)
  ruled_out = game.leads().filter(lead => lead.is_ruled_out)[0].site
  expect not game.can_put_back(ruled_out) and not game.can_cross_off(ruled_out)
  expect game.can_put_back(0) and not game.can_cross_off(0)
  game.guess(0)
  expect not game.can_put_back(0)
}
