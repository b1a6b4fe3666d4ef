// A click on a beach or a site, or some days. Any other number is a place that's neither.
type Step =
  | begin
  | watch(Few)
  | release(Few)
  | theory(Few, Few)
  | cross_off(Few)
  | put_back(Few)
  | wait(Few)
  | guess(Few)
  | replay

type Few = Int where 0 <= it <= 12
type Steps = List<Step> where it.size <= 12

fn after_steps(steps: [Step]) -> Casefile {
  var file = Casefile(7)
  (beaches, sites) = (
    file.game.ocean.beaches.map(beach => beach.place),
    file.game.ocean.sites[..10].map(site => site),
  )
  for step in steps {
    match step {
      :begin => file.make(:begin_search)
      :watch(k) => file.make(:toggle_watcher(beaches.get(k) else 1))
      :release(k) => file.make(:release_test_ducks(sites.get(k) else 1))
      :theory(k, day) => file.make(:try_theory(sites.get(k) else 1, day))
      :cross_off(k) => file.make(:cross_off(sites.get(k) else 1))
      :put_back(k) => file.make(:put_back(sites.get(k) else 1))
      :wait(days) => for _ in 0..days { file.pass_a_day() }
      :guess(k) => file.guess(sites.get(k) else 1)
      :replay => file.make(:replay)
    }
  }

  file
}

test "the saved text of any search gives that search again" (early: Steps, late: Steps) {
  left = after_steps(early + [:begin] + late)
  var fresh = Casefile(7)
  expect fresh.catch_up(json.decode<Record>(json.encode(left.record)))
  expect fresh.game.mystery == left.game.mystery and fresh.game.verdict() == left.game.verdict()
  expect fresh.game.theories == left.game.theories and fresh.game.leads() == left.game.leads()
  expect fresh.game.stage == :replay or fresh.game.voyages == left.game.voyages
}

test "saved text with a watcher, days, test ducks and a guess still opens" {
  var file = Casefile(7)
  entries = `{"move":"begin_search"},{"move":{"toggle_watcher":283}},"day","day",`
    + `{"move":{"release_test_ducks":0}},{"guess":0}`
  expect file.catch_up(json.decode<Record>(`{"entries":[` + entries + "]}"))
  expect file.game.mystery.watchers.beaches.map(beach => file.game.ocean.name_of(beach))
    == ["Teal Haven"]
  expect file.game.mystery.guess.map(site => file.game.ocean.name_of(site)) == "33°N 147°E"
  expect file.game.verdict()?.days_spent == 2
}

test "saved text with a theory still opens" {
  var file = Casefile(7)
  entries = `{"move":"begin_search"},{"move":{"try_theory":[3,7]}}`
  expect file.catch_up(json.decode<Record>(`{"entries":[` + entries + "]}"))
  expect file.game.theories.map(theory => theory.spill)
    == [Spill { site: 3, day: 7, ducks: 100_000 }]
}

fn crossed_off(file: Casefile) -> List<Place> {
  file.game.leads().filter(lead => lead.is_crossed_off).map(lead => lead.site)
}

test "saved text with sites that were crossed off and put back still opens" {
  var file = Casefile(7)
  entries = `{"move":"begin_search"},{"move":{"cross_off":3}},{"move":{"cross_off":0}},`
    + `{"move":{"put_back":3}}`
  expect file.catch_up(json.decode<Record>(`{"entries":[` + entries + "]}"))
  expect crossed_off(file) == [0]
}

test "once the days have run out nobody is posted or recalled, and nothing is recorded" {
  late = [Step.begin, Step.watch(0)] + List.filled(15, Step.wait(12))
  (before, after) = (after_steps(late), after_steps(late + [Step.watch(each(0, 1))]))
  expect after.game.mystery == before.game.mystery and after.record == before.record
}

test "a record of what couldn't have happened is refused whole" {
  var file = Casefile(7)
  (beach, site) = (file.game.ocean.beaches[0].place, file.game.ocean.sites[0])
  begin = Entry.move(:begin_search)
  entries = each<List<Entry>>(
    [:day],
    [begin, begin],
    [begin, :day, :move(:toggle_watcher(site))],
    [begin, :move(:release_test_ducks(beach))],
    [begin, :guess(99_999)],
    [begin, :guess(site), :guess(site)],
    [begin] + List.filled(4, Entry.move(:release_test_ducks(site))),
    [begin, :move(:try_theory(site, 14))],
    [begin] + List.filled(2, Entry.move(:try_theory(site, 0))),
    [begin] + List.filled_by(6, day => Entry.move(:try_theory(site, day))),
    [begin, :move(:cross_off(beach))],
    [begin] + List.filled(2, Entry.move(:cross_off(site))),
    [begin, :move(:put_back(site))],
    [begin] + List.filled(181, Entry.day),
  )
  expect not file.catch_up(Record { entries })
  expect file.game.stage == :opening and file.record.entries.is_empty()
}

test "of two searches that have parted, one that has guessed or has reached a later day wins" {
  (ours, theirs, is_taken_up) = each<(List<Step>, List<Step>, Bool)>(
    ([:wait(5)], [:wait(5)], false),
    ([:wait(5), :watch(0)], [:wait(5)], false),
    ([:wait(5)], [:wait(5), :release(0)], true),
    ([:cross_off(0)], [:cross_off(0), :put_back(0)], true),
    ([:cross_off(0), :put_back(0)], [:cross_off(0)], false),
    ([:wait(5)], [:watch(0), :wait(4)], false),
    ([:wait(5)], [:watch(0), :wait(6)], true),
    ([:wait(5)], [:guess(0)], true),
    ([:guess(1)], [:wait(5), :guess(0)], false),
  )
  var file = after_steps([Step.begin] + ours)
  expect file.catch_up(after_steps([Step.begin] + theirs).record) == is_taken_up
}

test "whichever of two parted searches wins, it keeps the theories of both, up to five" {
  five = [2, 3, 4, 5, 6].map(day => Step.theory(0, day))
  (ours, theirs, days) = each<(List<Step>, List<Step>, List<Int>)>(
    ([:theory(0, 1)], [:wait(5)], [1]),
    ([:wait(5)], [:theory(0, 1)], [1]),
    ([:theory(0, 1), :theory(0, 2)], [:wait(5), :theory(0, 2)], [1, 2]),
    ([:wait(5), :theory(0, 1)], five, [2, 3, 4, 5, 1]),
  )
  var file = after_steps([Step.begin] + ours)
  saved = after_steps([Step.begin] + theirs).record
  expect file.catch_up(saved)
  expect file.game.day() == 19 and file.game.theories.map(theory => theory.spill.day) == days

  // It has then caught up for good, even if its own moves can't be saved.
  file.make(:toggle_watcher(file.game.ocean.beaches[0].place))
  expect not file.catch_up(saved)
}

// So `is_behind` never has to refuse one.
test "any two searches with no guess merge into the later day and the theories of both, up to five" (
  ours: Steps,
  theirs: Steps,
) {
  var file = searched_by(ours)
  other = searched_by(theirs)
  day = max(file.game.day(), other.game.day())
  spills = Set.of((file.game.theories + other.game.theories).map(theory => theory.spill))
  _ = file.catch_up(other.record)
  expect file.game.day() == day and file.game.theories.size == min(spills.size, 5)
  expect file.game.theories.all(theory => spills.has(theory.spill))
}

fn searched_by(steps: [Step]) -> Casefile {
  after_steps([Step.begin] + steps.filter(step => step is not :guess(_)))
}

test "a theory is kept even if the search that wins has ruled its site out" {
  var ours = after_steps([:begin, :theory(2, 0)])
  theirs = after_steps([Step.begin, Step.watch(7)] + List.filled(4, Step.wait(12)))
  expect theirs.game.leads()[2].is_ruled_out
  expect ours.catch_up(theirs.record)
  expect ours.game.mystery == theirs.game.mystery and ours.game.theories.size == 1
}

test "whichever of two parted searches wins, it keeps just its own sites crossed off" {
  further = after_steps([:begin, :cross_off(0), :wait(5), :theory(0, 1)])
  other = after_steps([:begin, :cross_off(1), :theory(0, 2)])
  (ours, theirs) = each((further, other), (other, further))
  var file = copy ours
  expect file.catch_up(theirs.record)
  expect crossed_off(file) == [0] and file.game.theories.size == 2
}
