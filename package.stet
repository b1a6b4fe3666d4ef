stet 56 sha384:658c0ceddce032c2ec93ad0d6c2df790ca35b82e3f3ce2910de0543e517042ed50e513aa28f6096ac7d51be6bb79e9c1

// The sites that the page may load from or send to. It checks each address against this as it runs (stet doc NEEDS, Pages).
limits site
  may connect to self

  // A guess or a day on a copy would give the spill away, and so would a twin to compare with. Only
  // the module above each may do those, and the page asks a mystery just what secrecy.stet covers.
  only site/src/desk may use site/src/casefile.stet
  only site/src/casefile may use site/src/game.Game.guess, site/src/game.Game.new, site/src/game.Game.pass_a_day, site/src/game.make
  only site/src/game may use site/src/rules/mystery.stet except site/src/rules/mystery.Mystery.day, site/src/rules/mystery.Mystery.reported_at, site/src/rules/mystery.Mystery.first_sighting, site/src/rules/mystery.Mystery.solution

  // Nor can the page use any other move or question of a game. Add a new one to secrecy.stet's
  // proof before you list it here.
  only site/src/game may use site/src/game.stet except site/src/game.Game.new, site/src/game.Game.guess, site/src/game.make, site/src/game.Game.pass_a_day, site/src/game.Game.day, site/src/game.Game.is_out_of_time, site/src/game.Game.batches_left, site/src/game.Game.theories_left, site/src/game.Game.can_try, site/src/game.Game.can_cross_off, site/src/game.Game.can_put_back, site/src/game.Game.known_ashore, site/src/game.Game.leads, site/src/game.Game.verdict, site/src/game.Lead.summary

  // A theory that was made anywhere else would be free, and could be asked about any beach or day.
  only site/src/game may use site/src/rules/theory.stet

  // Views and scenes only read the desk.
  only site/src/play may use site/src/desk.open_next_case, site/src/desk.make, site/src/desk.pass_a_day, site/src/desk.guess

  // A forged record would pass days too, or take back a guess.
  only site/src/desk may use Storage

ui site/
