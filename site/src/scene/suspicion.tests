import ../helpers/case_3

test "the buoys settle into a cross of rust on each site that's ruled out, and a glow on the rest" {
  days = each(0, 10, 60)
  (game, onlooker) = (case_3.searched_for(days), case_3.onlooker_after(days))
  var shown = buoys(game.ocean)
  for _ in 0..30 { follow(edit shown, game, 0.2) }

  chances = onlooker.chances()
  for k, site in game.ocean.sites {
    expect shown[k].course.at == game.ocean.position(site)
    if onlooker.rules_out(site) {
      expect shown[k].ruled_out > 0.999 and shown[k].heat == 0
    } else {
      expect shown[k].ruled_out == 0 and shown[k].heat > 0
    }

    for other, chance in chances {
      if chance < chances[k] * 0.99 and chance < 0.35 { expect shown[other].heat < shown[k].heat }
    }
  }
}
