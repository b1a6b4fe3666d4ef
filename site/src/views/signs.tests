// marks.tests measures real signs. These try far more charts, with every sign at its largest.
import ../chart/turn { tall, wide }

// A run over all 9,999 cases found these. Shown small, each has one sign with no room to avoid the
// sites, which is the limit that README.md gives.
const crowded_when_tall = [1575, 9276]

const crowded_when_wide = [
  1318, 3117, 3504, 3841, 4047, 4459, 5850, 6500, 6852, 6986, 7279, 7313, 7938, 8225, 8279, 8998,
  9932,
]

fn expect_no_clashes(case_number: Int, turn: Turn) {
  (ocean, screen) = (Ocean(case_number), each(Screen.all))
  (chart, chosen) = (Chart(ocean, turn), arrange(ocean, turn, screen))
  var under_sites = 0
  for k, spot in chosen {
    expect spot.clashes(k, chart, chosen, screen, 0) == 0
    if spot.is_under_a_site(chart, chart.beaches[k], screen) { under_sites += 1 }
  }

  is_crowded = if turn == tall {
    crowded_when_tall.has(case_number)
  } else {
    crowded_when_wide.has(case_number)
  }

  expect under_sites == if is_crowded and screen == :small { 1 } else { 0 }
}

type CaseNumber = Int where 1 <= it <= 9999

test "there's room for every sign" (case_number: CaseNumber, turn: Turn) {
  expect_no_clashes(case_number, turn)
}

test "however long its name and figure, no sign reaches a site's ring or cross" (
  case_number: CaseNumber,
  turn: Turn,
) {
  (ocean, screen) = (Ocean(case_number), each(Screen.all))
  for k, spot in arrange(ocean, turn, screen) {
    middle = spot.center(turn.point(ocean.position(ocean.beaches[k].place)), screen.largest)
    for site in ocean.sites {
      gap = (turn.point(ocean.position(site)) - middle).abs() - screen.largest
      expect max(gap.x, gap.y) >= 1.999
    }
  }
}

test "there's room even on the charts with the most crowded corners" {
  expect_no_clashes(each(5108, 6485, 6886, 6790, 6880, 8967), each(wide, tall))
}

test "a sign with no room lies under a site, and not over another sign" {
  expect_no_clashes(each(1575, 3504, 4047, 6852, 8998), each(wide, tall))
}

test "only a sign that would hide the guess's flag moves, and then to a spot that's free" (
  case_number: CaseNumber,
  turn: Turn,
  nth: u8,
) {
  (ocean, screen) = (Ocean(case_number), each(Screen.all))
  (chart, guess) = (Chart(ocean, turn), ocean.sites[Int(nth) % ocean.sites.size])
  (before, after) = (arrange(ocean, turn, screen), arrange(ocean, turn, screen, guess))
  for k, spot in after {
    expect spot.clashes(k, chart, after, screen, 0) == 0
    if spot == before[k] { continue }
    expect before[k].hides_flag(chart.lanes[guess], chart.beaches[k], screen)
    expect not spot.hides_flag(chart.lanes[guess], chart.beaches[k], screen)
  }
}
