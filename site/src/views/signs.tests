// beach_signs.tests measures real signs. These try far more charts, with every sign at its largest.
import ../chart/turn { tall, wide }
import ./patches { is_within }

type CaseNumber = Int where 1 <= it <= 9999

// How far a point is outside a sign, across or else up or down.
fn gap_between(sign: Patch, at: Vec2) -> F32 {
  gap = (at - sign.middle).abs() - sign.half
  max(gap.x, gap.y)
}

fn expect_no_clashes(signs: [Patch], chart: Chart) {
  for sign in signs {
    expect is_within(sign.middle - chart.size / 2, chart.size / 2 - sign.half)
    expect signs.count(other => other.overlaps(sign)) == 1
    expect chart.beaches.all(beach => gap_between(sign, beach) > 1.5)
  }
}

fn expect_every_site_in_view(case_number: Int, turn: Turn) {
  (ocean, screen) = (Ocean(case_number), each(Screen.all))
  (chart, chosen) = (Chart(ocean, turn), arrange(ocean, turn, screen))
  signs = patches_of(chosen, ocean, turn, screen)
  expect_no_clashes(signs, chart)
  for sign in signs {
    expect chart.sites.all(site => gap_between(sign, site) >= 1.999)
  }

  for spot in chosen {
    expect spot.offset.length() < if spot.has_tether { 60 } else { 10 }
  }
}

test "there's room for every sign, and however long its figure, none reaches a site's ring or cross" (
  case_number: CaseNumber,
  turn: Turn,
) {
  expect_every_site_in_view(case_number, turn)
}

test "there's room for every sign even on the charts with the most crowded corners" {
  expect_every_site_in_view(
    each(5108, 6485, 6886, 6790, 6880, 8967, 1575, 3504, 4047, 6852, 8998, 6292, 9886),
    each(wide, tall),
  )
}

test "after a guess, just the signs that would hide the flag or the container move, and then hide neither" (
  case_number: CaseNumber,
  turn: Turn,
  guess: u8,
  truth: u8,
) {
  (ocean, screen) = (Ocean(case_number), each(Screen.all))
  outcome = Outcome { guess: nth_site(ocean, guess), truth: nth_site(ocean, truth) }
  marks = [
    Patch { middle: turn.point(outcome.guess) + flag_middle, half: flag_half },
    Patch { middle: turn.point(outcome.truth), half: container_half },
  ]

  before = patches_of(arrange(ocean, turn, screen), ocean, turn, screen)
  after = patches_of(arrange(ocean, turn, screen, outcome), ocean, turn, screen)
  expect_no_clashes(after, Chart(ocean, turn))
  for k, sign in after {
    expect sign.is_clear_of(marks) and (sign == before[k]) == before[k].is_clear_of(marks)
  }
}

fn nth_site(ocean: Ocean, n: u8) -> Vec2 { ocean.position(ocean.sites[Int(n) % ocean.sites.size]) }
