// marks.tests measures real signs. These try far more charts, with every sign at its largest.
import ../chart/ocean { landscape, portrait }

fn expect_no_clashes(ocean: Ocean) {
  screen = each(Screen.all)
  (beaches, chosen) =
    (ocean.beaches.map(beach => ocean.position(beach.place)), arrange(ocean, screen))
  for k, spot in chosen {
    expect spot.clashes(k, beaches, chosen, ocean.size, screen.largest) == 0
  }
}

type CaseNumber = Int where 1 <= it <= 9999

test "there's room for every sign" (case_number: CaseNumber, is_tall: Bool) {
  expect_no_clashes(Ocean(case_number, if is_tall { portrait } else { landscape }))
}

test "there's room even on the charts with the most crowded corners" {
  (seed, size) = each(
    (5108, landscape),
    (6485, landscape),
    (6886, landscape),
    (6790, portrait),
    (6880, portrait),
    (8967, portrait),
  )
  expect_no_clashes(Ocean(seed, size))
}
