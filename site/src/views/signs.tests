// marks.tests measures real signs. These try far more charts, with every sign at its largest.
import ../chart/turn { tall, wide }

fn expect_no_clashes(ocean: Ocean, turn: Turn) {
  screen = each(Screen.all)
  (chart, chosen) = (Chart(ocean, turn), arrange(ocean, turn, screen))
  for k, spot in chosen { expect spot.clashes(k, chart, chosen, screen) == 0 }
}

type CaseNumber = Int where 1 <= it <= 9999

test "there's room for every sign" (case_number: CaseNumber, turn: Turn) {
  expect_no_clashes(Ocean(case_number), turn)
}

test "there's room even on the charts with the most crowded corners" {
  expect_no_clashes(Ocean(each(5108, 6485, 6886, 6790, 6880, 8967)), each(wide, tall))
}
