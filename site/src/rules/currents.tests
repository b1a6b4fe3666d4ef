import ./pond { east_beach, pond }

expect Currents.of([Station.leading_to(1)], 0) is none
expect Currents.of([Station.beach_at(1), Station.leading_to(0)], 0) is none

test "a side lane opens and closes with the seasons" {
  expect [59, 60, 89, 90].map(day => pond().can_drift(4, east_beach, day))
    == [false, true, true, false]
}

test "a quarter dawdle, and the wind sways how many of the rest turn off" {
  splits = List.filled_by(30, day => pond().split(4, 60 + day, 4000))
  expect splits.all(split => split.staying == 1000 and 600 <= split.aside <= 1800)
  expect splits.any(split => split.aside < 900) and splits.any(split => split.aside > 1500)
}

test "a lone duck sometimes goes each way" {
  splits = List.filled_by(30, day => pond().split(4, 60 + day, 1))
  expect splits.any(split => split.staying == 1)
  expect splits.any(split => split.ahead == 1)
  expect splits.any(split => split.aside == 1)
}
