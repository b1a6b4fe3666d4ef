import ./pond { east_beach, pond, west_beach }

fn places_in_time(beach: Place, deadline: Day) -> List<Int> {
  is_origin = origins(pond(), beach, deadline)
  List.filled_by(is_origin.size, place => Int(place)).filter(place => is_origin[place])
}

test "each day of waiting lets in one more place upstream" {
  expect places_in_time(west_beach, 0) == [7]
  expect places_in_time(west_beach, 2) == [1, 6, 7]
  expect places_in_time(west_beach, 4) == [0, 1, 5, 6, 7]
}

test "nothing gets through a lane before its season" {
  expect places_in_time(east_beach, 60) == [8]
  expect places_in_time(east_beach, 61) == [0, 1, 2, 3, 4, 5, 8]

  // The eddy opens on day 90, and is four days from the beach.
  expect not places_in_time(west_beach, 93).has(9)
  expect places_in_time(west_beach, 94).has(9)
}
