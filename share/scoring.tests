fn seated(places: [Place]) -> List<Seat> {
  List.filled_by(places.size, i => Seat { player_id: "{i}", place: places[i] })
}

fn scores(places: [Place], stake: Stake) -> List<Int> {
  seats = seated(places)
  places.map(place => points(seats, stake, place))
}

test "the stake is the nearest number of quarter hours, from one up to the cap" {
  lengths: [Minutes] = [1, 15, 22, 23, 60, 112, 113, 120, 135, 1440]
  expect lengths.map(minutes => Int(stake_for(minutes, 8))) == [1, 1, 1, 2, 4, 7, 8, 8, 8, 8]
  expect stake_for(1440, 96) == 96
}

test "each player wins from those behind, and pays those ahead" {
  expect scores([1, 2], 3) == [3, -3]
  expect scores([1, 2, 3, 4], 4) == [12, 4, -4, -12]
  expect scores([9, 2, 5], 2) == [-4, 4, 0]
}

test "players who tie exchange nothing" {
  expect scores([1, 1], 5) == [0, 0]
  expect scores([1, 1, 3], 5) == [5, 5, -10]
  expect scores([1, 2, 2, 4], 4) == [12, 0, 0, -12]
}

test "whoever follows two joint winners is third" {
  expect rank(seated([1, 1, 2]), 2) == 3
  expect rank(seated([4, 7]), 4) == 1
}

test "a game has exactly one win to give, and is expected to give one" (
  first: Place,
  second: Place,
  others: List<Place>,
) {
  var places: List<Place> = [first, second]
  places.extend(others[..min(others.size, max_players - 2)])
  seats = seated(places)
  expect places.sum(place => win_parts(seats, place)) == parts_per_win
  expect expected_parts(seats) * seats.size == parts_per_win
}
