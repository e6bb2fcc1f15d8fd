// These try every edit that the form offers on generated finishing orders, and compare who beat
// whom before and after.
import ../../share/scoring { max_players, Place }

// Whether each player after the first ties with the one above.
type Ties = List<Bool> where it.size < max_players

// A saved game's places needn't start at 1, or skip a number after a tie.
fn seated(ties: Ties) -> List<Seat> {
  List.filled_by(ties.size + 1, at => Seat {
    player_id: "{at}",
    place: max_players - ties[at..].count(is_tied => not is_tied),
  })
}

type Finish = ahead | tied | behind

fn versus(seats: [Seat], id: Str, other_id: Str) -> Finish {
  (mine, theirs) = (place_of(seats, id), place_of(seats, other_id))
  if mine < theirs { :ahead } else if mine == theirs { :tied } else { :behind }
}

fn place_of(seats: [Seat], id: Str) -> Place {
  seats.first_where(seat => seat.player_id == id)?.place else panic("they lost their seat")
}

fn ids(seats: [Seat]) -> List<Text> { seats.map(seat => copy seat.player_id) }

fn results_among(players: [Text], seats: [Seat]) -> List<Finish> {
  players.flat_map(id => players.map(other_id => versus(seats, id, other_id)))
}

test "removing a player, or putting them last, changes no other result" (ties: Ties) {
  seats = seated(ties)
  for id in ids(seats) {
    others = ids(seats).filter(other => other != id)
    (shorter, longer) = (without(seats, id), with_last(seats, id))
    expect ids(shorter) == others and longer.size == seats.size
    expect results_among(others, shorter) == results_among(others, seats)
    expect results_among(others, longer) == results_among(others, seats)
    expect others.all(other => versus(longer, id, other) is :behind)
  }
}

test "switching a tie changes only the results across it" (ties: Ties) {
  seats = seated(ties)
  for at in 1..seats.size {
    wanted = seated(List.filled_by(ties.size, i => ties[i] != (i + 1 == at)))
    expect results_among(ids(seats), with_tie_switched(seats, at))
      == results_among(ids(seats), wanted)
  }
}

fn check_move(seats: List<Seat>, from: Size, to: Size) {
  id = seats[from].player_id
  others = ids(seats).filter(other => other != id)
  moved = with_move(seats, sortable.Move {
    id,
    from: sortable.Place { list: 0, index: from },
    to: sortable.Place { list: 0, index: to },
    before: others.get(to),
  })

  (above, below) = (others[..to], others[to..])
  expect moved.size == seats.size
  expect above.all(other => versus(moved, id, other) is :behind)
  expect below.all(other => versus(moved, id, other) is :ahead)
  expect results_among(above, moved) == results_among(above, seats)
  expect results_among(below, moved) == results_among(below, seats)
}

test "a player who is moved beats just those below them, and splits only a tie that they land in" (
  ties: Ties,
  from: u8,
  to: u8,
) {
  seats = seated(ties)
  check_move(seats, Int(from) % seats.size, Int(to) % seats.size)
}

test "any player at a full table can be moved anywhere" {
  run = each(1, 3, max_players)
  seats = seated(List.filled_by(max_players - 1, at => (at + 1) % run != 0))
  for from in 0..max_players {
    for to in 0..max_players { check_move(seats, from, to) }
  }
}
