// Edits to a finishing order. The seats are listed with the winner first.
import extra/sortable
import ../../share/scoring { Seat }

pub fn is_tied_with_previous(seats: [Seat], at: Int) -> Bool {
  at > 0 and seats[at].place == seats[at - 1].place
}

// Numbers the seats from 1, except that those for which `is_tied` holds share the place above.
fn renumbered(seats: [Seat], is_tied: fn(Int) -> Bool) -> List<Seat> {
  var numbered = List<Seat>(), place = 1
  for at, seat in seats {
    if not is_tied(at) { place = at + 1 }
    numbered.push(Seat { player_id: seat.player_id, place })
  }

  numbered
}

pub fn with_last(seats: [Seat], player_id: Str) -> List<Seat> {
  var longer = without(seats, player_id)
  longer.push(Seat { player_id, place: longer.size + 1 })
  longer
}

pub fn without(seats: [Seat], player_id: Str) -> List<Seat> {
  rest = seats.filter(seat => seat.player_id != player_id)
  renumbered(rest, at => is_tied_with_previous(rest, at))
}

pub fn with_tie_switched(seats: [Seat], switched: Int) -> List<Seat> {
  renumbered(seats, at => is_tied_with_previous(seats, at) != (at == switched))
}

// Whoever is moved ties with nobody, and splits a tie that they're dropped into.
pub fn with_move(take seats: List<Seat>, move: sortable.Move<Text>) -> List<Seat> {
  move.apply(edit seats, seat => copy seat.player_id)
  renumbered(seats, at => {
    is_tied_with_previous(seats, at)
      and seats[at].player_id != move.id
      and seats[at - 1].player_id != move.id
  })
}
