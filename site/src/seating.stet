// Edits to a finishing order. The seats are listed with the winner first.
part proofs/seating

import extra/sortable
import ../../share/scoring { Seat }

spec fn is_in_order(seats: [Seat]) -> Bool {
  every i in 0..seats.size {
    every j in i..seats.size { seats[i].place <= seats[j].place }
  }
}

// The two list the same players, and agree on who beat whom and who tied.
spec fn finish_alike(one: [Seat], other: [Seat]) -> Bool {
  one.size == other.size and every i in 0..one.size {
    one[i].player_id == other[i].player_id and every j in 0..one.size {
      (one[i].place < one[j].place) == (other[i].place < other[j].place)
    }
  }
}

spec fn apart_from(seats: [Seat], player_id: Str) -> [Seat] {
  seats.filter(seat => seat.player_id != player_id)
}

pub fn is_tied_with_previous(seats: [Seat], at: Int) -> Bool {
  at > 0 and seats[at].place == seats[at - 1].place
}

// Numbers the seats from 1, except that those for which `is_tied` holds share the place above.
fn renumbered(seats: [Seat], is_tied: fn(Int) -> Bool) -> List<Seat> {
  claim result.size == seats.size and is_in_order(result)
  claim every i, it in result { it.player_id == seats[i].player_id and it.place <= i + 1 }
  claim every i in 1..result.size { is_tied_with_previous(result, i) == is_tied(i) }

  var numbered = List<Seat>(), place = 1
  for at, seat in seats {
    invariant place == if at == 0 { 1 } else { numbered[at - 1].place }

    if not is_tied(at) { place = at + 1 }
    numbered.push(Seat { player_id: seat.player_id, place })
  }

  numbered
}

pub fn with_last(seats: [Seat], player_id: Str) -> List<Seat> {
  claim result.last() is some(last)
    and last.player_id == player_id
    and every seat in result[..result.size - 1] { seat.place < last.place }
  claim if is_in_order(seats) {
    finish_alike(result[..result.size - 1], apart_from(seats, player_id))
  }

  var longer = without(seats, player_id)
  longer.push(Seat { player_id, place: longer.size + 1 })
  longer
}

pub fn without(seats: [Seat], player_id: Str) -> List<Seat> {
  claim if is_in_order(seats) { finish_alike(result, apart_from(seats, player_id)) }

  rest = seats.filter(seat => seat.player_id != player_id)
  numbered = renumbered(rest, at => is_tied_with_previous(rest, at))
  prove if is_in_order(seats) { is_in_order(rest) }

  numbered
}

pub fn with_tie_switched(seats: [Seat], switched: Int) -> List<Seat> {
  claim is_in_order(result) and result.map(it => it.player_id) == seats.map(it => it.player_id)
  claim every i in 1..seats.size {
    (result[i].place == result[i - 1].place)
      == ((seats[i].place == seats[i - 1].place) != (i == switched))
  }

  renumbered(seats, at => is_tied_with_previous(seats, at) != (at == switched))
}

// Whoever is moved ties with nobody, and splits a tie that they're dropped into.
pub fn with_move(take seats: List<Seat>, move: sortable.Move<Text>) -> List<Seat> {
  claim is_in_order(result)
  claim is_permutation(result.map(it => it.player_id), (old seats).map(it => it.player_id))
  claim apart_from(result, move.id).map(it => it.player_id)
    == apart_from(old seats, move.id).map(it => it.player_id)

  move.apply(edit seats, seat => copy seat.player_id)
  numbered = renumbered(seats, at => {
    is_tied_with_previous(seats, at)
      and seats[at].player_id != move.id
      and seats[at - 1].player_id != move.id
  })

  proof permutation_map(seats, old seats, it => it.player_id)
  proof same_players(numbered, seats, move.id)
  numbered
}
