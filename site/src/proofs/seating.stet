// The lemmas behind the claims in seating.stet.
part of seating

// In a list that's in order, the ties between neighbors settle every other result.
proof fn neighbors_decide(one: [Seat], other: [Seat]) {
  require one.size == other.size and is_in_order(one) and is_in_order(other)
  require every i in 1..one.size {
    is_tied_with_previous(one, i) == is_tied_with_previous(other, i)
  }

  claim every i in 0..one.size {
    every j in 0..one.size {
      (one[i].place < one[j].place) == (other[i].place < other[j].place)
    }
  }
}

proof fn same_players(one: [Seat], other: [Seat], id: Str) {
  require one.size == other.size and every i, it in one { it.player_id == other[i].player_id }
  claim one.map(it => it.player_id) == other.map(it => it.player_id)
  claim apart_from(one, id).map(it => it.player_id) == apart_from(other, id).map(it => it.player_id)

  if one.size > 0 { same_players(one[..one.size - 1], other[..one.size - 1], id) }
}
