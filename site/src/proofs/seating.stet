// The lemmas behind the claims in seating.stet.
part of seating

proof fn same_players(one: [Seat], other: [Seat], id: Str) {
  require one.size == other.size and every i, it in one { it.player_id == other[i].player_id }
  claim one.map(it => it.player_id) == other.map(it => it.player_id)
  claim apart_from(one, id).map(it => it.player_id) == apart_from(other, id).map(it => it.player_id)

  if one.size > 0 { same_players(one[..one.size - 1], other[..one.size - 1], id) }
}
