// The lemmas behind the claims in standings.stet.
part of standings

// Making a row for each player, and sorting those, changes no count or sum.
proof fn rows_match_players(
  ledger: Ledger,
  players: [PlayerTally],
  rows: [Standing],
  ranked: [Standing],
) {
  require rows.size == players.size and is_permutation(ranked, rows)
  require every at, row in rows {
    row.id == players[at].player_id and row.tally == players[at].tally
  }

  claim every id: Text {
    ranked.count(row => row.id == id) == players.count(player => player.player_id == id)
  }

  claim every points: Int {
    ranked.count(row => not ledger.is_guest(row.id) and row.tally.points > points)
      == players.count(it => not ledger.is_guest(it.player_id) and it.tally.points > points)
  }

  claim every figure: Figure {
    ranked.sum(row => row.tally.amount(figure))
      == players.sum(player => player.tally.amount(figure))
  }
}

proof fn counted_games_give_the_wins(entries: [Entry]) {
  spec wins = entries.count(entry => tallies.counts(entry.game)) * parts_per_win
  claim entries.sum(entry => tallies.table_worth(entry.game, :wins)) == wins
  claim entries.sum(entry => tallies.table_worth(entry.game, :expected_wins)) == wins
}

proof fn first_place_has_most_points(ledger: Ledger, rows: [Standing], id: Text) {
  require every other: Text {
    rows.count(row => row.id == other) == Int(has_played(ledger, other))
  }

  require every row in rows { row.tally.amount(:points) == total(ledger, row.id, :points) }
  require every row in rows { is_ranked_among(ledger, rows, row) }

  claim (any row in rows { row.id == id and row.rank == 1 }) == has_most_points(ledger, id)

  prove every other: Text {
    has_played(ledger, other) == any row in rows { row.id == other }
  }
}
