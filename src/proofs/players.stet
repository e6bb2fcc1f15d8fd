// The lemma behind the claims in players.stet.
part of players

// Nobody is seated twice, so the first seat that's found for a player is all that they have.
proof fn one_seat_is_worth(game: Game, cap: Stake, id: Str) {
  require tallies.counts(game)

  spec seats = game.report.seats
  claim if seats.first_where(seat => seat.player_id == id) is some(mine) {
    (every seat in seats { seat.player_id != id or seat.place == mine.place })
      and tallies.worth(game, cap, id, :points)
        == scoring.points(seats, scoring.stake_for(game.report.minutes, cap), mine.place)
  } else {
    tallies.worth(game, cap, id, :points) == 0
  }

  if seats.first_where(seat => seat.player_id == id) is some(mine) {
    prove seats.count(seat => seat.player_id == id) == 1
    prove every seat in seats { seat.player_id != id or seat.place == mine.place }
    spec stake = scoring.stake_for(game.report.minutes, cap)
    sum_scaled(
      seats,
      scoring.points(seats, stake, mine.place),
      seat => Int(seat.player_id == id),
      seat => if seat.player_id == id { scoring.points(seats, stake, seat.place) } else { 0 },
    )
    prove seats.sum(seat => Int(seat.player_id == id)) == 1
  }
}
