// Adds up a season's games. Everything here works on plain values.
import time
import unicode
import ../share/names
import ../share/scoring { parts_per_win, Seat, Stake }
import ./game { Game, Report }
import ./ledger { Entry }

// How one player did in one counted game.
pub data Outcome {
  game_id: Text,
  player_id: Text,
  title: Text,
  played_on: time.Date,
  points: Int,
  win_parts: Int,
  expected_parts: Int,
}

pub data Tally { games: Int, points: Int, win_parts: Int, expected_parts: Int }
pub data PlayerTally { player_id: Text, tally: Tally, outcomes: List<Outcome> }
pub data TitleTally { title: Text, tally: Tally }

// ## What the rules say
// Only claims use these. They're written apart from the code, so that one slip can't change both.

// The four things that a Tally adds up.
pub type Figure = games | points | wins | expected_wins

pub spec fn counts(game: Game) -> Bool { game.confirmer_id is not none and game.strike is none }

spec fn seat_worth(report: Report, cap: Stake, seat: Seat, figure: Figure) -> Int {
  match figure {
    :games => 1
    :points => scoring.points(report.seats, scoring.stake_for(report.minutes, cap), seat.place)
    :wins => scoring.win_parts(report.seats, seat.place)
    :expected_wins => scoring.expected_parts(report.seats)
  }
}

// What a game adds to one player's tally.
pub spec fn worth(game: Game, cap: Stake, player_id: Str, figure: Figure) -> Int {
  if not counts(game) { return 0 }
  game.report.seats.sum(seat => {
    if seat.player_id == player_id { seat_worth(game.report, cap, seat, figure) } else { 0 }
  })
}

// What a game adds to everyone's tallies together.
pub spec fn table_worth(game: Game, figure: Figure) -> Int {
  if not counts(game) { return 0 }
  match figure {
    :games => game.report.seats.size
    :points => 0
    :wins | :expected_wins => parts_per_win
  }
}

pub spec fn season_total(entries: [Entry], cap: Stake, player_id: Str, figure: Figure) -> Int {
  entries.sum(entry => worth(entry.game, cap, player_id, figure))
}

pub spec fn Tally.amount(self, figure: Figure) -> Int {
  match figure {
    :games => @games
    :points => @points
    :wins => @win_parts
    :expected_wins => @expected_parts
  }
}

spec fn Outcome.amount(self, figure: Figure) -> Int {
  match figure {
    :games => 1
    :points => @points
    :wins => @win_parts
    :expected_wins => @expected_parts
  }
}

spec fn total_for(outcomes: [Outcome], player_id: Str, figure: Figure) -> Int {
  outcomes.sum(outcome => if outcome.player_id == player_id { outcome.amount(figure) } else { 0 })
}

// A takeover moves what a game is worth from the guest to the member, and changes nobody else's.
pub proof fn takeover_moves_only_the_guests_figures(
  was: Game,
  now: Game,
  cap: Stake,
  guest_id: Text,
  member_id: Text,
  id: Text,
  figure: Figure,
) {
  require now.is_handed_over(was, guest_id, member_id) and guest_id != member_id
  claim if id != guest_id and id != member_id {
    worth(now, cap, id, figure) == worth(was, cap, id, figure)
  }

  claim worth(now, cap, guest_id, figure) == 0
  claim worth(now, cap, member_id, figure)
    == worth(was, cap, member_id, figure) + worth(was, cap, guest_id, figure)

  prove every at, seat in was.report.seats {
    seat_worth(now.report, cap, now.report.seats[at], figure)
      == seat_worth(was.report, cap, seat, figure)
  } by {
    scores_go_by_places(
      was.report.seats,
      now.report.seats,
      scoring.stake_for(was.report.minutes, cap),
      seat.place,
    )
  }
}

proof fn scores_go_by_places(one: [Seat], other: [Seat], stake: Stake, place: scoring.Place) {
  require one.size == other.size and every at, seat in one { other[at].place == seat.place }
  claim scoring.points(one, stake, place) == scoring.points(other, stake, place)
  claim if one.any(seat => seat.place == place) and one.size <= scoring.max_players {
    scoring.win_parts(one, place) == scoring.win_parts(other, place)
      and scoring.expected_parts(one) == scoring.expected_parts(other)
  }

  prove one.count(it => it.place < place) == other.count(it => it.place < place)
  prove one.count(it => it.place == place) == other.count(it => it.place == place)
  prove one.count(it => it.place > place) == other.count(it => it.place > place)
}

// ## Adding up

pub fn by_player(entries: [Entry], cap: Stake) -> List<PlayerTally> {
  claim every figure: Figure {
    every player in result {
      player.tally.amount(figure) == season_total(entries, cap, player.player_id, figure)
    }
  }

  // Everyone who has played in a counted game is here once, and nobody else is.
  claim every id: Text {
    result.count(player => player.player_id == id)
      == Int(season_total(entries, cap, id, :games) > 0)
  }

  // No point or win is made or lost on the way to the standings.
  claim every figure: Figure {
    result.sum(player => player.tally.amount(figure))
      == entries.sum(entry => table_worth(entry.game, figure))
  }

  claim result.sum(player => player.tally.points) == 0

  outcomes = all_outcomes(entries, cap)
  groups = outcomes.group_by(outcome => copy outcome.player_id)
  prove every figure: Figure {
    groups.entry_list().sum(group => group.value.sum(outcome => outcome.amount(figure)))
      == outcomes.sum(outcome => outcome.amount(figure))
  } by {
    sum_by_groups(
      outcomes,
      outcome => copy outcome.player_id,
      groups,
      outcome => outcome.amount(figure),
    )
  }

  prove every id, own in groups {
    every figure: Figure {
      own.sum(outcome => outcome.amount(figure)) == total_for(outcomes, id, figure)
    }
  } by {
    filter_sum(outcomes, outcome => outcome.player_id == id, outcome => outcome.amount(figure))
  }

  prove every id: Text { groups.has(id) or total_for(outcomes, id, :games) == 0 }
  groups.map((player_id, own) => PlayerTally { player_id, tally: Tally(own), outcomes: own })
}

fn all_outcomes(entries: [Entry], cap: Stake) -> List<Outcome> {
  claim every figure: Figure {
    result.sum(outcome => outcome.amount(figure))
      == entries.sum(entry => table_worth(entry.game, figure))
  }

  claim every figure: Figure {
    every id: Text {
      total_for(result, id, figure) == season_total(entries, cap, id, figure)
    }
  }

  var outcomes = List<Outcome>()
  for done, next in entries {
    invariant every figure: Figure {
      outcomes.sum(outcome => outcome.amount(figure))
        == entries[..done].sum(entry => table_worth(entry.game, figure))
    }

    invariant every figure: Figure {
      every id: Text {
        total_for(outcomes, id, figure) == season_total(entries[..done], cap, id, figure)
      }
    }

    outcomes.append(outcomes_of(next, cap))
  }

  outcomes
}

fn outcomes_of(entry: Entry, cap: Stake) -> List<Outcome> {
  claim every figure: Figure {
    result.sum(outcome => outcome.amount(figure)) == table_worth(entry.game, figure)
  }

  claim every figure: Figure {
    every id: Text {
      total_for(result, id, figure) == worth(entry.game, cap, id, figure)
    }
  }

  if entry.game.status() is not :counted { return [] }
  stake = scoring.stake_for(entry.game.report.minutes, cap)
  prove every figure: Figure {
    entry.game.report.seats.sum(seat => seat_worth(entry.game.report, cap, seat, figure))
      == table_worth(entry.game, figure)
  } by {
    seats_add_up(entry.game, cap, figure)
  }

  outcomes = entry.game.report.seats.map(seat => Outcome(entry, stake, seat))
  prove every figure: Figure {
    every at, seat in entry.game.report.seats {
      outcomes[at].player_id == seat.player_id
        and outcomes[at].amount(figure) == seat_worth(entry.game.report, cap, seat, figure)
    }
  }

  prove every figure: Figure {
    outcomes.sum(outcome => outcome.amount(figure))
      == entry.game.report.seats.sum(seat => seat_worth(entry.game.report, cap, seat, figure))
  }

  outcomes
}

proof fn seats_add_up(game: Game, cap: Stake, figure: Figure) {
  require counts(game)
  claim game.report.seats.sum(seat => seat_worth(game.report, cap, seat, figure))
      == table_worth(game, figure) by {
    cases figure
  }

  scoring.adds_up_to_zero(game.report.seats, scoring.stake_for(game.report.minutes, cap))
  scoring.gives_one_win(game.report.seats)
}

fn Outcome.new(entry: Entry, stake: Stake, seat: Seat) -> Outcome {
  report = entry.game.report
  Outcome {
    game_id: entry.id,
    player_id: seat.player_id,
    title: unicode.trim(entry.title),
    played_on: report.played_on,
    points: scoring.points(report.seats, stake, seat.place),
    win_parts: scoring.win_parts(report.seats, seat.place),
    expected_parts: scoring.expected_parts(report.seats),
  }
}

fn Tally.new(outcomes: [Outcome]) -> Tally {
  claim every figure: Figure {
    result.amount(figure) == outcomes.sum(outcome => outcome.amount(figure))
  }

  Tally {
    games: outcomes.size,
    points: outcomes.sum(outcome => outcome.points),
    win_parts: outcomes.sum(outcome => outcome.win_parts),
    expected_parts: outcomes.sum(outcome => outcome.expected_parts),
  }
}

// The board game with the most points comes first, and equal ones go by the alphabet.
pub fn PlayerTally.by_title(self) -> List<TitleTally> {
  groups = @outcomes.group_by(outcome => names.board_game_key(outcome.title))
  titles = groups.map((_, plays) => TitleTally { title: plays[0].title, tally: Tally(plays) })
  titles.sorted_by(it => (-it.tally.points, names.sorting_key(it.title)))
}

// The player's total at the end of each of these days, which are in order.
pub fn PlayerTally.running_totals(self, days: [time.Date]) -> List<Int> {
  var by_day = Map<time.Date, Int>(), totals = List<Int>(), total = 0
  for outcome in @outcomes { by_day.get_or_insert(outcome.played_on, 0) += outcome.points }
  for day in days {
    total += by_day.get(day) else 0
    totals.push(total)
  }

  totals
}
