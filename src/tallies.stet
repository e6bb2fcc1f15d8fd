// Adds up a season's games. Everything here works on plain values.
import time
import unicode
import ../share/scoring { Seat, Stake }
import ./ledger { Entry }

// How one player did in one counted game.
pub data Outcome {
  game_id: Text,
  player_id: Text,
  title: Text,
  played_on: time.Date,
  points: Int,
  win_parts: Int,
  expected_parts: Int,
}

pub data Tally { games: Int, points: Int, win_parts: Int, expected_parts: Int }
pub data PlayerTally { player_id: Text, tally: Tally, outcomes: List<Outcome> }
pub data TitleTally { title: Text, tally: Tally }

// What the rules say that a game is worth to a player.
spec fn worth(entry: Entry, cap: Stake, player_id: Str) -> Int {
  (game, seats) = (entry.game, entry.game.report.seats)
  if game.confirmer_id is none or game.strike is not none { return 0 }
  stake = scoring.stake_for(game.report.minutes, cap)
  seats.sum(seat => if seat.player_id == player_id {
    scoring.points(seats, stake, seat.place)
  } else {
    0
  })
}

spec fn total_for(outcomes: [Outcome], player_id: Str) -> Int {
  outcomes.sum(outcome => if outcome.player_id == player_id { outcome.points } else { 0 })
}

// Has everyone who has played in a counted game.
pub fn by_player(entries: [Entry], cap: Stake) -> List<PlayerTally> {
  claim every player in result {
    player.tally.points == entries.sum(entry => worth(entry, cap, player.player_id))
  }

  // Nobody who has points is left out, and no point is made or lost on the way to the standings.
  claim every id: Text {
    if entries.sum(entry => worth(entry, cap, id)) != 0 {
      any player in result { player.player_id == id }
    }
  }

  claim result.sum(player => player.tally.points) == 0

  outcomes = all_outcomes(entries, cap)
  groups = outcomes.group_by(outcome => copy outcome.player_id)
  proof sum_by_groups(
    outcomes,
    outcome => copy outcome.player_id,
    groups,
    outcome => outcome.points,
  )
  prove every id, own in groups {
    own.sum(outcome => outcome.points) == total_for(outcomes, id)
  } by {
    filter_sum(outcomes, outcome => outcome.player_id == id, outcome => outcome.points)
  }

  prove every id: Text { groups.has(id) or total_for(outcomes, id) == 0 }
  players =
    groups.map((player_id, own) => PlayerTally { player_id, tally: Tally(own), outcomes: own })
  prove players.map(player => player.tally.points)
    == groups.entry_list().map(group => group.value.sum(outcome => outcome.points))
  prove players.map(player => player.tally.points).sum() == 0
  players
}

fn all_outcomes(entries: [Entry], cap: Stake) -> List<Outcome> {
  claim result.sum(outcome => outcome.points) == 0
  claim every id: Text {
    total_for(result, id) == entries.sum(entry => worth(entry, cap, id))
  }

  var outcomes = List<Outcome>()
  for done, next in entries {
    invariant outcomes.sum(outcome => outcome.points) == 0
    invariant every id: Text {
      total_for(outcomes, id) == entries[..done].sum(entry => worth(entry, cap, id))
    }

    outcomes.append(outcomes_of(next, cap))
  }

  outcomes
}

fn outcomes_of(entry: Entry, cap: Stake) -> List<Outcome> {
  claim result.sum(outcome => outcome.points) == 0
  claim every id: Text { total_for(result, id) == worth(entry, cap, id) }

  if entry.game.status() is not :counted { return [] }
  stake = scoring.stake_for(entry.game.report.minutes, cap)
  proof scoring.adds_up_to_zero(entry.game.report.seats, stake)
  entry.game.report.seats.map(seat => Outcome(entry, stake, seat))
}

fn Outcome.new(entry: Entry, stake: Stake, seat: Seat) -> Outcome {
  report = entry.game.report
  Outcome {
    game_id: entry.id,
    player_id: seat.player_id,
    title: unicode.trim(report.title),
    played_on: report.played_on,
    points: scoring.points(report.seats, stake, seat.place),
    win_parts: scoring.win_parts(report.seats, seat.place),
    expected_parts: scoring.expected_parts(report.seats),
  }
}

fn Tally.new(outcomes: [Outcome]) -> Tally {
  Tally {
    games: outcomes.size,
    points: outcomes.sum(outcome => outcome.points),
    win_parts: outcomes.sum(outcome => outcome.win_parts),
    expected_parts: outcomes.sum(outcome => outcome.expected_parts),
  }
}

// The board game with the most points comes first, and equal ones go by the alphabet.
pub fn PlayerTally.by_title(self) -> List<TitleTally> {
  groups = @outcomes.group_by(outcome => unicode.name_key(outcome.title))
  titles = groups.map((_, plays) => TitleTally { title: plays[0].title, tally: Tally(plays) })
  titles.sorted_by(it => (-it.tally.points, unicode.name_key(it.title)))
}

// The player's total at the end of each of these days, which are in order.
pub fn PlayerTally.running_totals(self, days: [time.Date]) -> List<Int> {
  var by_day = Map<time.Date, Int>(), totals = List<Int>(), total = 0
  for outcome in @outcomes { by_day.get_or_insert(outcome.played_on, 0) += outcome.points }
  for day in days {
    total += by_day.get(day) else 0
    totals.push(total)
  }

  totals
}
