// A season's standings table.
part proofs/standings

import time
import unicode
import server/backend { User }
import ../share/scoring { parts_per_win, Stake }
import ./access
import ./ledger { Entry, Ledger }
import ./state { State }
import ./tallies { Figure, PlayerTally }

pub type Tally = tallies.Tally
pub type TitleTally = tallies.TitleTally

pub data Standing {
  key id: Text,
  name: Text,
  rank: Int,
  tally: Tally,
  best: TitleTally?,
  worst: TitleTally?,
  running_totals: List<Int>,  // one for each of the table's days
}

pub data Standings {
  number: Int,
  season_name: Text,
  cap: Stake,
  is_open: Bool,
  game_count: Int,
  disputed_count: Int,
  minutes: Int,
  days: List<time.Date>,  // those on which a counted game was played
  rows: List<Standing>,
}

// With no season, this gives the open one's.
export query of_season(user: User, db: State, club_id: Text, season: Int?) -> Standings {
  claim if succeeds {
    any ledger: Ledger {
      ledger.is_from(db, club_id, season) and result == Standings(ledger)
    }
  }

  Standings(Ledger(db, access.member(db, user.id, club_id), season))
}

// A player's total by the rules, under the season's own cap.
pub spec fn total(ledger: Ledger, id: Str, figure: Figure) -> Int {
  tallies.season_total(ledger.entries, ledger.season.cap, id, figure)
}

pub spec fn has_played(ledger: Ledger, id: Str) -> Bool { total(ledger, id, :games) > 0 }

pub fn Standings.new(ledger: Ledger) -> Standings {
  claim result.cap == ledger.season.cap
  claim every id: Text {
    result.rows.count(row => row.id == id) == Int(has_played(ledger, id))
  }

  claim every figure: Figure {
    every row in result.rows { row.tally.amount(figure) == total(ledger, row.id, figure) }
  }

  // Ranks go by points alone, and so do the rows.
  claim every row in result.rows {
    row.rank == 1 + result.rows.count(other => other.tally.points > row.tally.points)
  }

  claim every at in 1..result.rows.size {
    result.rows[at - 1].tally.points >= result.rows[at].tally.points
  }

  // What one player gains, the others lose, both in points and in wins beyond those expected.
  claim result.rows.sum(row => row.tally.points) == 0
  claim result.rows.sum(row => row.tally.win_parts) == result.game_count * parts_per_win
  claim result.rows.sum(row => row.tally.expected_parts) == result.game_count * parts_per_win

  counted = ledger.counted()
  days = Set.of(counted.map(report => report.played_on)).into_list()
  players = tallies.by_player(ledger.entries, ledger.season.cap)
  rows = players.map(player => Standing(player, ledger.name_of(player.player_id), players, days))
  spec unsorted = rows
  ranked = rows.sorted_by(row => (row.rank, unicode.name_key(row.name)))
  proof rows_match_players(players, unsorted, ranked)
  proof ranks_follow_points(ranked)
  proof counted_games_give_the_wins(ledger.entries)
  prove counted.size == ledger.entries.count(entry => tallies.counts(entry.game))
  prove every at in 1..ranked.size { ranked[at - 1].rank <= ranked[at].rank }
  prove players.sum(player => player.tally.amount(:wins)) == counted.size * parts_per_win
  prove players.sum(player => player.tally.amount(:expected_wins)) == counted.size * parts_per_win
  Standings {
    number: ledger.number,
    season_name: ledger.season.name,
    cap: ledger.season.cap,
    is_open: ledger.is_open(),
    game_count: counted.size,
    disputed_count: ledger.entries.count(entry => entry.game.is_disputed()),
    minutes: counted.sum(report => Int(report.minutes)),
    days,
    rows: ranked,
  }
}

fn Standing.new(
  player: PlayerTally,
  name: Str,
  everyone: [PlayerTally],
  days: [time.Date],
) -> Standing {
  claim result.id == player.player_id and result.tally == player.tally
  claim result.rank == 1 + everyone.count(other => other.tally.points > player.tally.points)

  titles = player.by_title()
  Standing {
    id: player.player_id,
    name,
    rank: 1 + everyone.count(other => other.tally.points > player.tally.points),
    tally: player.tally,
    best: titles.first_where(title => title.tally.points > 0),
    worst: titles.filter(title => title.tally.points < 0).min_by(title => title.tally.points),
    running_totals: player.running_totals(days),
  }
}

// Those who share first place.
pub fn Standings.leaders(self) -> List<Standing> { @rows.filter(row => row.rank == 1) }

pub fn Standings.leader_names(self) -> List<Text> { @leaders().map(row => copy row.name) }

pub spec fn has_most_points(ledger: Ledger, id: Str) -> Bool {
  has_played(ledger, id) and every other: Text {
    total(ledger, other, :points) <= total(ledger, id, :points) or not has_played(ledger, other)
  }
}

// Those who would be crowned if the season ended now.
pub fn champion_ids(ledger: Ledger) -> List<Text> {
  claim every id: Text { result.has(id) == has_most_points(ledger, id) }

  table = Standings(ledger)
  prove every id: Text {
    (any row in table.rows { row.id == id and row.rank == 1 }) == has_most_points(ledger, id)
  } by {
    first_place_has_most_points(ledger, table.rows, id)
  }

  table.leaders().map(leader => copy leader.id)
}
