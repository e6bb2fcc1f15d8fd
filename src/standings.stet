// A season's standings table.
part proofs/standings

import time
import server/backend { User }
import ../share/names
import ../share/scoring { parts_per_win, Stake }
import ./access
import ./ledger { Entry, Ledger }
import ./state { State }
import ./tallies { Figure, PlayerTally }

pub type Tally = tallies.Tally
pub type TitleTally = tallies.TitleTally

pub data Standing {
  key id: Text,
  name: Text,
  rank: Int?,  // none for a guest
  tally: Tally,
  best: TitleTally?,
  worst: TitleTally?,
  running_totals: List<Int>,  // one for each of the table's days, or none for a guest
}

pub data Standings {
  number: Int,
  season_name: Text,
  cap: Stake,
  is_open: Bool,
  game_count: Int,
  disputed_count: Int,
  minutes: Int,
  days: List<time.Date>,  // those on which a counted game was played
  rows: List<Standing>,
}

// With no season, this gives the open one's.
export query of_season(user: User, db: State, club_id: Text, season: Int?) -> Standings {
  claim if succeeds {
    any ledger: Ledger {
      ledger.is_from(db, club_id, season) and result == Standings(ledger)
    }
  }

  Standings(Ledger(db, access.member(db, user.id, club_id), season))
}

// A player's total by the rules, under the season's own cap.
pub spec fn total(ledger: Ledger, id: Str, figure: Figure) -> Int {
  tallies.season_total(ledger.entries, ledger.season.cap, id, figure)
}

pub spec fn has_played(ledger: Ledger, id: Str) -> Bool { total(ledger, id, :games) > 0 }

spec fn is_ranked_among(ledger: Ledger, rows: [Standing], row: Standing) -> Bool {
  opaque

  rank = row.rank else return ledger.is_guest(row.id)
  not ledger.is_guest(row.id)
    and rank
      == 1 + rows.count(it => not ledger.is_guest(it.id) and it.tally.points > row.tally.points)
}

spec fn may_be_above(ledger: Ledger, upper: Standing, lower: Standing) -> Bool {
  opaque

  if ledger.is_guest(upper.id) != ledger.is_guest(lower.id) { return ledger.is_guest(lower.id) }
  upper.tally.points >= lower.tally.points
}

pub fn Standings.new(ledger: Ledger) -> Standings {
  claim result.cap == ledger.season.cap
  claim every id: Text {
    result.rows.count(row => row.id == id) == Int(has_played(ledger, id))
  }

  claim every figure: Figure {
    every row in result.rows { row.tally.amount(figure) == total(ledger, row.id, figure) }
  }

  // Ranks go by members' points alone. The rows go by points too, with the guests below the
  // members.
  claim every row in result.rows { is_ranked_among(ledger, result.rows, row) }
  claim every at in 1..result.rows.size {
    may_be_above(ledger, result.rows[at - 1], result.rows[at])
  }

  // What one player gains, the others lose, both in points and in wins beyond those expected.
  claim result.rows.sum(row => row.tally.points) == 0
  claim result.rows.sum(row => row.tally.win_parts) == result.game_count * parts_per_win
  claim result.rows.sum(row => row.tally.expected_parts) == result.game_count * parts_per_win

  counted = ledger.counted()
  days = Set.of(counted.map(report => report.played_on)).into_list()
  players = tallies.by_player(ledger.entries, ledger.season.cap)
  rows = players.map(player => Standing(ledger, player, players, days))
  spec unsorted = rows
  ranked = rows.sorted_by(row => (row.rank is none, -row.tally.points, names.sorting_key(row.name)))
  proof rows_match_players(ledger, players, unsorted, ranked)
  proof counted_games_give_the_wins(ledger.entries)
  prove counted.size == ledger.entries.count(entry => tallies.counts(entry.game))
  prove players.sum(player => player.tally.amount(:wins)) == counted.size * parts_per_win
  prove players.sum(player => player.tally.amount(:expected_wins)) == counted.size * parts_per_win
  Standings {
    number: ledger.number,
    season_name: ledger.season.name,
    cap: ledger.season.cap,
    is_open: ledger.is_open(),
    game_count: counted.size,
    disputed_count: ledger.entries.count(entry => entry.game.is_disputed()),
    minutes: counted.sum(report => Int(report.minutes)),
    days,
    rows: ranked,
  }
}

fn Standing.new(
  ledger: Ledger,
  player: PlayerTally,
  everyone: [PlayerTally],
  days: [time.Date],
) -> Standing {
  claim result.id == player.player_id and result.tally == player.tally
  claim (result.rank is none) == ledger.is_guest(player.player_id)
  claim if result.rank is some(rank) {
    rank
      == 1 + everyone.count(
        it => not ledger.is_guest(it.player_id) and it.tally.points > player.tally.points
      )
  }

  is_guest = ledger.is_guest(player.player_id)
  titles = player.by_title()
  Standing {
    id: player.player_id,
    name: ledger.name_of(player.player_id),
    rank: if is_guest {
      none
    } else {
      some(1 + members_ahead(ledger, everyone, player.tally.points))
    },
    tally: player.tally,
    best: titles.first_where(title => title.tally.points > 0),
    worst: titles.filter(title => title.tally.points < 0).min_by(title => title.tally.points),
    running_totals: if is_guest { [] } else { player.running_totals(days) },
  }
}

fn members_ahead(ledger: Ledger, everyone: [PlayerTally], points: Int) -> Size {
  everyone.count(other => other.tally.points > points and not ledger.is_guest(other.player_id))
}

// Those who share first place.
pub fn Standings.leaders(self) -> List<Standing> { @rows.filter(row => row.rank == 1) }

pub fn Standings.leader_names(self) -> List<Text> { @leaders().map(row => copy row.name) }

spec fn is_contender(ledger: Ledger, id: Str) -> Bool {
  has_played(ledger, id) and not ledger.is_guest(id)
}

pub spec fn has_most_points(ledger: Ledger, id: Str) -> Bool {
  opaque

  is_contender(ledger, id) and every other: Text {
    total(ledger, other, :points) <= total(ledger, id, :points) or not is_contender(ledger, other)
  }
}

// Those who would be crowned if the season ended now.
pub fn champion_ids(ledger: Ledger) -> List<Text> {
  claim every id: Text { result.has(id) == has_most_points(ledger, id) }
  claim every id in result { not ledger.is_guest(id) }

  table = Standings(ledger)
  prove every id: Text {
    (any row in table.rows { row.id == id and row.rank == 1 }) == has_most_points(ledger, id)
  } by {
    first_place_has_most_points(ledger, table.rows, id)
  }

  table.leaders().map(leader => copy leader.id)
}
