// A season's standings table.
import time
import unicode
import server/backend { User }
import ../share/scoring { Stake }
import ./access
import ./ledger { Ledger }
import ./state { State }
import ./tallies { PlayerTally }

pub type Tally = tallies.Tally
pub type TitleTally = tallies.TitleTally

pub data Standing {
  key id: Text,
  name: Text,
  rank: Int,
  tally: Tally,
  best: TitleTally?,
  worst: TitleTally?,
  running_totals: List<Int>,  // one for each of the table's days
}

pub data Standings {
  number: Int,
  season_name: Text,
  cap: Stake,
  is_open: Bool,
  game_count: Int,
  disputed_count: Int,
  minutes: Int,
  days: List<time.Date>,  // those on which a counted game was played
  rows: List<Standing>,
}

// With no season, this gives the open one's.
export query of_season(user: User, db: State, club_id: Text, season: Int?) -> Standings {
  Standings(Ledger(db, access.member(db, user.id, club_id), season))
}

pub fn Standings.new(ledger: Ledger) -> Standings {
  counted = ledger.counted()
  days = Set.of(counted.map(report => report.played_on)).into_list()
  players = tallies.by_player(ledger.entries, ledger.season.cap)
  rows = players.map(player => Standing(player, ledger.name_of(player.player_id), players, days))
  Standings {
    number: ledger.number,
    season_name: ledger.season.name,
    cap: ledger.season.cap,
    is_open: ledger.is_open(),
    game_count: counted.size,
    disputed_count: ledger.entries.count(entry => entry.game.is_disputed()),
    minutes: counted.sum(report => Int(report.minutes)),
    days,
    rows: rows.sorted_by(row => (row.rank, unicode.name_key(row.name))),
  }
}

fn Standing.new(
  player: PlayerTally,
  name: Str,
  everyone: [PlayerTally],
  days: [time.Date],
) -> Standing {
  titles = player.by_title()
  Standing {
    id: player.player_id,
    name,
    rank: 1 + everyone.count(other => other.tally.points > player.tally.points),
    tally: player.tally,
    best: titles.first_where(title => title.tally.points > 0),
    worst: titles.filter(title => title.tally.points < 0).min_by(title => title.tally.points),
    running_totals: player.running_totals(days),
  }
}

// Those who share first place.
pub fn Standings.leaders(self) -> List<Standing> { @rows.filter(row => row.rank == 1) }

pub fn Standings.leader_names(self) -> List<Text> { @leaders().map(row => copy row.name) }
