// One player's season.
import fields
import server/backend { User }
import ../share/scoring
import ./access
import ./ledger { Ledger }
import ./standings { Standing, Standings, TitleTally }
import ./state { State }
import ./tallies

pub type Outcome = tallies.Outcome

// How often the player finished ahead of one opponent, and what they won from them.
pub data Rivalry {
  id: Text,
  name: Text,
  ahead: Int = 0,
  tied: Int = 0,
  behind: Int = 0,
  points: Int = 0,
}

pub Rivalry is fields.Fields

pub data Record {
  standing: Standing,
  titles: List<TitleTally>,
  rivalries: List<Rivalry>,
  biggest_win: Outcome?,
  biggest_loss: Outcome?,
}

// `record` is none if they have no counted game in this season.
pub data Profile { name: Text, season_name: Text, record: Record? }

export query profile(user: User, db: State, club_id: Text, id: Text, season: Int?) -> Profile {
  viewer = access.member(db, user.id, club_id)
  ledger = Ledger(db, viewer, season)
  Profile {
    name: access.person(db, viewer, id).name,
    season_name: ledger.season.name,
    record: record_of(ledger, id),
  }
}

fn record_of(ledger: Ledger, id: Str) -> Record? {
  everyone = tallies.by_player(ledger.entries, ledger.season.cap)
  player = try everyone.first_where(it => it.player_id == id)
  Record {
    standing: try Standings(ledger).rows.first_where(row => row.id == id),
    titles: player.by_title(),
    rivalries: rivalries(ledger, id),
    biggest_win: player.outcomes.filter(it => it.points > 0).max_by(it => it.points),
    biggest_loss: player.outcomes.filter(it => it.points < 0).min_by(it => it.points),
  }
}

// The opponent from whom they've won the most comes first.
fn rivalries(ledger: Ledger, id: Str) -> List<Rivalry> {
  var by_id = Map<Text, Rivalry>()
  for report in ledger.counted() {
    mine = report.seats.first_where(seat => seat.player_id == id) else continue
    stake = scoring.stake_for(report.minutes, ledger.season.cap)
    for theirs in report.seats {
      other_id = theirs.player_id
      if other_id == id { continue }
      edit rivalry =
        by_id.get_or_insert(other_id, Rivalry { id: other_id, name: ledger.name_of(other_id) })
      rivalry.add(scoring.exchange(stake, mine.place, theirs.place))
    }
  }

  by_id.values().sorted_by(rivalry => (-rivalry.points, copy rivalry.name))
}

fn Rivalry.add(edit self, won: Int) {
  @points += won
  if won > 0 { @ahead += 1 } else if won < 0 { @behind += 1 } else { @tied += 1 }
}
