// One player's season.
part proofs/players

import fields
import server/backend { User }
import ../share/scoring { Place, Stake }
import ./access
import ./game { Game }
import ./ledger { Ledger }
import ./standings { Standing, Standings, TitleTally }
import ./state { State }
import ./tallies { Figure }

pub type Outcome = tallies.Outcome

// How often the player finished ahead of one opponent, and what they won from them.
pub data Rivalry {
  id: Text,
  name: Text,
  is_guest: Bool,
  ahead: Int = 0,
  tied: Int = 0,
  behind: Int = 0,
  points: Int = 0,
}

pub Rivalry is fields.Fields

pub data Record {
  standing: Standing,
  titles: List<TitleTally>,
  rivalries: List<Rivalry>,
  biggest_win: Outcome?,
  biggest_loss: Outcome?,
}

// The player's page has their total from the standings, and their head-to-head points add up to it.
spec fn Record.agrees_with(self, ledger: Ledger, id: Str) -> Bool {
  (every figure: Figure {
    @standing.tally.amount(figure) == standings.total(ledger, id, figure)
  }) and @rivalries.sum(rivalry => rivalry.points) == @standing.tally.points
}

// `record` is none if they have no counted game in this season.
pub data Profile { name: Text, is_guest: Bool, season_name: Text, record: Record? }

export query profile(user: User, db: State, club_id: Text, id: Text, season: Int?) -> Profile {
  claim if succeeds {
    any saved: Ledger {
      saved.is_from(db, club_id, season) and match result.record {
        some(record) => record.agrees_with(saved, id)
        none => not standings.has_played(saved, id)
      }
    }
  }

  viewer = access.member(db, user.id, club_id)
  ledger = Ledger(db, viewer, season)
  Profile {
    name: access.name_of(db, viewer, id),
    is_guest: ledger.is_guest(id),
    season_name: ledger.season.name,
    record: record_of(ledger, id),
  }
}

fn record_of(ledger: Ledger, id: Str) -> Record? {
  claim (result is not none) == standings.has_played(ledger, id)
  claim if result is some(record) { record.agrees_with(ledger, id) }

  everyone = tallies.by_player(ledger.entries, ledger.season.cap)
  player = try everyone.first_where(it => it.player_id == id)
  Record {
    standing: try Standings(ledger).rows.first_where(row => row.id == id),
    titles: player.by_title(),
    rivalries: rivalries(ledger, id),
    biggest_win: player.outcomes.filter(it => it.points > 0).max_by(it => it.points),
    biggest_loss: player.outcomes.filter(it => it.points < 0).min_by(it => it.points),
  }
}

// ## Head to head

type Column = ahead | tied | behind | points

spec fn Rivalry.amount(self, column: Column) -> Int {
  match column {
    :ahead => @ahead
    :tied => @tied
    :behind => @behind
    :points => @points
  }
}

spec fn duel(stake: Stake, mine: Place, theirs: Place, column: Column) -> Int {
  match column {
    :ahead => Int(mine < theirs)
    :tied => Int(mine == theirs)
    :behind => Int(mine > theirs)
    :points => scoring.exchange(stake, mine, theirs)
  }
}

// What the rules say that a game adds to a player's record against one rival.
spec fn worth_against(game: Game, cap: Stake, id: Str, rival_id: Str, column: Column) -> Int {
  if not tallies.counts(game) or rival_id == id { return 0 }
  mine = game.report.seats.first_where(seat => seat.player_id == id) else return 0
  stake = scoring.stake_for(game.report.minutes, cap)
  game.report.seats.sum(theirs => {
    if theirs.player_id == rival_id { duel(stake, mine.place, theirs.place, column) } else { 0 }
  })
}

// The opponent from whom they've won the most comes first.
fn rivalries(ledger: Ledger, id: Str) -> List<Rivalry> {
  claim every rivalry in result {
    every column: Column {
      rivalry.amount(column) == ledger.entries.sum(
        entry => worth_against(entry.game, ledger.season.cap, id, rivalry.id, column)
      )
    }
  }

  claim result.sum(rivalry => rivalry.points) == standings.total(ledger, id, :points)

  var by_id = Map<Text, Rivalry>()
  for done, next in ledger.entries {
    invariant by_id.values().sum(it => it.points)
      == tallies.season_total(ledger.entries[..done], ledger.season.cap, id, :points)
    invariant every rival_id: Text {
      every column: Column {
        recorded(by_id, rival_id, column) == ledger.entries[..done].sum(
          entry => worth_against(entry.game, ledger.season.cap, id, rival_id, column)
        )
      }
    }

    add_game(edit by_id, ledger, next.game, id)
  }

  by_id.values().sorted_by(rivalry => (-rivalry.points, copy rivalry.name))
}

spec fn recorded(by_id: Map<Text, Rivalry>, rival_id: Str, column: Column) -> Int {
  if by_id.get(rival_id) is some(rivalry) { rivalry.amount(column) } else { 0 }
}

fn add_game(edit by_id: Map<Text, Rivalry>, ledger: Ledger, game: Game, id: Str) {
  proved require every rival_id, rivalry in by_id { rivalry.id == rival_id }
  claim every rival_id, rivalry in by_id { rivalry.id == rival_id }
  claim by_id.values().sum(it => it.points)
    == (old by_id).values().sum(it => it.points)
      + tallies.worth(game, ledger.season.cap, id, :points)
  claim every rival_id: Text {
    every column: Column {
      recorded(by_id, rival_id, column)
        == recorded(old by_id, rival_id, column)
          + worth_against(game, ledger.season.cap, id, rival_id, column)
    }
  }

  if game.status() is not :counted { return }
  seats = game.report.seats
  proof one_seat_is_worth(game, ledger.season.cap, id)
  mine = seats.first_where(seat => seat.player_id == id) else return
  stake = scoring.stake_for(game.report.minutes, ledger.season.cap)
  for done, theirs in seats {
    invariant every rival_id, it in by_id { it.id == rival_id }
    invariant by_id.values().sum(it => it.points)
      == (old by_id).values().sum(it => it.points)
        + seats[..done].sum(seat => scoring.exchange(stake, mine.place, seat.place))
    invariant every rival_id: Text {
      every column: Column {
        recorded(by_id, rival_id, column)
          == recorded(old by_id, rival_id, column)
            + if rival_id == id {
              0
            } else {
              seats[..done].sum(seat => if seat.player_id == rival_id {
                duel(stake, mine.place, seat.place, column)
              } else {
                0
              })
            }
      }
    }

    other_id = theirs.player_id
    if other_id == id { continue }
    edit rivalry = by_id.get_or_insert(other_id, Rivalry {
      id: other_id,
      name: ledger.name_of(other_id),
      is_guest: ledger.is_guest(other_id),
    })

    rivalry.add(scoring.exchange(stake, mine.place, theirs.place))
  }
}

fn Rivalry.add(edit self, won: Int) {
  @points += won
  if won > 0 { @ahead += 1 } else if won < 0 { @behind += 1 } else { @tied += 1 }
}
