// All that's saved about one season, which is what the lists and the standings are made from.
import ./access { Viewer }
import ./game { Game, Report }
import ./state { Member, Season, State }

pub data Entry { id: Text, game: Game }

// The entries are in the order of their days, and within a day in the order that they were logged.
pub data Ledger { number: Int, season: Season, roster: Map<Text, Member>, entries: List<Entry> }

// With no number, this is the open season.
pub fn Ledger.new(db: State, viewer: Viewer, season: Int?) -> Ledger {
  number = season else access.club(db, viewer).open_season
  var entries = access.game_ids(db, viewer, number)
    .map(id => Entry { id, game: access.game_to_read(db, viewer, id) })
  entries.sort_by(entry => entry.game.report.played_on)
  Ledger {
    number,
    season: access.season(db, viewer, number),
    roster: access.roster(db, viewer),
    entries,
  }
}

pub fn Ledger.name_of(self, member_id: Str) -> Text {
  @roster.get(member_id)?.name else panic("a member's row is never removed")
}

pub fn Ledger.is_open(self) -> Bool { @season.ended_at is none }

pub fn Ledger.counted(self) -> List<Report> {
  @entries.filter_map(entry => if entry.game.status() is :counted {
    some(copy entry.game.report)
  } else {
    none
  })
}
