// All that's saved about one season, which is what the lists and the standings are made from.
import ../share/names { Title }
import ./access { Viewer }
import ./game { Game, Report }
import ./state { Guest, Member, Season, State }
import ./titles { Titles }

// `title` is what the board game is called after the season's fixes.
pub data Entry { id: Text, title: Title, game: Game }

// The entries are in the order of their days, and within a day in the order that they were logged.
pub data Ledger {
  number: Int,
  season: Season,
  roster: Map<Text, Member>,
  guests: Map<Text, Guest>,
  titles: Titles,
  open_titles: Titles,  // the open season's, which are what a new fix starts from
  entries: List<Entry>,
}

// The ledger has that season as it's saved, each of its games once, and nothing else. It knows just
// who the club's guests are.
pub spec fn Ledger.is_from(self, db: State, club_id: Str, season: Int?) -> Bool {
  opaque

  (season == @number or (season is none and db.saved_club(club_id)?.open_season == @number))
    and db.saved_season(club_id, @number) == @season
    and (every id: Text { @is_guest(id) == db.has_guest(club_id, id) })
    and (every entry in @entries { db.saved_game(club_id, entry.id) == entry.game })
    and (every i in 0..@entries.size {
      every j in 0..i { @entries[i].id != @entries[j].id }
    })
    and every id: Text {
      @entries.any(entry => entry.id == id) == (db.saved_game(club_id, id)?.season == @number)
    }
}

// With no number, this is the open season.
pub fn Ledger.new(db: State, viewer: Viewer, season: Int?) -> Ledger {
  claim if succeeds { result.is_from(db, viewer.club_id(), season) }

  open = access.club(db, viewer).open_season
  number = season else open
  saved = access.season(db, viewer, number)
  titles = Titles(saved.fixes)
  var entries = access.game_ids(db, viewer, number).map(id => {
    game = access.game_to_read(db, viewer, id)
    Entry { id, title: titles.for_spelling(game.report.title), game }
  })

  entries.sort_by(entry => entry.game.report.played_on)
  Ledger {
    number,
    season: saved,
    roster: access.roster(db, viewer),
    guests: access.guests(db, viewer),
    titles,
    open_titles: if number == open {
      titles
    } else {
      Titles(access.season(db, viewer, open).fixes)
    },
    entries,
  }
}

pub fn Ledger.name_of(self, id: Str) -> Text {
  if @guests.get(id) is some(guest) { return guest.name }
  @roster.get(id)?.name else panic("no member's or guest's row is ever removed")
}

pub fn Ledger.is_guest(self, id: Str) -> Bool { @guests.has(id) }

pub fn Ledger.is_open(self) -> Bool { @season.ended_at is none }

pub fn Ledger.counted(self) -> List<Report> {
  @entries.filter_map(entry => if entry.game.status() is :counted {
    some(copy entry.game.report)
  } else {
    none
  })
}
