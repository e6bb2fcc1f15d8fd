// A club's games, as the page shows them.
import text_search
import unicode
import server/backend { User }
import ../share/names { Title }
import ../share/paging { Page }
import ../share/scoring { Minutes, Place, Stake }
import ./access { Viewer }
import ./duplicates
import ./game { Game }
import ./ledger { Entry, Ledger }
import ./new_results
import ./permissions
import ./reporting { Basis, Report }
import ./state { State }
import ./tallies

pub type Status = game.Status
pub type GameAction = permissions.GameAction

pub data Finisher { key id: Text, name: Text, is_guest: Bool, place: Place, rank: Int, points: Int }
pub data StrikeNote { author: Text, reason: Text }
pub data ObjectionNote { author: Text, reason: Text, is_marked: Bool }

pub data GameView {
  key id: Text,
  title: Title,      // after the season's fixes
  logged_as: Text?,  // what its reporter typed, if a fix has changed that
  report: Report,
  status: Status,
  is_season_open: Bool,
  stake: Stake,
  finishers: List<Finisher>,
  reporter: Text,
  confirmer: Text?,
  objections: List<ObjectionNote>,
  strike: StrikeNote?,
  may_be_duplicate: Bool,
  allowed: List<GameAction>,
  title_to_fix: Title?,  // for a host, what the board game is called in the open season
  basis: Basis,
}

// The card has the game's players, and if it says that the game counts, it gives each of them just
// what the game adds to their total in the standings.
spec fn GameView.agrees_with(self, saved: Game, cap: Stake) -> Bool {
  (@status is :counted) == tallies.counts(saved)
    and is_permutation(@finishers.map(it => it.id), saved.report.seats.map(seat => seat.player_id))
    and @finishers.sum(it => it.points) == 0
    and (@status is not :counted or every id: Text {
      @finishers.sum(it => if it.id == id { it.points } else { 0 })
        == tallies.worth(saved, cap, id, :points)
    })
}

// People confirm a game by its card, so even one that doesn't count yet has to show the saved
// result, which is also the one that its buttons send.
spec fn GameView.shows(self, report: Report, cap: Stake) -> Bool {
  @report == report
    and @basis.report == report
    and @stake == scoring.stake_for(report.minutes, cap)
    and every finisher in @finishers { finisher.is_seated_in(report, @stake) }
}

spec fn Finisher.is_seated_in(self, report: Report, stake: Stake) -> Bool {
  (any seat in report.seats { seat.player_id == @id and seat.place == @place })
    and @rank == scoring.rank(report.seats, @place)
    and @points == scoring.points(report.seats, stake, @place)
}

spec fn GameView.is_from(self, db: State, club_id: Str) -> Bool {
  db.saved_game(club_id, @id) is some(saved)
    and db.saved_season(club_id, saved.season) is some(season)
    and @agrees_with(saved, season.cap)
    and @shows(saved.report, season.cap)
}

pub type Filter = everything | mine | new | waiting | disputed

pub data GamePage { games: List<GameView>, page: Size, page_count: Size }

// `more_count` is how many are waiting behind these.
pub data ToDo { games: List<GameView>, more_count: Size, new_result_count: Size }

// What the form for a game needs to know. `minutes` is how long each game took last time.
pub data ShelfGame { title: Title, minutes: Minutes }
pub data Shelf { cap: Stake, games: List<ShelfGame> }

const page_size = 12
const shelf_size = 500

export query one(user: User, db: State, club_id: Text, id: Text) -> GameView {
  claim if succeeds { result.id == id and result.is_from(db, club_id) }

  viewer = access.member(db, user.id, club_id)
  saved = access.game_to_read(db, viewer, id)
  describe(db, Ledger(db, viewer, saved.season), viewer, id, saved)
}

// Gives the newest first. `search` is part of a title, and a page past the end gives the last one.
export query list(
  user: User,
  db: State,
  club_id: Text,
  season: Int?,
  filter: Filter,
  search: Text,
  page: Int,
) -> GamePage {
  claim if succeeds {
    every card in result.games { card.is_from(db, club_id) }
  }

  claim if succeeds and filter is :new {
    every card in result.games { new_results.is_new_for(db, club_id, user.id, card.id) }
  }

  viewer = access.member(db, user.id, club_id)
  ledger = Ledger(db, viewer, season)
  wanted = text_search.fold(search)
  found = ledger.entries.reversed().filter(entry => {
    passes(db, ledger, viewer, entry, filter) and text_search.fold(entry.title).contains(wanted)
  })

  paged = Page(found.size, page_size, page)
  shown = found[paged.start..paged.end]
  GamePage {
    games: shown.map(entry => describe(db, ledger, viewer, entry.id, entry.game)),
    page: paged.number,
    page_count: paged.page_count,
  }
}

fn passes(db: State, ledger: Ledger, viewer: Viewer, entry: Entry, filter: Filter) -> Bool {
  match filter {
    :everything => true
    :mine => entry.game.report.is_seated(viewer.id)
    :new => new_results.is_new(db, ledger, viewer, entry)
    :waiting => entry.game.status() is :waiting
    :disputed => entry.game.is_disputed()
  }
}

// The games that the user can confirm, and those of their own that someone has objected to since
// the last correction. It gives a page of them, with the oldest first.
export query to_do(user: User, db: State, club_id: Text) -> ToDo {
  claim if succeeds {
    every card in result.games { card.is_from(db, club_id) }
  }

  claim if succeeds {
    any open: Ledger {
      open.is_from(db, club_id, none)
        and result.new_result_count
          == open.entries.count(entry => new_results.is_new_for(db, club_id, user.id, entry.id))
    }
  }

  viewer = access.member(db, user.id, club_id)
  ledger = Ledger(db, viewer, none)
  waiting = waiting_on(ledger, viewer)
  shown = waiting[..min(page_size, waiting.size)]
  ToDo {
    games: shown.map(entry => describe(db, ledger, viewer, entry.id, entry.game)),
    more_count: waiting.size - shown.size,
    new_result_count: new_results.count(db, ledger, viewer),
  }
}

pub fn waiting_on(ledger: Ledger, viewer: Viewer) -> List<Entry> {
  ledger.entries.filter(entry => {
    viewer.may(entry.game, :confirm)
      or (viewer.may(entry.game, :correct) and entry.game.objections.any(it => not it.is_marked))
  })
}

// The board games of this season and the last, with the most recently played first. They're for a
// new game, so they all go by the open season's fixes.
export query shelf(user: User, db: State, club_id: Text) -> Shelf {
  viewer = access.member(db, user.id, club_id)
  ledger = Ledger(db, viewer, none)
  var recent = ledger.entries.reversed(), by_title = Map<Text, ShelfGame>()
  if ledger.number > 1 {
    recent.append(Ledger(db, viewer, ledger.number - 1).entries.reversed())
  }

  for entry in recent {
    if by_title.size == shelf_size { break }
    report = entry.game.report
    title = ledger.titles.for_spelling(report.title)
    _ = by_title.get_or_insert(names.board_game_key(title), ShelfGame {
      title,
      minutes: report.minutes,
    })
  }

  Shelf { cap: ledger.season.cap, games: by_title.values() }
}

fn describe(db: State, ledger: Ledger, viewer: Viewer, id: Str, saved: Game) -> GameView {
  claim result.id == id and result.agrees_with(saved, ledger.season.cap)
  claim result.shows(saved.report, ledger.season.cap)

  stake = scoring.stake_for(saved.report.minutes, ledger.season.cap)
  title = ledger.titles.for_spelling(saved.report.title)
  typed = unicode.trim(saved.report.title)
  GameView {
    id,
    title,
    logged_as: if typed != unicode.trim(title) { some(Text(typed)) } else { none },
    report: saved.report,
    status: saved.status(),
    is_season_open: ledger.is_open(),
    stake,
    finishers: finishers(ledger, saved.report, stake),
    reporter: ledger.name_of(saved.reporter_id),
    confirmer: saved.confirmer_id.map(confirmer_id => ledger.name_of(confirmer_id)),
    objections: saved.objections.map(it => ObjectionNote {
      author: ledger.name_of(it.author_id),
      reason: it.reason,
      is_marked: it.is_marked,
    }),
    strike: saved.strike.map(it => StrikeNote {
      author: ledger.name_of(it.author_id),
      reason: it.reason,
    }),
    may_be_duplicate: saved.status() is :waiting
      and duplicates.is_logged_twice(db, viewer, ledger.titles, id, saved.report),
    allowed: GameAction.all.filter(action => ledger.is_open() and viewer.may(saved, action)),
    title_to_fix: if viewer.is_host() {
      some(ledger.open_titles.for_spelling(saved.report.title))
    } else {
      none
    },
    basis: viewer.basis(saved),
  }
}

fn finishers(ledger: Ledger, report: Report, stake: Stake) -> List<Finisher> {
  claim is_permutation(result.map(it => it.id), report.seats.map(seat => seat.player_id))
  claim every finisher in result { finisher.is_seated_in(report, stake) }
  claim result.sum(it => it.points) == 0
  claim every id: Text {
    result.sum(it => if it.id == id { it.points } else { 0 }) == report.seats.sum(seat => {
      if seat.player_id == id { scoring.points(report.seats, stake, seat.place) } else { 0 }
    })
  }

  proof scoring.adds_up_to_zero(report.seats, stake)
  in_order = report.seats.sorted_by(seat => seat.place)
  proof permutation_map(in_order, report.seats, seat => seat.player_id)
  in_order.map(seat => Finisher {
    id: seat.player_id,
    name: ledger.name_of(seat.player_id),
    is_guest: ledger.is_guest(seat.player_id),
    place: seat.place,
    rank: scoring.rank(report.seats, seat.place),
    points: scoring.points(report.seats, stake, seat.place),
  })
}
