// How a host fixes a board game's spelling, or undoes a fix. The open season has the club's fixes.
import calls { Edit, Seen }
import server/backend { Tx, User }
import ../share/names { Title }
import ../share/paging { Page }
import ./access
import ./state { Fix, State }
import ./titles { Titles }

// What a host decides on in undoing a fix. A club's fixes are numbered from 1.
pub data Renaming { number: Int, from: Title, to: Title }

pub data FixNote { renaming: Renaming, host_name: Text, at: Moment, may_undo: Bool }
pub data FixPage { fixes: List<FixNote>, page: Size, page_count: Size }

const page_size = 12

// Gives the newest first, and a page past the end gives the last one.
export query list(user: User, db: State, club_id: Text, page: Int) -> FixPage {
  viewer = access.member(db, user.id, club_id)
  fixes = access.season(db, viewer, access.club(db, viewer).open_season).fixes
  paged = Page(fixes.size, page_size, page)
  notes = List.filled_by(paged.end - paged.start, i => {
    number = fixes.size - paged.start - i
    fix = fixes[number - 1]
    FixNote {
      renaming: Renaming { number, from: fix.from, to: fix.to },
      host_name: access.person(db, viewer, fix.host_id).name,
      at: fix.at,
      may_undo: viewer.is_host() and number == fixes.size,
    }
  })

  FixPage { fixes: notes, page: paged.number, page_count: paged.page_count }
}

// Gives a new title to the board game that was played in this game, which may be in any season.
export mutation add(
  edit db: State,
  edit tx: Tx,
  club_id: Text,
  id: Text,
  title: Edit<Title>,
) -> Title {
  host = access.host(db, tx.user_id, club_id)
  number = access.club(db, host).open_season
  var season = access.season_to_change(db, host, number)
  titles = Titles(season.fixes)
  from = titles.for_spelling(access.game_to_read(db, host, id).report.title)
  to = title.over(from)
  names.check_title(to)

  sent_to = titles.for_spelling(to)
  if names.board_game_key(sent_to) != names.board_game_key(to) {
    fail calls.invalid("A fix has already changed that spelling to “{sent_to}”.")
  }

  season.fixes.push(Fix { host_id: tx.user_id, at: tx.now, from, to })
  db.save_season(club_id, number, season)
  to
}

// This is refused unless the fix that the host was shown is still the latest.
export mutation undo(edit db: State, edit tx: Tx, club_id: Text, seen: Seen<Renaming>) {
  host = access.host(db, tx.user_id, club_id)
  number = access.club(db, host).open_season
  var season = access.season_to_change(db, host, number)
  latest = season.fixes.pop() else fail calls.invalid("There's no fix to undo.")
  seen.check_unchanged(Renaming { number: season.fixes.size + 1, from: latest.from, to: latest.to })
  db.save_season(club_id, number, season)
}
