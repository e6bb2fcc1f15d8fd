// How a host fixes a board game's spelling. The fixes are saved with the open season.
import calls { Edit }
import unicode
import server/backend { Tx }
import server/private_rows { Private }
import ../share/names { Title }
import ./access
import ./state { Fix, State }
import ./titles { Titles }

// Gives a new title to the board game that was played in this game, which may be in any season.
export mutation add(
  edit db: State,
  edit tx: Tx,
  club_id: Text,
  id: Text,
  title: Edit<Title>,
) -> Title {
  host = access.host(db, tx.user_id, club_id)
  number = access.club(db, host).open_season
  var season = access.season_to_change(db, host, number)
  titles = Titles(season.fixes)
  from = titles.for_spelling(access.game_to_read(db, host, id).report.title)
  to = title.over(from)

  sent_to = titles.for_spelling(to)
  if unicode.name_key(sent_to) != unicode.name_key(to) {
    fail calls.invalid("A fix has already changed that spelling to “{sent_to}”.")
  }

  season.fixes.push(Fix { host_id: tx.user_id, at: tx.now, from, to })
  db.seasons.put((club_id, number), Private(club_id, season))
  to
}
