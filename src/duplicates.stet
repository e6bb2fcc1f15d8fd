// The search behind the warning that a game may have been logged twice.
import ../share/names
import ./access { Viewer }
import ./game { Report }
import ./state { State }
import ./titles { Titles }

// Whether another game, in any season, may be the same play as this one and isn't struck out. Their
// titles only have to read alike, so this can match what the standings take for two board games.
pub fn is_logged_twice(db: State, viewer: Viewer, titles: Titles, id: Str, report: Report) -> Bool {
  title = titles.for_spelling(report.title)
  wanted = names.reading_key(title)

  // The index goes by what was typed, so this tries each spelling. It can't tell apart those that
  // read alike, and a fix may have sent just one of them elsewhere.
  spellings = [Text(title)] + titles.spellings_of(title)
  spellings.any(
    spelling => access.any_other_play(db, viewer, id, report.play_key(spelling), other => {
      names.reading_key(titles.for_spelling(other.report.title)) == wanted
    })
  )
}
