// The proof that a club is hidden from outsiders. Nothing calls this.
import calls { CallError }
import error
import server/backend { User }
import ./access
import ./clubs
import ./fixes
import ./games { Filter }
import ./guests
import ./players
import ./roster
import ./seasons
import ./standings
import ./state { State }
import ./takeovers

// Whatever a stranger or a former member asks about a club, they get the refusal that an empty
// server would give. List each new query about a club here.
pub fn hides_club_from_outsiders(
  user: User,
  db: State,
  club_id: Text,
  id: Text,
  season: Int?,
  filter: Filter,
  search: Text,
  page: Int,
) -> Bool fails nothing {
  claim result

  if access.viewer_for(db, user.id, club_id) is not none { return true }
  blank = refusal(() => clubs.one(user, State(), "")) else return false
  refusal(() => clubs.one(user, db, club_id)) == blank
    and refusal(() => fixes.list(user, db, club_id, page)) == blank
    and refusal(() => games.one(user, db, club_id, id)) == blank
    and refusal(() => games.list(user, db, club_id, season, filter, search, page)) == blank
    and refusal(() => games.to_do(user, db, club_id)) == blank
    and refusal(() => games.shelf(user, db, club_id)) == blank
    and refusal(() => guests.list(user, db, club_id)) == blank
    and refusal(() => players.profile(user, db, club_id, id, season)) == blank
    and refusal(() => roster.list(user, db, club_id)) == blank
    and refusal(() => roster.invite_code(user, db, club_id)) == blank
    and refusal(() => seasons.list(user, db, club_id)) == blank
    and refusal(() => seasons.outlook(user, db, club_id)) == blank
    and refusal(() => standings.of_season(user, db, club_id, season)) == blank
    and refusal(() => takeovers.requests(user, db, club_id)) == blank
}

// Returns none if the query answers, or fails in any other way.
fn refusal<T>(ask: fn() -> T fails CallError | error.Error) -> CallError? {
  _ = ask() catch failure {
    return match failure {
      CallError(refused) => some(refused)
      else => none
    }
  }

  none
}
