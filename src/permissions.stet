// Who may do what to a game. The mutations ask here through access.stet, and so do the queries that
// tell the page which buttons to draw.
import ./game { Game, Status }

pub type GameAction = confirm

// Someone's part in one game.
type Part = reporter | opponent | onlooker

// Returns why this member may not do `action` to a game in the open season, or none if they may.
pub fn refusal(game: Game, member_id: Str, action: GameAction) -> Str? {
  // This says exactly who may confirm, so it wouldn't hold if everyone were refused.
  claim if action is :confirm {
    (result is none)
      == (game.report.is_seated(member_id)
        and member_id != game.reporter_id
        and game.status() is :waiting)
  }

  refusal_by_part(action, part_in(game, member_id)) else refusal_by_status(action, game.status())
}

fn part_in(game: Game, member_id: Str) -> Part {
  if member_id == game.reporter_id { return :reporter }
  if game.report.is_seated(member_id) { :opponent } else { :onlooker }
}

// In each table, the first row that matches wins.
table refusal_by_part(action: GameAction, part: Part) -> Str? {
  :confirm | :opponent => none
  :confirm | :reporter => "You logged this game, so someone else has to confirm it."
  :confirm | :onlooker => "Only someone who played can confirm a game."
}

table refusal_by_status(action: GameAction, status: Status) -> Str? {
  _ | :struck  => "A host has struck this game out."
  _ | :counted => "This game has already been confirmed."
  _ | :waiting => none
}
