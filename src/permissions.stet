// Who may do what to a game. The mutations ask here through access.stet, and so do the queries that
// tell the page which buttons to draw.
import ./game { Game, Status }

// `drop` takes back one's own objection.
pub type GameAction = confirm | object | drop | correct | withdraw | strike | restore

// Someone's part in one game.
type Part = reporter | opponent | onlooker

// Returns why this member may not do `action` to a game in the open season, or none if they may.
pub fn refusal(game: Game, member_id: Str, is_host: Bool, action: GameAction) -> Str? {
  // This says exactly who may confirm, so it wouldn't hold if everyone were refused.
  claim if action is :confirm {
    (result is none)
      == (game.report.is_seated(member_id)
        and member_id != game.reporter_id
        and game.status() is :waiting)
  }

  claim if action is :object and result is none {
    game.report.is_seated(member_id) and member_id != game.reporter_id
  }

  // An objection's author can drop it, whether or not they still have a seat.
  claim if action is :drop {
    (result is none)
      == (game.objections.any(it => it.author_id == member_id) and game.strike is none)
  }

  if action is :drop and game.objection_by(member_id) is none {
    return "You have no objection to this game."
  }

  refusal_by_part(action, part_in(game, member_id), is_host)
    else refusal_by_status(action, game.status())
}

fn part_in(game: Game, member_id: Str) -> Part {
  if member_id == game.reporter_id { return :reporter }
  if game.report.is_seated(member_id) { :opponent } else { :onlooker }
}

// In each table, the first row that matches wins.
table refusal_by_part(action: GameAction, part: Part, is_host: Bool) -> Str? {
  :confirm or :object   | :opponent | _     => none
  :confirm              | :reporter | _     => "You logged this game, so someone else has to confirm it."
  :confirm              | :onlooker | _     => "Only someone who played can confirm a game."
  :object               | _         | _     => "Only the other players can object to a game."
  :drop                 | _         | _     => none  // A correction may have unseated its author.
  :correct or :withdraw | :reporter | _     => none
  :correct or :withdraw | _         | _     => "Only whoever logged a game can change it."
  :strike or :restore   | _         | true  => none
  :strike or :restore   | _         | false => "Only a host can do that."
}

table refusal_by_status(action: GameAction, status: Status) -> Str? {
  :restore                    | :struck  => none
  :restore                    | _        => "This game isn't struck out."
  _                           | :struck  => "A host has struck this game out."
  :object or :drop or :strike | :counted => none
  _                           | :counted => "This game has already been confirmed."
  _                           | :waiting => none
}
