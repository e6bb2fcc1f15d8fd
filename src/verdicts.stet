// What the others say about a game that has been logged. Each passes what they saw of it, and is
// refused if that has changed since.
import calls { Seen }
import server/backend { Tx }
import ../share/names { Reason }
import ./access
import ./game { Game, Remark }
import ./permissions { GameAction }
import ./reporting { Basis }
import ./state { State }

export mutation confirm(edit db: State, edit tx: Tx, club_id: Text, id: Text, seen: Seen<Basis>) {
  var saved = as_seen(db, tx.user_id, club_id, id, seen, :confirm)
  saved.confirmer_id = tx.user_id
  saved.objections = game.with_objection(saved.objections, tx.user_id, none)
  db.save_game(club_id, id, saved)
}

// Replaces the caller's objection, or drops it if there's no reason.
export mutation object(
  edit db: State,
  edit tx: Tx,
  club_id: Text,
  id: Text,
  seen: Seen<Basis>,
  reason: Reason?,
) {
  action: GameAction = if reason is none { :drop } else { :object }
  var saved = as_seen(db, tx.user_id, club_id, id, seen, action)
  if reason is some(given) { names.check_reason(given) }
  saved.objections = game.with_objection(saved.objections, tx.user_id, reason)
  db.save_game(club_id, id, saved)
}

export mutation strike(
  edit db: State,
  edit tx: Tx,
  club_id: Text,
  id: Text,
  seen: Seen<Basis>,
  reason: Reason,
) {
  var saved = as_seen(db, tx.user_id, club_id, id, seen, :strike)
  names.check_reason(reason)
  saved.strike = Remark { author_id: tx.user_id, reason }
  db.save_game(club_id, id, saved)
}

export mutation restore(edit db: State, edit tx: Tx, club_id: Text, id: Text, seen: Seen<Basis>) {
  var saved = as_seen(db, tx.user_id, club_id, id, seen, :restore)
  saved.strike = none
  db.save_game(club_id, id, saved)

  // The proofs of the rules about games need this.
  prove (old db).saved_game(club_id, id) is some(was)
    and db.saved_game(club_id, id) is some(now)
    and now.season == was.season
    and now.reporter_id == was.reporter_id
    and now.report == was.report
    and now.confirmer_id == was.confirmer_id
    and now.objections == was.objections
    and now.strike is none
}

// The claim spares the proofs of the rules from working through the permissions.
fn as_seen(
  db: State,
  user_id: Str,
  club_id: Str,
  id: Str,
  seen: Seen<Basis>,
  action: GameAction,
) -> Game {
  claim if succeeds {
    db.saved_game(club_id, id) == result
      and db.is_open(club_id, result.season)
      and db.has_member(club_id, user_id)
      and (action is not (:strike | :restore) or db.saved_member(club_id, user_id)?.role == :host)
      and (action is not (:confirm | :object)
        or (result.report.is_seated(user_id) and result.reporter_id != user_id))
      and (action is not :confirm or result.confirmer_id is none)
  }

  viewer = access.member(db, user_id, club_id)
  saved = access.game_to_change(db, viewer, id, action)
  seen.check_unchanged(viewer.basis(saved))
  saved
}
