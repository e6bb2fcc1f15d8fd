// What the others say about a game that has been logged. Each passes the report that they saw, and
// is refused if it has been corrected since.
import calls { Seen }
import server/backend { Tx }
import ./access
import ./reporting { Report }
import ./state { State }

export mutation confirm(edit db: State, edit tx: Tx, club_id: Text, id: Text, seen: Seen<Report>) {
  var game = access.game_to_change(db, access.member(db, tx.user_id, club_id), id, :confirm)
  seen.check_unchanged(game.report)
  game.confirmer_id = tx.user_id
  db.save_game(club_id, id, game)
}
