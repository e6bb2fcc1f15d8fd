// How a player is told of the games that others have logged and confirmed.
import calls { Seen }
import server/backend { Tx }
import server/private_rows { Private }
import ./access { Viewer }
import ./ledger { Entry, Ledger }
import ./state { SeenMark, State }

// What a new result is, in terms of the saved rows.
pub spec fn is_new_for(db: State, club_id: Str, member_id: Str, id: Str) -> Bool {
  db.saved_game(club_id, id) is some(game)
    and db.is_open(club_id, game.season)
    and game.confirmer_id is not none
    and game.strike is none
    and game.report.seats.any(seat => seat.player_id == member_id)
    and game.reporter_id != member_id
    and game.confirmer_id != member_id
    and not db.has_seen(club_id, member_id, id)
}

pub fn is_new(db: State, ledger: Ledger, viewer: Viewer, entry: Entry) -> Bool {
  ledger.is_open()
    and entry.game.status() is :counted
    and entry.game.was_settled_without(viewer.id)
    and not access.has_seen(db, viewer, entry.id)
}

pub fn count(db: State, ledger: Ledger, viewer: Viewer) -> Size {
  ledger.entries.count(entry => is_new(db, ledger, viewer, entry))
}

// Marks just the games with these ids. A confirmed result never changes, so there's nothing to
// compare, and it doesn't matter if one has since been struck out or its season has ended.
export mutation mark_seen(edit db: State, edit tx: Tx, club_id: Text, ids: Seen<List<Text>>) {
  viewer = access.member(db, tx.user_id, club_id)
  for id in ids.value {
    access.check_may_mark(db, viewer, id)
    db.seen_results.put((club_id, tx.user_id, id), Private(club_id, SeenMark {}))
  }
}
