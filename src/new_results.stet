// How a player is told of the games that others have logged and confirmed.
import calls { Seen }
import server/backend { Tx }
import server/private_rows { Private }
import ./access { Viewer }
import ./ledger { Entry, Ledger }
import ./state { SeenMark, State }

pub fn is_new(db: State, ledger: Ledger, viewer: Viewer, entry: Entry) -> Bool {
  ledger.is_open()
    and entry.game.status() is :counted
    and entry.game.was_settled_without(viewer.id)
    and not access.has_seen(db, viewer, entry.id)
}

pub fn count(db: State, ledger: Ledger, viewer: Viewer) -> Size {
  ledger.entries.count(entry => is_new(db, ledger, viewer, entry))
}

// Marks just the games with these ids. A confirmed result never changes, so there's nothing to
// compare, and it doesn't matter if one has since been struck out or its season has ended.
export mutation mark_seen(edit db: State, edit tx: Tx, club_id: Text, ids: Seen<List<Text>>) {
  viewer = access.member(db, tx.user_id, club_id)
  for id in ids.value {
    access.check_may_mark(db, viewer, id)
    db.seen_results.put((club_id, tx.user_id, id), Private(club_id, SeenMark {}))
  }
}
