// How a player is told of the games that others have logged and confirmed.
import ./access { Viewer }
import ./ledger { Entry, Ledger }

pub fn is_new(ledger: Ledger, viewer: Viewer, entry: Entry) -> Bool {
  ledger.is_open() and entry.game.status() is :counted and entry.game.was_settled_without(viewer.id)
}

pub fn count(ledger: Ledger, viewer: Viewer) -> Size {
  ledger.entries.count(entry => is_new(ledger, viewer, entry))
}
