// How a guest's games become a member's: the member asks, and a host approves.
import calls
import server/backend { Tx }
import server/private_rows { Private }
import ./access { Viewer }
import ./ledger { Ledger }
import ./state { State, TakeoverRequest }

export mutation ask(edit db: State, edit tx: Tx, club_id: Text, guest_id: Text) {
  viewer = access.member(db, tx.user_id, club_id)
  _ = access.guest(db, viewer, guest_id)
  check_never_met(Ledger(db, viewer, none), tx.user_id, guest_id)
  db.takeover_requests.put((club_id, tx.user_id, guest_id), Private(club_id, TakeoverRequest {}))
}

export mutation withdraw(edit db: State, edit tx: Tx, club_id: Text, guest_id: Text) {
  viewer = access.member(db, tx.user_id, club_id)
  access.check_has_asked(db, viewer, tx.user_id, guest_id)
  db.takeover_requests.remove((club_id, tx.user_id, guest_id))
}

// A game that's waiting or struck out is no exception, since it may yet count.
fn check_never_met(ledger: Ledger, member_id: Str, guest_id: Str) {
  claim if succeeds {
    every entry in ledger.entries {
      not (entry.game.report.is_seated(member_id) and entry.game.report.is_seated(guest_id))
    }
  }

  for entry in ledger.entries {
    report = entry.game.report
    if report.is_seated(member_id) and report.is_seated(guest_id) {
      both = "{ledger.name_of(member_id)} and the guest {ledger.name_of(guest_id)}"
      fail calls.invalid("{report.title} seats both {both}, and nobody can be at a table twice.")
    }
  }
}
