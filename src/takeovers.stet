// How a guest's games become a member's: the member asks, and a host approves.
import calls { Seen }
import server/backend { Tx, User }
import server/private_rows { Private }
import ./access { Viewer }
import ./game { Game }
import ./ledger { Ledger }
import ./state { Guest, State, Takeover, TakeoverRequest }
import ./tallies { PlayerTally }

// What a host decides on, which includes the guest's counted games and points in the open season.
// It has no names, or a member could hold off an answer by changing theirs.
pub data Proposal { member_id: Text, guest_id: Text, season: Int, games: Int, points: Int }

pub data Request { proposal: Proposal, member_name: Text, guest_name: Text, may_decide: Bool }

// ## What a member does

export mutation ask(edit db: State, edit tx: Tx, club_id: Text, guest_id: Text) {
  viewer = access.member(db, tx.user_id, club_id)
  _ = access.free_guest(db, viewer, guest_id)
  check_never_met(Ledger(db, viewer, none), tx.user_id, guest_id)
  db.takeover_requests.put((club_id, tx.user_id, guest_id), Private(club_id, TakeoverRequest {}))
}

export mutation withdraw(edit db: State, edit tx: Tx, club_id: Text, guest_id: Text) {
  viewer = access.member(db, tx.user_id, club_id)
  access.check_has_asked(db, viewer, tx.user_id, guest_id)
  db.takeover_requests.remove((club_id, tx.user_id, guest_id))
}

// ## What a host does

// The requests that a host is told of. A player is told of none.
export query requests(user: User, db: State, club_id: Text) -> List<Request> {
  viewer = access.member(db, user.id, club_id)
  asked = access.requests(db, viewer)
  if asked.is_empty() { return [] }

  ledger = Ledger(db, viewer, none)
  players = tallies.by_player(ledger.entries, ledger.season.cap)
  asked.map(((member_id, guest_id)) => Request {
    proposal: Proposal(ledger.number, players, member_id, guest_id),
    member_name: ledger.name_of(member_id),
    guest_name: ledger.name_of(guest_id),
    may_decide: viewer.may_decide_for(member_id),
  })
}

fn Proposal.new(season: Int, players: [PlayerTally], member_id: Str, guest_id: Str) -> Proposal {
  tally = players.first_where(player => player.player_id == guest_id)?.tally
  Proposal { member_id, guest_id, season, games: tally?.games else 0, points: tally?.points else 0 }
}

export mutation approve(edit db: State, edit tx: Tx, club_id: Text, seen: Seen<Proposal>) {
  host = access.member(db, tx.user_id, club_id)
  (member_id, guest_id) = (seen.value.member_id, seen.value.guest_id)
  ledger = as_seen(db, host, seen)
  guest = access.free_guest(db, host, guest_id)
  check_never_met(ledger, member_id, guest_id)

  for entry in ledger.entries {
    if not entry.game.report.is_seated(guest_id) { continue }
    report = entry.game.report.handed_over(guest_id, member_id)
    db.save_game(club_id, entry.id, Game { ..entry.game, report })
  }

  takeover = Takeover { member_id, host_id: tx.user_id, at: tx.now }
  db.guests.put((club_id, guest_id), Private(club_id, Guest { ..guest, takeover }))
  for key in db.takeover_requests.all().under(club_id).keys() {
    if key.2 == guest_id { db.takeover_requests.remove(key) }
  }
}

export mutation decline(edit db: State, edit tx: Tx, club_id: Text, seen: Seen<Proposal>) {
  _ = as_seen(db, access.member(db, tx.user_id, club_id), seen)
  db.takeover_requests.remove((club_id, seen.value.member_id, seen.value.guest_id))
}

// Returns the open season, if the viewer may answer this request and it's as they saw it.
fn as_seen(db: State, viewer: Viewer, seen: Seen<Proposal>) -> Ledger {
  (member_id, guest_id) = (seen.value.member_id, seen.value.guest_id)
  access.check_may_decide(db, viewer, member_id, guest_id)
  ledger = Ledger(db, viewer, none)
  _ = access.season_to_change(db, viewer, ledger.number)
  players = tallies.by_player(ledger.entries, ledger.season.cap)
  seen.check_unchanged(Proposal(ledger.number, players, member_id, guest_id))
  ledger
}

// A game that's waiting or struck out is no exception, since it may yet count.
fn check_never_met(ledger: Ledger, member_id: Str, guest_id: Str) {
  claim if succeeds {
    every entry in ledger.entries {
      not (entry.game.report.is_seated(member_id) and entry.game.report.is_seated(guest_id))
    }
  }

  for entry in ledger.entries {
    report = entry.game.report
    if report.is_seated(member_id) and report.is_seated(guest_id) {
      both = "{ledger.name_of(member_id)} and the guest {ledger.name_of(guest_id)}"
      fail calls.invalid("{report.title} seats both {both}, and nobody can be at a table twice.")
    }
  }
}
