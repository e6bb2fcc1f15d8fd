// How a guest's games become a member's: the member asks, and a host approves.
import calls { Seen }
import server/backend { Tx, User }
import server/private_rows { Private }
import server/store
import ./access { Viewer }
import ./game { Game }
import ./ledger { Entry, Ledger }
import ./rules
import ./standings
import ./state { Guest, State, Takeover, TakeoverRequest }
import ./tallies { PlayerTally }

// What a host decides on, which includes the guest's counted games and points in the open season.
// It has no names, or a member could hold off an answer by changing theirs.
pub data Proposal { member_id: Text, guest_id: Text, season: Int, games: Int, points: Int }

pub spec fn Proposal.is_from(self, db: State, club_id: Str) -> Bool {
  opaque

  any open: Ledger { open.is_from(db, club_id, none) and @has_figures_from(open) }
}

spec fn Proposal.has_figures_from(self, ledger: Ledger) -> Bool {
  @games == standings.total(ledger, @guest_id, :games)
    and @points == if @games > 0 { standings.total(ledger, @guest_id, :points) } else { 0 }
}

pub data Request { proposal: Proposal, member_name: Text, guest_name: Text, may_decide: Bool }

// ## What a member does

export mutation ask(edit db: State, edit tx: Tx, club_id: Text, guest_id: Text) {
  viewer = access.member(db, tx.user_id, club_id)
  _ = access.free_guest(db, viewer, guest_id)
  check_never_met(Ledger(db, viewer, none), tx.user_id, guest_id)
  db.takeover_requests.put((club_id, tx.user_id, guest_id), Private(club_id, TakeoverRequest {}))
}

export mutation withdraw(edit db: State, edit tx: Tx, club_id: Text, guest_id: Text) {
  viewer = access.member(db, tx.user_id, club_id)
  access.check_has_asked(db, viewer, tx.user_id, guest_id)
  db.takeover_requests.remove((club_id, tx.user_id, guest_id))
}

// ## What a host does

// The requests that a host is told of. A player is told of none.
export query requests(user: User, db: State, club_id: Text) -> List<Request> {
  viewer = access.member(db, user.id, club_id)
  asked = access.requests(db, viewer)
  if asked.is_empty() { return [] }

  ledger = Ledger(db, viewer, none)
  players = tallies.by_player(ledger.entries, ledger.season.cap)
  asked.map(((member_id, guest_id)) => Request {
    proposal: Proposal(ledger.number, players, member_id, guest_id),
    member_name: ledger.name_of(member_id),
    guest_name: ledger.name_of(guest_id),
    may_decide: viewer.may_decide_for(member_id),
  })
}

fn Proposal.new(season: Int, players: [PlayerTally], member_id: Str, guest_id: Str) -> Proposal {
  tally = players.first_where(player => player.player_id == guest_id)?.tally
  Proposal { member_id, guest_id, season, games: tally?.games else 0, points: tally?.points else 0 }
}

export mutation approve(edit db: State, edit tx: Tx, club_id: Text, seen: Seen<Proposal>) {
  host = access.host(db, tx.user_id, club_id)
  (member_id, guest_id) = (seen.value.member_id, seen.value.guest_id)
  access.check_may_decide(db, host, member_id, guest_id)
  check_figures(db, host, seen)
  guest = access.free_guest(db, host, guest_id)

  hand_over(edit db, host, guest_id, member_id)
  takeover = Takeover { member_id, host_id: tx.user_id, at: tx.now }
  db.save_guest(club_id, guest_id, Guest { ..guest, takeover })
  end_requests(edit db.takeover_requests, club_id, guest_id)

  // The proofs of the rules about takeovers need these.
  prove every key: (Text, Text) {
    if key == (club_id, guest_id) {
      (old db).saved_guest(key.0, key.1) is some(was)
        and was.takeover is none
        and db.saved_guest(key.0, key.1)?.takeover
          == Takeover { member_id, host_id: tx.user_id, at: tx.now }
    } else {
      db.guests.row(key) == (old db).guests.row(key)
    }
  }

  prove rules.is_the_only_takeover(old db, db, club_id, guest_id, member_id)

  // And the proof that a new name isn't blank needs this.
  prove every key: (Text, Text) {
    db.saved_guest(key.0, key.1)?.name == (old db).saved_guest(key.0, key.1)?.name
  }
}

// Gives the member the guest's seat in every game of the open season.
fn hand_over(edit db: State, host: Viewer, guest_id: Str, member_id: Str) {
  claim db.differs_only_in_games(old db)
  claim if succeeds {
    every key: (Text, Text) {
      if key.0 == host.club_id() and (old db).is_seated_now(key.0, key.1, guest_id) {
        (old db).saved_game(key.0, key.1) is some(was)
          and (old db).is_open(key.0, was.season)
          and not was.report.is_seated(member_id)
          and db.saved_game(key.0, key.1) is some(now)
          and now.is_handed_over(was, guest_id, member_id)
      } else {
        db.games.row(key) == (old db).games.row(key)
      }
    }
  }

  ledger = Ledger(db, host, none)
  _ = access.season_to_change(db, host, ledger.number)
  check_never_met(ledger, member_id, guest_id)
  reseat(edit db, host.club_id(), ledger.entries, guest_id, member_id)
}

fn reseat(edit db: State, club_id: Str, entries: [Entry], guest_id: Str, member_id: Str) {
  proved require every entry in entries { db.saved_game(club_id, entry.id) == entry.game }
  proved require every i in 0..entries.size {
    every j in 0..i { entries[i].id != entries[j].id }
  }

  claim is_reseated(db, old db, club_id, entries, guest_id, member_id)

  for done, next in entries {
    invariant is_reseated(db, old db, club_id, entries[..done], guest_id, member_id)

    if not next.game.report.is_seated(guest_id) { continue }
    report = next.game.report.handed_over(guest_id, member_id)
    db.save_game(club_id, next.id, Game { ..next.game, report })
  }
}

spec fn is_reseated(
  db: State,
  earlier: State,
  club_id: Str,
  entries: [Entry],
  guest_id: Str,
  member_id: Str,
) -> Bool {
  db.differs_only_in_games(earlier) and every key: (Text, Text) {
    if key.0 == club_id
        and entries.any(entry => entry.id == key.1)
        and earlier.saved_game(club_id, key.1) is some(was)
        and was.report.is_seated(guest_id) {
      db.saved_game(club_id, key.1) is some(now) and now.is_handed_over(was, guest_id, member_id)
    } else {
      db.games.row(key) == earlier.games.row(key)
    }
  }
}

type Requests = store.Table<(Text, Text, Text), Private<TakeoverRequest>>

fn end_requests(edit asked: Requests, club_id: Str, guest_id: Str) {
  claim every key: (Text, Text, Text) {
    asked.row(key)
      == if key.0 == club_id and key.2 == guest_id { none } else { (old asked).row(key) }
  }

  ended = asked.all().under(club_id).keys().filter(key => key.2 == guest_id)
  for done, next in ended {
    invariant every key: (Text, Text, Text) {
      asked.row(key) == if ended[..done].has(key) { none } else { (old asked).row(key) }
    }

    asked.remove(next)
  }
}

export mutation decline(edit db: State, edit tx: Tx, club_id: Text, seen: Seen<Proposal>) {
  host = access.host(db, tx.user_id, club_id)
  (member_id, guest_id) = (seen.value.member_id, seen.value.guest_id)
  access.check_may_decide(db, host, member_id, guest_id)
  check_figures(db, host, seen)
  db.takeover_requests.remove((club_id, member_id, guest_id))
}

// The guest's counted games and points in the open season have to be those that the host was shown.
fn check_figures(db: State, host: Viewer, seen: Seen<Proposal>) {
  claim if succeeds { seen.value.is_from(db, host.club_id()) }

  ledger = Ledger(db, host, none)
  players = tallies.by_player(ledger.entries, ledger.season.cap)
  current = Proposal(ledger.number, players, seen.value.member_id, seen.value.guest_id)
  prove current.has_figures_from(ledger)
  seen.check_unchanged(current)
  prove seen.value.has_figures_from(ledger)
}

// A game that's waiting or struck out is no exception, since it may yet count.
fn check_never_met(ledger: Ledger, member_id: Str, guest_id: Str) {
  claim if succeeds {
    every entry in ledger.entries {
      not (entry.game.report.is_seated(member_id) and entry.game.report.is_seated(guest_id))
    }
  }

  for entry in ledger.entries {
    report = entry.game.report
    if report.is_seated(member_id) and report.is_seated(guest_id) {
      both = "{ledger.name_of(member_id)} and the guest {ledger.name_of(guest_id)}"
      fail calls.invalid("{entry.title} seats both {both}, and nobody can be at a table twice.")
    }
  }
}
