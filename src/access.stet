// Who may see and do what. Queries and mutations get their rows from these functions, and don't
// test the user themselves.
import calls
import server/private_rows { Private, Reader }
import ./game { Basis, Game }
import ./permissions { GameAction }
import ./state { Club, Guest, Member, Role, Season, State }

// A current member of one club. Only `viewer_for` makes one, and it opens only that club's rows.
pub check Viewer { reader: Reader, pub readonly id: Text, role: Role }

// Returns none for a stranger, and for someone who has left.
pub fn viewer_for(db: State, user_id: Str, club_id: Str) -> Viewer? {
  claim if result is some(found) {
    found.club_id() == club_id
      and found.id == user_id
      and db.roster.row((club_id, user_id)) is some(row)
      and row.read(found.reader)?.role == found.role
      and found.role is not :former
  }

  reader = private_rows.read_as(club_id)
  stored = try db.roster.get((club_id, user_id))
  role = (try stored.read(reader)).role
  if role is :former { return none }
  Viewer { reader, id: user_id, role }
}

// A stranger gets the same answer whether or not the club exists.
pub fn member(db: State, user_id: Str, club_id: Str) -> Viewer {
  viewer_for(db, user_id, club_id)
    else fail calls.not_found("You aren't in this club. Ask its host for an invitation link.")
}

pub fn host(db: State, user_id: Str, club_id: Str) -> Viewer {
  viewer = member(db, user_id, club_id)
  if not viewer.is_host() { fail calls.forbidden("Only a host can do that.") }
  viewer
}

pub fn memberships(db: State, user_id: Str) -> List<Viewer> {
  keys = db.roster.all_with_key(it => it.user, user_id).keys()
  keys.filter_map(key => viewer_for(db, user_id, key.0))
}

pub fn Viewer.club_id(self) -> Str { @reader.owner }
pub fn Viewer.is_host(self) -> Bool { @role is :host }

// Returns none if there's no such row, or if it's another club's.
fn Viewer.open<T: Copy + Owned>(self, row: Private<T>?) -> T? {
  stored = try row
  stored.read(@reader)
}

// ## Clubs

pub fn club(db: State, viewer: Viewer) -> Club {
  viewer.open(db.clubs.get(viewer.club_id())) else panic("a club is never removed")
}

// The club's name is all that an invitation link shows.
pub fn invited_to(db: State, club_id: Str, code: Str) -> Text {
  claim succeeds
    == (db.clubs.row(club_id) is some(row)
      and row.read(private_rows.read_as(club_id))?.invite_code == code)

  if db.clubs.get(club_id) is some(stored)
      and stored.read(private_rows.read_as(club_id)) is some(found)
      and found.invite_code == code {
    return found.name
  }

  fail calls.not_found("This invitation link doesn't work. Ask the host for a new one.")
}

// ## People

// Everyone who has ever been in the club, by id.
pub fn roster(db: State, viewer: Viewer) -> Map<Text, Member> {
  keys = db.roster.all().under(viewer.club_id()).keys()
  Map.of(keys, key => (key.1, person(db, viewer, key.1)))
}

pub fn person(db: State, viewer: Viewer, id: Str) -> Member {
  viewer.open(db.roster.get((viewer.club_id(), id)))
    else fail calls.not_found("That person isn't in this club.")
}

// A host can't change their own role or leave, so one is always left.
pub fn person_to_manage(db: State, viewer: Viewer, id: Str) -> Member {
  if id == viewer.id {
    fail calls.forbidden("Only another host can change your role.")
  }

  found = person(db, viewer, id)
  if found.role is :former { fail calls.invalid("They have left the club.") }
  found
}

pub fn leaver(db: State, viewer: Viewer) -> Member {
  if viewer.is_host() {
    fail calls.forbidden("A host can't leave. Ask another host to make you a player first.")
  }

  person(db, viewer, viewer.id)
}

// ## Guests

// Every guest that the club has had, by id.
pub fn guests(db: State, viewer: Viewer) -> Map<Text, Guest> {
  claim if succeeds {
    every id: Text { result.has(id) == db.has_guest(viewer.club_id(), id) }
  }

  keys = db.guests.all().under(viewer.club_id()).keys()
  Map.of(keys, key => (key.1, guest(db, viewer, key.1)))
}

pub fn is_guest(db: State, viewer: Viewer, id: Str) -> Bool {
  db.guests.has((viewer.club_id(), id))
}

// What a member or a guest is called.
pub fn name_of(db: State, viewer: Viewer, id: Str) -> Text {
  if is_guest(db, viewer, id) { guest(db, viewer, id).name } else { person(db, viewer, id).name }
}

pub fn guest(db: State, viewer: Viewer, id: Str) -> Guest {
  viewer.open(db.guests.get((viewer.club_id(), id)))
    else fail calls.not_found("That guest isn't in this club.")
}

// Returns the guest, unless they've been taken over.
pub fn free_guest(db: State, viewer: Viewer, id: Str) -> Guest {
  claim if succeeds {
    db.saved_guest(viewer.club_id(), id) == result and result.takeover is none
  }

  found = guest(db, viewer, id)
  if takeover_notice(db, viewer, found) is some(notice) { fail calls.invalid(notice) }
  found
}

// Returns none unless the guest has been taken over.
pub fn takeover_notice(db: State, viewer: Viewer, guest: Guest) -> Text? {
  member = person(db, viewer, (try guest.takeover).member_id)
  "The guest {guest.name} has been taken over by {member.name}."
}

pub fn has_asked(db: State, viewer: Viewer, member_id: Str, guest_id: Str) -> Bool {
  db.takeover_requests.has((viewer.club_id(), member_id, guest_id))
}

pub fn check_has_asked(db: State, viewer: Viewer, member_id: Str, guest_id: Str) {
  if not has_asked(db, viewer, member_id, guest_id) {
    fail calls.not_found("There's no such request. It may have been answered or withdrawn.")
  }
}

// Each request's member and guest. Only a host is told of them.
pub fn requests(db: State, viewer: Viewer) -> List<(Text, Text)> {
  if not viewer.is_host() { return [] }
  db.takeover_requests.all().under(viewer.club_id()).keys().map(key => (copy key.1, copy key.2))
}

pub fn Viewer.may_decide_for(self, member_id: Str) -> Bool { @is_host() and member_id != @id }

pub fn check_may_decide(db: State, viewer: Viewer, member_id: Str, guest_id: Str) {
  claim if succeeds {
    viewer.is_host()
      and viewer.id != member_id
      and db.has_member(viewer.club_id(), member_id)
      and db.takeover_requests.row((viewer.club_id(), member_id, guest_id)) is not none
  }

  if not viewer.may_decide_for(member_id) {
    fail calls.forbidden("Only a host other than the asker can answer a request.")
  }

  check_has_asked(db, viewer, member_id, guest_id)
  if person(db, viewer, member_id).role is :former {
    panic("a request lapses when its member leaves")
  }
}

// ## Seasons

pub fn season(db: State, viewer: Viewer, number: Int) -> Season {
  viewer.open(db.seasons.get((viewer.club_id(), number)))
    else fail calls.not_found("There's no such season.")
}

pub fn season_to_change(db: State, viewer: Viewer, number: Int) -> Season {
  found = season(db, viewer, number)
  if found.ended_at is not none {
    fail calls.invalid("That season has ended, so its results are final.")
  }

  found
}

// ## Games

// The ids are in the order that the games were logged.
pub fn game_ids(db: State, viewer: Viewer, number: Int) -> List<Text> {
  claim every id: Text {
    if db.saved_game(viewer.club_id(), id) is some(found) {
      result.has(id) == (found.season == number)
    }
  }

  claim every i in 0..result.size {
    every j in 0..i { result[i] != result[j] }
  }

  keys = db.games.all_with_key(it => it.season, (viewer.club_id(), number)).keys()
  prove every key in keys { key.0 == viewer.club_id() }
  prove every i in 0..keys.size {
    every j in 0..i { keys[i] != keys[j] }
  }

  prove every id: Text {
    if db.saved_game(viewer.club_id(), id) is some(found) {
      keys.has((viewer.club_id(), id)) == (found.season == number)
    }
  }

  keys.map(key => copy key.1)
}

pub fn game_to_read(db: State, viewer: Viewer, id: Str) -> Game {
  claim if succeeds { db.saved_game(viewer.club_id(), id) == result }

  viewer.open(db.games.get((viewer.club_id(), id)))
    else fail calls.not_found("There's no such game. It may have been withdrawn.")
}

// Whether a game other than `id` has this play key, isn't struck out, and passes the test.
pub fn any_other_play(
  db: State,
  viewer: Viewer,
  id: Str,
  play_key: [u8; 32],
  passes: fn(Game) -> Bool,
) -> Bool {
  for row in db.games.all_with_key(it => it.play, (viewer.club_id(), play_key)) {
    if row.key().1 == id { continue }
    other = viewer.open(some(row.value())) else panic("a row's owner is its club")
    if passes(other) { return true }
  }

  false
}

// Returns the game if the viewer may do `action` to it. Otherwise the page shows why they may not.
pub fn game_to_change(db: State, viewer: Viewer, id: Str, action: GameAction) -> Game {
  found = game_to_read(db, viewer, id)
  _ = season_to_change(db, viewer, found.season)
  if viewer.refusal(found, action) is some(reason) { fail calls.forbidden(reason) }
  found
}

pub fn Viewer.basis(self, game: Game) -> Basis {
  Basis {
    report: game.report,
    strike: if @is_host() { game.strike?.reason } else { none },
    own_objection: game.objection_by(@id),
  }
}

pub fn Viewer.may(self, game: Game, action: GameAction) -> Bool { @refusal(game, action) is none }

fn Viewer.refusal(self, game: Game, action: GameAction) -> Str? {
  permissions.refusal(game, @id, @is_host(), action)
}

// ## New results

pub fn has_seen(db: State, viewer: Viewer, id: Str) -> Bool {
  viewer.open(db.seen_results.get((viewer.club_id(), viewer.id, id))) is not none
}

// A game that's waiting can still be corrected, so marking it could hide a different result.
pub fn check_may_mark(db: State, viewer: Viewer, id: Str) {
  if not game_to_read(db, viewer, id).was_settled_without(viewer.id) {
    fail calls.forbidden("You can only mark a game of yours that others logged and confirmed.")
  }
}
