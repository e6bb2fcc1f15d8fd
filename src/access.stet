// Who may see and do what. Queries and mutations get their rows from these functions, and don't
// test the user themselves.
import calls
import server/private_rows { Private, Reader }
import ./state { Club, Member, Role, State }

// A current member of one club. Only `viewer_for` makes one, and it opens only that club's rows.
pub check Viewer { reader: Reader, pub readonly id: Text, role: Role }

// Returns none for a stranger, and for someone who has left.
pub fn viewer_for(db: State, user_id: Str, club_id: Str) -> Viewer? {
  claim if result is some(found) {
    found.club_id() == club_id
      and found.id == user_id
      and db.roster.row((club_id, user_id)) is some(row)
      and row.read(found.reader)?.role == found.role
      and found.role is not :former
  }

  reader = private_rows.read_as(club_id)
  stored = try db.roster.get((club_id, user_id))
  role = (try stored.read(reader)).role
  if role is :former { return none }
  Viewer { reader, id: user_id, role }
}

// A stranger gets the same answer whether or not the club exists.
pub fn member(db: State, user_id: Str, club_id: Str) -> Viewer {
  viewer_for(db, user_id, club_id)
    else fail calls.not_found("You aren't in this club. Ask its host for an invitation link.")
}

pub fn memberships(db: State, user_id: Str) -> List<Viewer> {
  keys = db.roster.all_with_key(it => it.user, user_id).keys()
  keys.filter_map(key => viewer_for(db, user_id, key.0))
}

pub fn Viewer.club_id(self) -> Str { @reader.owner }
pub fn Viewer.is_host(self) -> Bool { @role is :host }

// Returns none if there's no such row, or if it's another club's.
fn Viewer.open<T: Copy + Owned>(self, row: Private<T>?) -> T? {
  stored = try row
  stored.read(@reader)
}

// ## Clubs

pub fn club(db: State, viewer: Viewer) -> Club {
  viewer.open(db.clubs.get(viewer.club_id())) else panic("a club is never removed")
}
