// A club's guests, who play in its games without an account.
import calls { Edit }
import server/backend { Tx, User }
import ../share/names { Name }
import ./access { Viewer }
import ./roster
import ./state { Guest, State }

pub data TakeoverNote { member_id: Text, member_name: Text, host_name: Text, at: Moment }

// `is_asked_for` says whether the user has asked to take them over.
pub data GuestView { key id: Text, name: Name, is_asked_for: Bool, takeover: TakeoverNote? }

// This includes those who have been taken over, and is in the order of their names.
export query list(user: User, db: State, club_id: Text) -> List<GuestView> {
  viewer = access.member(db, user.id, club_id)
  guests = access.guests(db, viewer).map((id, guest) => GuestView {
    id,
    name: guest.name,
    is_asked_for: access.has_asked(db, viewer, viewer.id, id),
    takeover: guest.takeover.map(it => TakeoverNote {
      member_id: it.member_id,
      member_name: access.person(db, viewer, it.member_id).name,
      host_name: access.person(db, viewer, it.host_id).name,
      at: it.at,
    }),
  })

  guests.sorted_by(guest => names.sorting_key(guest.name))
}

// Returns the guest's id.
export mutation add(edit db: State, edit tx: Tx, club_id: Text, name: Name) -> Text {
  viewer = access.member(db, tx.user_id, club_id)
  id = tx.new_id()
  check_new_name(db, viewer, id, name)
  db.add_guest(club_id, id, Guest { name })
  id
}

export mutation rename(
  edit db: State,
  edit tx: Tx,
  club_id: Text,
  id: Text,
  name: Edit<Name>,
) -> Name {
  host = access.host(db, tx.user_id, club_id)
  guest = access.guest(db, host, id)
  new_name = name.over(guest.name)
  names.check_if_changed(new_name, guest.name, it => check_new_name(db, host, id, it))
  db.save_guest(club_id, id, Guest { ..guest, name: new_name })
  new_name
}

// A member's name only has to differ from other members', but a guest's has to from everyone's.
fn check_new_name(db: State, viewer: Viewer, id: Str, name: Str) {
  claim if succeeds { not names.is_blank(name) }

  names.check_name(name)
  for _, member in access.roster(db, viewer) { roster.check_differs(name, member.name) }
  for other_id, other in access.guests(db, viewer) {
    if other_id != id { roster.check_differs(name, other.name) }
  }
}
