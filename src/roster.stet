// Who is in a club: joining by its link, names and roles, and leaving.
import calls { Edit, Seen }
import server/backend { Tx, User }
import ../share/names { Name }
import ./access { Viewer }
import ./state { Club, Member, State }

pub type Role = state.Role

pub data Person { key id: Text, name: Name, role: Role }
pub data Invitation { club_name: Text, is_member: Bool }

// What a host decides on. It has no name, or someone could stay in by changing theirs.
pub data Membership { id: Text, role: Role }

// This includes those who have left, and is in the order of their names.
export query list(user: User, db: State, club_id: Text) -> List<Person> {
  viewer = access.member(db, user.id, club_id)
  people = access.roster(db, viewer).map((id, member) => Person(id, member))
  people.sorted_by(person => names.sorting_key(person.name))
}

fn Person.new(id: Str, member: Member) -> Person {
  Person { id, name: member.name, role: member.role }
}

// ## Joining

export query invite_code(user: User, db: State, club_id: Text) -> Text {
  claim if succeeds { db.saved_member(club_id, user.id)?.role == :host }

  access.club(db, access.host(db, user.id, club_id)).invite_code
}

export mutation renew_invite(edit db: State, edit tx: Tx, club_id: Text) {
  host = access.host(db, tx.user_id, club_id)
  replace_code(edit db, host, tx.new_id())
}

fn replace_code(edit db: State, host: Viewer, code: Str) {
  club = Club { ..access.club(db, host), invite_code: code }
  db.save_club(host.club_id(), club)
}

export query invitation(user: User, db: State, club_id: Text, code: Text) -> Invitation {
  Invitation {
    club_name: access.invited_to(db, club_id, code),
    is_member: access.viewer_for(db, user.id, club_id) is not none,
  }
}

export mutation join(edit db: State, edit tx: Tx, club_id: Text, code: Text, name: Name) {
  _ = access.invited_to(db, club_id, code)
  if access.viewer_for(db, tx.user_id, club_id) is not none { return }
  db.save_member(club_id, tx.user_id, Member { name, role: :player }, code)

  // Only a member can read the others' names, so this comes second. A refusal saves nothing.
  check_new_name(db, access.member(db, tx.user_id, club_id), name)
}

// ## A member's own row

export mutation rename(edit db: State, edit tx: Tx, club_id: Text, name: Edit<Name>) -> Name {
  viewer = access.member(db, tx.user_id, club_id)
  var me = access.person(db, viewer, tx.user_id)
  new_name = name.over(me.name)
  names.check_if_changed(new_name, me.name, it => check_new_name(db, viewer, it))
  me.name = new_name
  save(edit db, club_id, tx.user_id, me)
  me.name
}

// A guest's name is free, so that the guest Flo can join as Flo.
fn check_new_name(db: State, viewer: Viewer, name: Str) {
  claim if succeeds { not names.is_blank(name) }

  names.check_name(name)
  for id, other in access.roster(db, viewer) {
    if id != viewer.id { check_differs(name, other.name) }
  }
}

// With two Sams, nobody could tell whose win they were confirming.
pub fn check_differs(name: Str, other: Str) {
  if names.reading_key(other) == names.reading_key(name) {
    fail calls.invalid("Someone in this club has that name. Try adding an initial.", field: "name")
  }
}

export mutation leave(edit db: State, edit tx: Tx, club_id: Text) {
  me = access.leaver(db, access.member(db, tx.user_id, club_id))
  save(edit db, club_id, tx.user_id, Member { ..me, role: :former })
}

// ## What a host does to others

export mutation set_host(
  edit db: State,
  edit tx: Tx,
  club_id: Text,
  seen: Seen<Membership>,
  is_host: Bool,
) {
  host = access.host(db, tx.user_id, club_id)
  set_role(edit db, host, seen, if is_host { :host } else { :player })
}

export mutation remove(edit db: State, edit tx: Tx, club_id: Text, seen: Seen<Membership>) {
  host = access.host(db, tx.user_id, club_id)
  set_role(edit db, host, seen, :former)
  replace_code(edit db, host, tx.new_id())  // Otherwise they could come straight back.
}

fn set_role(edit db: State, host: Viewer, seen: Seen<Membership>, role: Role) {
  id = seen.value.id
  member = access.person_to_manage(db, host, id)
  seen.check_unchanged(Membership { id, role: member.role })
  save(edit db, host.club_id(), id, Member { ..member, role })
}

// Saves someone who is already in the club, and so needs no code.
fn save(edit db: State, club_id: Str, id: Str, member: Member) {
  proved require db.has_member(club_id, id)

  db.save_member(club_id, id, member, none)
}
