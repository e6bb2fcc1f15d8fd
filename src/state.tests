// Writes or removes any row of the roster, so that rules.tests can break the rules about it.
pub fn force_member(edit db: State, club_id: Str, id: Str, row: Private<Member>?) {
  match row {
    some(member) => db.roster.put((club_id, id), member)
    none => db.roster.remove((club_id, id))
  }
}
