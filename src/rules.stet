// The tests behind `State.rules`. Each compares the State from before a change with the one after
// it, and `user_id` is whoever made the change.
import server/private_rows { Private }
import ./state { Role, State }

// A rule has to look inside every club's rows. A claim in main.stet keeps other code from doing so.
fn opened<T: Copy + Owned>(row: Private<T>?) -> T? {
  stored = try row
  stored.read(private_rows.read_as(stored.owner))
}

fn role_in(db: State, club_id: Str, user_id: Str) -> Role {
  opened(db.roster.get((club_id, user_id)))?.role else :former
}

// ## Clubs

// Whoever adds a club is its host from the start.
pub fn only_hosts_change_clubs(before: State, after: State, user_id: Str) -> Bool {
  after.clubs.all_changes(before.clubs, (club_id, was, _) => {
    if was is none { return role_in(after, club_id, user_id) is :host }
    role_in(before, club_id, user_id) is :host
  })
}
