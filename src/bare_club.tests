// A club with no server or page, for the tests that call the mutations on generated histories. Ann
// hosts it, and each member's name is their id.
import calls { Seen }
import time
import server/backend { fake_user, Tx }
import server/saved_state { fake_tx }
import ./clubs
import ./roster
import ./seasons
import ./state { State }

// Everything happens at this moment.
pub fn noon() -> Moment { time.parse("2027-03-01T12:00:00Z") else never }

pub fn acting_as(member_id: Str) -> Tx { fake_tx(member_id, noon()) }

// Returns the club's id.
pub fn start(edit db: State, edit ann: Tx, player_ids: [Str]) -> Text {
  db.names.put("ann", "ann")
  club_id = clubs.start(edit db, edit ann, "Meeples")
  for id in player_ids { join(edit db, club_id, id) }
  club_id
}

pub fn join(edit db: State, club_id: Str, player_id: Str) {
  var tx = acting_as(player_id)
  code = roster.invite_code(fake_user("ann"), db, club_id)
  roster.join(edit db, edit tx, club_id, code, player_id)
}

pub fn end_season(edit db: State, edit ann: Tx, club_id: Str) {
  outlook = seasons.outlook(fake_user("ann"), db, club_id)
  seasons.end(edit db, edit ann, club_id, Seen.of(outlook), "Next")
}
