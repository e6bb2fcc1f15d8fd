// The club that most scenes start from. Ann hosts it, and Bo, Cy and Di are its players.
import server/scenarios { TestClient }
import ./account { joined }
import ./clubs
import ./roster { Person }

pub data Friends { id: Text, ann: TestClient, bo: TestClient, cy: TestClient, di: TestClient }

pub fn Friends.new() -> Friends {
  ann = joined("Ann")
  id = ann.send(Server.clubs.start("Meeples"))
  (bo, cy, di) = (invited(ann, id, "Bo"), invited(ann, id, "Cy"), invited(ann, id, "Di"))
  Friends { id, ann, bo, cy, di }
}

pub fn invited(host: TestClient, club_id: Str, name: Str) -> TestClient {
  newcomer = joined(name)
  code = host.send(Server.roster.invite_code(club_id))
  newcomer.send(Server.roster.join(club_id, code, name))
  newcomer
}

pub fn named(member: TestClient, club_id: Str, name: Str) -> Person {
  everyone = member.send(Server.roster.list(club_id))
  everyone.first_where(person => person.name == name) else panic("nobody has that name")
}

pub fn Friends.person(self, name: Str) -> Person { named(@ann, @id, name) }
pub fn Friends.code(self) -> Text { @ann.send(Server.roster.invite_code(@id)) }
