// The club that most scenes start from. Ann hosts it, and Bo, Cy and Di are its players.
import calls { Edit, Seen }
import test_tabs { BrowserTab }
import time
import server/scenarios { TestClient }
import ../share/names { Reason }
import ../share/reordering { Reordering }
import ../share/scoring { Seat }
import ./account { joined }
import ./clubs
import ./games { GameView }
import ./guests { GuestView }
import ./reporting { Basis, Correction, Report }
import ./roster { Membership, Person }
import ./seasons { Outlook }
import ./standings
import ./takeovers { Proposal }
import ./verdicts

pub data Friends {
  id: Text,
  ann: TestClient,
  bo: TestClient,
  cy: TestClient,
  di: TestClient,
  ed: TestClient? = none,  // only in a club that he hosts
}

pub fn Friends.new() -> Friends {
  ann = joined("Ann")
  id = ann.send(Server.clubs.start("Meeples"))
  (bo, cy, di) = (invited(ann, id, "Bo"), invited(ann, id, "Cy"), invited(ann, id, "Di"))
  Friends { id, ann, bo, cy, di }
}

pub fn invited(host: TestClient, club_id: Str, name: Str) -> TestClient {
  newcomer = joined(name)
  code = host.send(Server.roster.invite_code(club_id))
  newcomer.send(Server.roster.join(club_id, code, name))
  newcomer
}

// Ed has joined and become the host, and Ann is a player.
pub fn Friends.hosted_by_ed() -> Friends {
  club = Friends()
  ed = invited(club.ann, club.id, "Ed")
  club.ann.send(Server.roster.set_host(club.id, seen_as(club.person("Ed")), true))
  ed.send(Server.roster.set_host(club.id, seen_as(club.person("Ann")), false))
  Friends { ..club, ed }
}

pub fn named(member: TestClient, club_id: Str, name: Str) -> Person {
  everyone = member.send(Server.roster.list(club_id))
  everyone.first_where(person => person.name == name) else panic("nobody has that name")
}

fn player_id(member: TestClient, club_id: Str, name: Str) -> Text {
  if not name.starts_with("(") { return named(member, club_id, name).id }
  all = member.send(Server.guests.list(club_id))
  all.first_where(guest => "({guest.name})" == name)?.id else panic("no guest has that name")
}

pub fn seen_as(person: Person) -> Seen<Membership> {
  Seen.of(Membership { id: person.id, role: person.role })
}

pub fn Friends.person(self, name: Str) -> Person { named(@ann, @id, name) }
pub fn Friends.code(self) -> Text { @ann.send(Server.roster.invite_code(@id)) }

pub fn Friends.add_guest(self, name: Str) -> Text { @bo.send(Server.guests.add(@id, name)) }
pub fn Friends.guests(self) -> List<GuestView> { @ann.send(Server.guests.list(@id)) }

// Every scene starts on this day.
const first_day = "2027-03-01"

// `order` has the winner first, with `=` between those who tied, as in "Ann Bo=Cy Di". A guest's
// name is in parentheses.
pub fn report_in(
  member: TestClient,
  club_id: Str,
  title: Str,
  minutes: Int,
  order: Str,
  day: Str = first_day,
) -> Report {
  var seats = List<Seat>()
  for tied in order.split(' ') {
    place = seats.size + 1
    for name in tied.split('=') {
      seats.push(Seat { player_id: player_id(member, club_id, name), place })
    }
  }

  Report { title, played_on: time.Date.parse(day) else never, minutes, seats }
}

pub fn Friends.report(self, title: Str, minutes: Int, order: Str, day: Str = first_day) -> Report {
  report_in(@ann, @id, title, minutes, order, day)
}

pub fn Friends.member(self, name: Str) -> TestClient {
  match name {
    "Ann" => @ann
    "Bo" => @bo
    "Cy" => @cy
    "Di" => @di
    "Ed" => @ed else panic("Ed isn't in this club")
    else => panic("none of the friends has that name")
  }
}

pub fn Friends.host(self) -> TestClient { @ed else @ann }

// Has the first member that's named log a game, and returns its id.
pub fn Friends.log(self, title: Str, minutes: Int, order: Str, day: Str = first_day) -> Text {
  @member(names_in(order)[0]).send(Server.reporting.log(@id, @report(title, minutes, order, day)))
}

// The same, and the second member confirms it.
pub fn Friends.play(self, title: Str, minutes: Int, order: Str, day: Str = first_day) -> Text {
  id = @log(title, minutes, order, day)
  @confirm(names_in(order)[1], id)
  id
}

fn names_in(order: Str) -> List<Text> {
  order.replace("=", " ")
    .split(' ')
    .list()
    .filter(name => not name.starts_with("("))
    .map(name => Text(name))
}

pub fn Friends.game(self, id: Str) -> GameView { @ann.send(Server.games.one(@id, id)) }

pub fn Friends.card_for(self, name: Str, id: Str) -> GameView {
  @member(name).send(Server.games.one(@id, id))
}

fn Friends.seen_by(self, name: Str, id: Str) -> Seen<Basis> { Seen.of(@card_for(name, id).basis) }

// What the form for a correction sends.
pub fn correcting(was: Report, now: Report) -> Edit<Correction> {
  edited = if now.seats == was.seats {
    none
  } else {
    some(Reordering { from: was.seats, to: now.seats })
  }

  Edit.of(Correction(was), Correction { ..Correction(now), seats: was.seats, reordering: edited })
}

pub fn Friends.correct(self, id: Str, title: Str, minutes: Int, order: Str) {
  card = @game(id)
  change = correcting(card.report, @report(title, minutes, order))
  _ = @member(card.reporter).send(Server.reporting.correct(@id, id, change))
}

pub fn Friends.confirm(self, name: Str, id: Str) {
  @member(name).send(Server.verdicts.confirm(@id, id, @seen_by(name, id)))
}

pub fn Friends.object(self, name: Str, id: Str, reason: Reason?) {
  @member(name).send(Server.verdicts.object(@id, id, @seen_by(name, id), reason))
}

fn Friends.seen_by_host(self, id: Str) -> Seen<Basis> {
  Seen.of(@host().send(Server.games.one(@id, id)).basis)
}

pub fn Friends.strike(self, id: Str, reason: Str = "Logged twice") {
  @host().send(Server.verdicts.strike(@id, id, @seen_by_host(id), reason))
}

pub fn Friends.restore(self, id: Str) {
  @host().send(Server.verdicts.restore(@id, id, @seen_by_host(id)))
}

pub fn Friends.seen_outlook(self) -> Seen<Outlook> { seen_outlook_in(@host(), @id) }
pub fn Friends.end_season(self, next_name: Str = "Next") { end_season_in(@host(), @id, next_name) }

fn seen_outlook_in(host: TestClient, club_id: Str) -> Seen<Outlook> {
  Seen.of(host.send(Server.seasons.outlook(club_id)))
}

pub fn end_season_in(host: TestClient, club_id: Str, next_name: Str) {
  host.send(Server.seasons.end(club_id, seen_outlook_in(host, club_id), next_name))
}

// What the host is shown of a member's request to take over a guest.
pub fn Friends.proposal(self, member: Str, guest: Str) -> Seen<Proposal> {
  all = @host().send(Server.takeovers.requests(@id))
  found = all.first_where(it => it.member_name == member and it.guest_name == guest)
  Seen.of(found?.proposal else panic("there's no such request"))
}

pub fn Friends.approve(self, member: Str, guest: Str) {
  @host().send(Server.takeovers.approve(@id, @proposal(member, guest)))
}

// Has the member ask for the guest, and the host approve.
pub fn Friends.take_over(self, member: Str, guest: Str) {
  @member(member).send(Server.takeovers.ask(@id, player_id(@ann, @id, "({guest})")))
  @approve(member, guest)
}

// Gives the table in the form "Ann 4, Bo -6, (Flo) 2".
pub fn Friends.points(self, season: Int? = none) -> Text {
  rows = @ann.send(Server.standings.of_season(@id, season)).rows
  rows
    .map(row => if row.rank is none {
      "({row.name}) {row.tally.points}"
    } else {
      "{row.name} {row.tally.points}"
    })
    .join(", ")
}

// Opens one of the club's screens, such as "/games".
pub fn Friends.open(self, name: Str, screen: Str = "") -> BrowserTab {
  @member(name).open_tab("/clubs/{@id}{screen}")
}

// A season whose figures have been worked out by hand, under the cap of 8.
//
//              stake   Ann    Bo    Cy    Di
//     Catan      4     +12     0     0   -12
//     Azul       2      +4     0    -4
//     Brass      8      -8   -24   +24    +8
//     azul       2      +4    +4    -2    -6
//     total            +12   -20   +18   -10
pub fn Friends.midseason() -> Friends {
  club = Friends()
  _ = club.play("Brass", 300, "Cy Di Ann Bo", day: "2027-02-11")
  _ = club.play("Catan", 60, "Ann Bo=Cy Di", day: "2027-02-04")
  _ = club.play("Azul", 30, "Ann Bo Cy", day: "2027-02-04")
  _ = club.play("azul", 30, "Bo=Ann Cy Di", day: "2027-02-18")

  // These two don't count.
  _ = club.log("Go", 120, "Bo Cy")
  club.strike(club.play("Chess", 120, "Di Cy"))
  club
}

// Ed hosts the club, and the guest Flo has won a game of Catan, which Ann logged and Bo confirmed.
pub data Visit { club: Friends, flo: Text, catan: Text }

pub const after_catan = "Ann 4, Bo -4, Cy -12, (Flo) 12"

pub fn Visit.new() -> Visit {
  club = Friends.hosted_by_ed()
  flo = club.add_guest("Flo")
  catan = club.play("Catan", 60, "(Flo) Ann Bo Cy")
  Visit { club, flo, catan }
}
