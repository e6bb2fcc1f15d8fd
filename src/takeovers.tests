import calls { Seen }
import test_tabs { css }
import server/scenarios { TestClient }
import ./friends { Friends, Visit, after_catan, seen_as }
import ./games
import ./guests
import ./main { play }
import ./reporting { Basis }
import ./roster
import ./verdicts

with scenarios

fn Visit.ask(self, member: TestClient) { member.send(Server.takeovers.ask(@club.id, @flo)) }

// The names of the guests that this member has asked for.
fn Visit.asked_by(self, member: TestClient) -> List<Text> {
  all = member.send(Server.guests.list(@club.id))
  all.filter(guest => guest.is_asked_for).map(guest => Text(guest.name))
}

fn Visit.seen_by_ed(self, id: Str) -> Seen<Basis> {
  Seen.of(@ed.send(Server.games.one(@club.id, id)).basis)
}

test "nobody asks for a guest whom they've sat with, even in a game that doesn't count" {
  play(() => {
    visit = Visit()
    Visit { club, ed, flo: _, catan } = copy visit
    refusal = "Catan seats both Cy and the guest Flo, and nobody can be at a table twice."
    expect visit.ask(club.cy) fails e and e.message == refusal
    ed.send(Server.verdicts.strike(club.id, catan, visit.seen_by_ed(catan), "Unclear"))
    expect visit.ask(club.cy) fails e and e.message == refusal

    _ = club.log("Go", 15, "Ann Di (Flo)")
    expect visit.ask(club.di) fails e and e.message.starts_with("Go seats both Di and")
    expect club.di.send(Server.takeovers.ask(club.id, club.person("Ed").id)) fails e
      and e.message == "That guest isn't in this club."
  })
}

test "a request lapses if its member leaves or is removed, and other people's don't" {
  play(() => {
    visit = Visit()
    Visit { club, ed, flo: _, catan: _ } = copy visit
    for member in [copy club.di, copy ed] { visit.ask(member) }
    club.di.send(Server.takeovers.ask(club.id, club.add_guest("Gus")))
    expect visit.asked_by(club.di) == ["Flo", "Gus"] and visit.asked_by(club.bo).is_empty()
    if each(true, false) {
      club.di.send(Server.roster.leave(club.id))
    } else {
      ed.send(Server.roster.remove(club.id, seen_as(club.person("Di"))))
    }

    club.di.send(Server.roster.join(club.id, ed.send(Server.roster.invite_code(club.id)), "Di"))
    expect visit.asked_by(club.di).is_empty() and visit.asked_by(ed) == ["Flo"]
  })
}

// ## Through the page

test "a member asks for a guest and withdraws the request, and no points move" with test_tabs {
  play(() => {
    visit = Visit()
    tab = visit.club.open("Di", "/members")
    tab.click("Ask to take over Flo (guest)")
    expect tab.texts(css(".guests small"))
      == ["Guest · You've asked to take them over. A host has to approve."]
    expect visit.club.points() == after_catan
    tab.click("Withdraw your request for Flo (guest)")
    expect tab.texts(css(".guests small")) == ["Guest"] and visit.asked_by(visit.club.di).is_empty()
  })
}
