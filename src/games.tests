import calls { Edit, Seen }
import test_tabs { css }
import server/scenarios { TestClient, kill, start, wait }
import ./account { joined }
import ./clubs
import ./friends { Friends, correcting }
import ./main { play }
import ./verdicts

with scenarios

fn titles(club: Friends, filter: Filter, search: Str = "", page: Int = 1) -> List<Text> {
  found = club.ann.send(Server.games.list(club.id, none, filter, search, page))
  found.games.map(shown => Text(shown.report.title))
}

fn attempt(member: TestClient, club_id: Str, shown: GameView, action: GameAction) {
  (id, seen) = (shown.id, Seen.of(shown.basis))
  match action {
    :confirm => member.send(Server.verdicts.confirm(club_id, id, seen))
    :object => member.send(Server.verdicts.object(club_id, id, seen, "Wrong"))
    :drop => member.send(Server.verdicts.object(club_id, id, seen, none))
    :correct =>
      _ = member.send(Server.reporting.correct(club_id, id, correcting(shown.report, shown.report)))
    :withdraw => member.send(Server.reporting.withdraw(club_id, id, seen))
    :strike => member.send(Server.verdicts.strike(club_id, id, seen, "Wrong"))
    :restore => member.send(Server.verdicts.restore(club_id, id, seen))
  }
}

// Ann hosts, Bo logged the game, Cy played in it, and Di didn't.
table expected_actions(name: Str, status: Status) -> Str {
  "Ann" | :struck  => "restore"
  "Ann" | _        => "strike"
  "Bo"  | :waiting => "correct withdraw"
  "Cy"  | :waiting => "confirm object"
  "Cy"  | :counted => "object"
  _     | _        => ""
}

test "each member is offered just what the server lets them do" {
  play(() => {
    club = Friends()
    (name, status) = (each("Ann", "Bo", "Cy", "Di"), each(Status.waiting, :counted, :struck))
    for action in GameAction.all {
      id = club.log("Azul", 30, "Bo Cy")
      if status is not :waiting { club.confirm("Cy", id) }
      if status is :struck { club.strike(id) }
      shown = club.member(name).send(Server.games.one(club.id, id))
      expect shown.allowed.map(it => it.name).join(" ") == expected_actions(name, status)
      expect shown.allowed.has(action)
        != (attempt(club.member(name), club.id, shown, action) fails _)
    }
  })
}

test "the host of another club can't see or touch a game, under either club's id" {
  play(() => {
    (club, mal) = (Friends(), joined("Mal"))
    shown = club.game(club.log("Azul", 30, "Bo Cy"))
    expect mal.send(Server.games.list(club.id, none, :everything, "", 1)) fails e
      and e.kind is :not_found
    for club_id in [copy club.id, mal.send(Server.clubs.start("Rivals"))] {
      expect mal.send(Server.games.one(club_id, shown.id)) fails e and e.kind is :not_found
      for action in GameAction.all {
        expect attempt(mal, club_id, shown, action) fails e and e.kind is :not_found
      }
    }
  })
}

test "games are listed by day, newest first, and can be filtered" {
  play(() => {
    club = Friends()
    _ = club.play("Azul", 30, "Ann Bo")
    _ = club.log("Brass", 30, "Bo Cy", day: "2027-02-01")
    club.object("Cy", club.play("Catan", 30, "Bo Cy"), "I won")
    expect titles(club, :everything) == ["Catan", "Azul", "Brass"]
    expect titles(club, :mine) == ["Azul"]
    expect titles(club, :waiting) == ["Brass"]
    expect titles(club, :disputed) == ["Catan"]
    expect titles(club, :everything, search: "BRA") == ["Brass"]
  })
}

test "the second page starts where the first one ends" {
  play(() => {
    club = Friends()
    for number in 1..=14 { _ = club.log("{number}", 30, "Ann Bo") }
    expect titles(club, :everything, page: each(-1, 1)).last() == "3"
    expect titles(club, :everything, page: each(2, 99)) == ["2", "1"]
  })
}

test "a play that two people have logged is marked, but a different result isn't" {
  play(() => {
    club = Friends()
    first = club.play("Azul", 30, "Ann=Bo Cy")
    (second, rematch) = (club.log("azul ", 45, "Bo=Ann Cy"), club.log("Azul", 30, "Ann Bo Cy"))
    expect club.game(second).may_be_duplicate and not club.game(rematch).may_be_duplicate
    expect not club.game(club.log("Azul", 30, "Ann=Bo Cy", day: "2027-02-22")).may_be_duplicate
    club.strike(first)
    expect not club.game(second).may_be_duplicate
  })
}

test "a season's last game is marked if it's logged again in the next" {
  play(() => {
    club = Friends()
    _ = club.play("Azul", 30, "Bo Cy")
    club.end_season()
    expect club.game(club.log("Azul", 30, "Bo Cy")).may_be_duplicate
  })
}

test "an objection isn't a veto, and stays unless its author confirms" {
  play(() => {
    club = Friends()
    id = club.log("Azul", 30, "Ann Bo Cy")
    for name in ["Bo", "Cy", "Cy"] { club.object(name, id, "Wrong") }
    attempt(club.ann, club.id, club.game(id), :correct)
    club.confirm("Bo", id)
    expect club.game(id).status is :counted
    expect club.game(id).objections.map(note => note.author) == ["Cy"]
  })
}

test "a game is logged once, even if the server crashes or its disk fails" {
  play(() => {
    club = Friends()
    logging = Server.reporting.log(club.id, club.report("Azul", 30, "Ann Bo"))
    same_call = club.ann.with_header("idempotency-key", "azul")
    _ = simulate(() => same_call.post_call(logging))
    id = same_call.send(logging)
    club.confirm("Bo", id)
    kill()
    start([])
    expect titles(club, :everything) == ["Azul"] and club.game(id).confirmer == "Bo"
  })
}

// ## Through the page

test "a game shows each player's points, and who won what from whom" with test_tabs {
  play(() => {
    club = Friends()
    tab = club.open("Di", "/games")
    expect tab.is_visible("There are no games to show here.")
    _ = club.play("Catan", 50, "Cy Ann=Bo Di")
    wait(2s)
    tab.click("Catan")
    expect tab.texts(css(".facts")) == ["Mar 1, 2027 · 50 min · stake 3"]
    expect tab.texts(css(".finishers li")) == ["1 Cy +9", "2 Ann 0", "2 Bo 0", "4 Di −9"]
    expect tab.is_visible("Logged by Cy, confirmed by Ann")
    expect tab.texts(css("tr")) == [
      "Player vs Cy vs Ann vs Bo vs Di Total",
      "Cy · +3 +3 +3 +9",
      "Ann −3 · 0 +3 0",
      "Bo −3 0 · +3 0",
      "Di −3 −3 −3 · −9",
    ]
  })
}

test "a card gives no medal to someone who beat nobody" with test_tabs {
  play(() => {
    club = Friends()
    tab = club.open("Ann")
    for (order, medalists) in [
      ("Ann Bo", "Ann"),
      ("Ann=Bo", ""),
      ("Ann Bo=Cy", "Ann"),
      ("Ann=Bo Cy", "Ann Bo"),
      ("Ann Bo Cy Di", "Ann Bo Cy"),
    ] {
      tab.visit("/clubs/{club.id}/games/{club.play("Go", 15, order)}")
      expect tab.texts(css(".finishers .medal + .name")).join(" ") == medalists
    }
  })
}

test "the list is paged, searched and filtered" with test_tabs {
  play(() => {
    club = Friends()
    _ = club.log("Twilight Imperium", 480, "Ann Bo")
    for _ in 0..12 { _ = club.play("Azul", 30, "Ann Bo") }
    tab = club.open("Ann", "/games?page=2")
    expect tab.texts(css(".facts")) == ["Mar 1, 2027 · 8 h · capped at 8"]
    tab.type("Search by title", "azu")
    wait(1s)
    expect tab.count(css(".game")) == 12
    tab.click("Unconfirmed")
    expect tab.count(css(".game")) == 0
  })
}

test "a player objects and relents, and the host strikes the game out and restores it"
    with test_tabs {
  play(() => {
    club = Friends()
    id = club.play("Azul", 30, "Bo Cy")
    (cy, ann) = (club.open("Cy", "/games"), club.open("Ann", "/games"))
    for label in ["More for Azul", "Object to it"] { cy.click(label) }
    cy.type("Reason", "We miscounted")
    cy.click("Object")
    wait(2s)
    for label in ["More for Azul", "Strike it out"] { ann.click(label) }
    ann.type("Reason", "Cy is right")
    ann.click("Strike out")
    expect ann.texts(css(".remark"))
      == ["Cy objects: We miscounted", "Ann struck it out: Cy is right"]

    for label in ["More for Azul", "Restore it"] { ann.click(label) }
    wait(2s)
    for label in ["More for Azul", "Drop my objection"] { cy.click(label) }
    expect cy.count(css(".remark")) == 0 and club.game(id).status is :counted
  })
}

test "Confirm is stopped once if the game was corrected under the player's eyes" with test_tabs {
  play(() => {
    club = Friends()
    id = club.log("Azul", 30, "Bo Cy")
    tab = club.open("Cy", "/games")
    change = correcting(club.game(id).report, club.report("Azul", 120, "Bo Cy"))
    _ = club.bo.send(Server.reporting.correct(club.id, id, change))
    wait(2s)
    tab.click("Confirm Azul")
    expect tab.screen().contains("has changed since") and club.game(id).status is :waiting
    tab.click("Confirm Azul")
    expect tab.is_visible("Logged by Bo, confirmed by Cy")
  })
}

test "someone whose confirmation is overtaken by a withdrawal is told" with test_tabs {
  play(() => {
    club = Friends()
    id = club.log("Azul", 30, "Bo Cy")
    (bo, cy) = (club.open("Bo", "/games/{id}"), club.open("Cy", "/games"))
    expect not bo.is_visible("Confirm Azul")
    cy.set_network(:late_request(5s))
    cy.click("Confirm Azul")
    for label in ["More for Azul", "Withdraw it", "Withdraw"] { bo.click(label) }
    expect bo.is_visible("There are no games to show here.")
    wait(10s)
    expect cy.screen().contains("It may have been withdrawn.")
  })
}
