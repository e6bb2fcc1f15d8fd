import calls { Edit, Seen }
import server/scenarios { TestClient, kill, start }
import ./friends { Friends }
import ./main { play }
import ./verdicts

with scenarios

fn titles(club: Friends, filter: Filter, search: Str = "", page: Int = 1) -> List<Text> {
  found = club.ann.send(Server.games.list(club.id, none, filter, search, page))
  found.games.map(shown => Text(shown.report.title))
}

fn attempt(member: TestClient, club_id: Str, shown: GameView, action: GameAction) {
  (id, seen) = (shown.id, Seen.of(shown.report))
  match action {
    :confirm => member.send(Server.verdicts.confirm(club_id, id, seen))
    :object => member.send(Server.verdicts.object(club_id, id, seen, "Wrong"))
    :correct =>
      _ = member.send(Server.reporting.correct(club_id, id, Edit.of(shown.report, shown.report)))
    :withdraw => member.send(Server.reporting.withdraw(club_id, id, seen))
    :strike => member.send(Server.verdicts.strike(club_id, id, seen, "Wrong"))
    :restore => member.send(Server.verdicts.restore(club_id, id, seen))
  }
}

// Ann hosts, Bo logged the game, Cy played in it, and Di didn't.
table expected_actions(name: Str, status: Status) -> Str {
  "Ann" | :struck  => "restore"
  "Ann" | _        => "strike"
  "Bo"  | :waiting => "correct withdraw"
  "Cy"  | :waiting => "confirm object"
  "Cy"  | :counted => "object"
  _     | _        => ""
}

test "each member is offered just what the server lets them do" {
  play(() => {
    club = Friends()
    (name, status) = (each("Ann", "Bo", "Cy", "Di"), each(Status.waiting, :counted, :struck))
    for action in GameAction.all {
      id = club.log("Azul", 30, "Bo Cy")
      if status is not :waiting { club.confirm("Cy", id) }
      if status is :struck { club.strike(id) }
      shown = club.member(name).send(Server.games.one(club.id, id))
      expect shown.allowed.map(it => it.name).join(" ") == expected_actions(name, status)
      expect shown.allowed.has(action)
        != (attempt(club.member(name), club.id, shown, action) fails _)
    }
  })
}

test "games are listed by day, newest first, and can be filtered" {
  play(() => {
    club = Friends()
    _ = club.play("Azul", 30, "Ann Bo")
    _ = club.log("Brass", 30, "Bo Cy", day: "2027-02-01")
    club.object("Cy", club.play("Catan", 30, "Bo Cy"), "I won")
    expect titles(club, :everything) == ["Catan", "Azul", "Brass"]
    expect titles(club, :mine) == ["Azul"]
    expect titles(club, :waiting) == ["Brass"]
    expect titles(club, :disputed) == ["Catan"]
    expect titles(club, :everything, search: "BRA") == ["Brass"]
  })
}

test "the second page starts where the first one ends" {
  play(() => {
    club = Friends()
    for number in 1..=14 { _ = club.log("{number}", 30, "Ann Bo") }
    expect titles(club, :everything, page: each(-1, 1)).last() == "3"
    expect titles(club, :everything, page: each(2, 99)) == ["2", "1"]
  })
}

test "a play that two people have logged is marked, but a different result isn't" {
  play(() => {
    club = Friends()
    first = club.play("Azul", 30, "Ann=Bo Cy")
    (second, rematch) = (club.log("azul ", 45, "Bo=Ann Cy"), club.log("Azul", 30, "Ann Bo Cy"))
    expect club.game(second).may_be_duplicate and not club.game(rematch).may_be_duplicate
    club.strike(first)
    expect not club.game(second).may_be_duplicate
  })
}

test "an objection isn't a veto, and stays unless its author confirms" {
  play(() => {
    club = Friends()
    id = club.log("Azul", 30, "Ann Bo Cy")
    for name in ["Bo", "Cy", "Cy"] { club.object(name, id, "Wrong") }
    attempt(club.ann, club.id, club.game(id), :correct)
    club.confirm("Bo", id)
    expect club.game(id).status is :counted
    expect club.game(id).objections.map(note => note.author) == ["Cy"]
  })
}

test "a game is logged once, even if the server crashes or its disk fails" {
  play(() => {
    club = Friends()
    logging = Server.reporting.log(club.id, club.report("Azul", 30, "Ann Bo"))
    same_call = club.ann.with_header("idempotency-key", "azul")
    _ = simulate(() => same_call.post_call(logging))
    id = same_call.send(logging)
    club.confirm("Bo", id)
    kill()
    start([])
    expect titles(club, :everything) == ["Azul"] and club.game(id).confirmer == "Bo"
  })
}
