import calls { Edit }
import tasks
import test_tabs
import server/scenarios { anonymous, wait }
import ./account { joined }
import ./friends { Friends, correcting, seen_as }
import ./main { play }
import ./roster

with scenarios

test "only someone who played, other than the reporter, can confirm a game" {
  play(() => {
    club = Friends()
    report = club.report("Azul", 30, "Bo Cy")
    id = club.bo.send(Server.reporting.log(club.id, report))
    confirming = Server.verdicts.confirm(club.id, id, Seen.of(Basis { report }))
    expect club.bo.send(confirming) fails e
      and e.message == "You logged this game, so someone else has to confirm it."
    for onlooker in [copy club.ann, copy club.di] {
      expect onlooker.send(confirming) fails e
        and e.message == "Only someone who played can confirm a game."
    }

    expect joined("Mal").send(confirming) fails e and e.kind is :not_found
    expect anonymous().send(confirming) fails e and e.kind is :signed_out
    club.cy.send(confirming)
  })
}

test "of three who confirm at once, two are told that it's done" {
  play(() => {
    club = Friends()
    report = club.report("Azul", 30, "Ann Bo Cy Di")
    id = club.ann.send(Server.reporting.log(club.id, report))
    players = [copy club.bo, copy club.cy, copy club.di]
    replies = simulate(only: [], () => {
      tasks.map_index(
        3,
        i => players[i].post_call(Server.verdicts.confirm(club.id, id, Seen.of(Basis { report }))),
      )
    })

    expect replies.count(reply => reply.status() == 200) == 1
    expect replies.count(reply => reply.contains("already been confirmed")) == 2
  })
}

test "a game that has been corrected can't be confirmed from a screen that's behind" {
  play(() => {
    club = Friends()
    (first, second) = (club.report("Azul", 30, "Cy Bo"), club.report("Azul", 30, "Bo Cy"))
    id = club.bo.send(Server.reporting.log(club.id, first))
    _ = club.bo.send(Server.reporting.correct(club.id, id, correcting(first, second)))
    expect club.cy.send(Server.verdicts.confirm(club.id, id, Seen.of(Basis {
      report: first,
    }))) fails e and e.code == "changed_elsewhere"

    club.cy.send(Server.verdicts.confirm(club.id, id, Seen.of(Basis { report: second })))
    expect club.bo.send(Server.reporting.correct(club.id, id, correcting(second, first))) fails e
      and e.message == "This game has already been confirmed."
  })
}

test "if a game is withdrawn and confirmed at once, just one of those happens" {
  play(() => {
    club = Friends()
    report = club.report("Azul", 30, "Cy Bo")
    (id, seen) = (club.bo.send(Server.reporting.log(club.id, report)), Seen.of(Basis { report }))
    replies = simulate(only: [], () => {
      tasks.map_index(2, i => {
        if i == 0 {
          return club.bo.post_call(Server.reporting.withdraw(club.id, id, seen))
        }

        club.cy.post_call(Server.verdicts.confirm(club.id, id, seen))
      })
    })

    expect replies.count(reply => reply.status() == 200) == 1
  })
}

// ## Through the page

test "a Restore that arrives late doesn't undo another host's newer strike" with test_tabs {
  play(() => {
    club = Friends()
    club.ann.send(Server.roster.set_host(club.id, seen_as(club.person("Di")), true))
    id = club.play("Azul", 30, "Bo Cy")
    club.strike(id)
    tab = club.open("Di", "/games")
    tab.set_network(:late_request(5s))
    for label in ["More for Azul", "Restore it"] { tab.click(label) }
    club.restore(id)
    club.strike(id, reason: "Bo cheated")
    wait(10s)
    expect club.game(id).status is :struck
    expect tab.screen().contains("has changed since")
  })
}

table Press | labels: Str                                | is_struck: Bool | is_disputed: Bool {
  confirm   | "Confirm Azul"                             | false           | false
  relent    | "Confirm Azul"                             | false           | true
  object    | "More for Azul, Object to it, Object"      | false           | false
  drop      | "More for Azul, Drop my objection"         | false           | true
  strike    | "More for Azul, Strike it out, Strike out" | false           | false
  restore   | "More for Azul, Restore it"                | true            | false
}

// Ann hosts and played, so she has every verdict, and she's using a second device meanwhile.
test "no verdict erases a strike or an objection that's newer than its screen" with test_tabs {
  play(() => {
    (club, press) = (Friends(), each(Press.all))
    id = club.log("Azul", 30, "Bo Ann")
    if press.is_disputed { club.object("Ann", id, "Older") }
    if press.is_struck { club.strike(id, reason: "Older") }

    tab = club.open("Ann", "/games")
    tab.set_network(:late_request(5s))
    for label in press.labels.split_text(", ") {
      if tab.is_visible("Reason") { tab.type("Reason", "Older") }
      tab.click(label)
    }

    if press.is_struck { club.restore(id) }
    if each(true, false) {
      club.strike(id, reason: "Newer")
    } else {
      club.object("Ann", id, "Newer")
    }

    newer = club.game(id)
    wait(10s)
    expect club.game(id) == newer
  })
}
