import calls { Edit, Seen }
import tasks
import test_tabs { css }
import server/scenarios { TestClient, kill, start, wait }
import ../share/scoring { parts_per_win }
import ./friends { Friends, Visit, after_catan, correcting, invited, seen_as }
import ./games { Filter }
import ./guests
import ./main { play }
import ./phone
import ./players
import ./reporting { Basis, fill_in, preview }
import ./roster
import ./seasons
import ./standings
import ./verdicts

with scenarios

fn Visit.ask(self, member: TestClient) { member.send(Server.takeovers.ask(@club.id, @flo)) }

// The names of the guests that this member has asked for.
fn Visit.asked_by(self, member: TestClient) -> List<Text> {
  all = member.send(Server.guests.list(@club.id))
  all.filter(guest => guest.is_asked_for).map(guest => Text(guest.name))
}

// The requests that Ed is told of, in the form "Di for Flo, 1 12", with the games and the points.
fn Visit.requests(self) -> List<Text> {
  all = @club.host().send(Server.takeovers.requests(@club.id))
  all.map(it => "{it.member_name} for {it.guest_name}, {it.proposal.games} {it.proposal.points}")
}

fn Visit.titles(self, member: TestClient, filter: Filter) -> List<Text> {
  member.send(Server.games.list(@club.id, none, filter, "", 1)).games
    .map(card => Text(card.report.title))
}

test "the guest Flo joins as Flo, and her games become hers" {
  play(() => {
    visit = Visit()
    club = visit.club
    azul = club.log("Azul", 30, "Ann (Flo) Bo")
    club.object("Bo", azul, "I beat Flo")
    flo = invited(club.host(), club.id, "Flo")
    club.confirm("Di", flo.send(Server.reporting.log(club.id, club.report("Hive", 15, "Flo Di"))))
    expect flo.send(Server.verdicts.confirm(club.id, azul, Seen.of(club.game(azul).basis))) fails e
      and e.message == "Only someone who played can confirm a game."

    visit.ask(flo)
    expect club.points() == "Ann 4, Flo 1, Di -1, Bo -4, Cy -12, (Flo) 12"
    expect visit.requests() == ["Flo for Flo, 1 12"]
    club.approve("Flo", "Flo")
    first = flo.send(Server.standings.of_season(club.id, none)).rows[0]
    expect (first.name, first.rank, first.tally.points, first.best?.title)
      == ("Flo", 1, 13, "Catan")
    expect first.tally.win_parts == 2 * parts_per_win
      and 4 * first.tally.expected_parts == 3 * parts_per_win
    rivals = flo.send(Server.players.profile(club.id, first.id, none)).record?.rivalries else []
    expect rivals.map(it => "{it.name} {it.points}") == ["Ann 4", "Bo 4", "Cy 4", "Di 1"]
    expect visit.titles(flo, :new) == ["Catan"]
    expect club.game(azul).objections.map(it => (copy it.author, it.is_marked)) == [("Bo", false)]

    flo.send(
      Server.verdicts.object(
        club.id,
        visit.catan,
        Seen.of(club.game(visit.catan).basis),
        "It was shorter",
      )
    )
    flo.send(Server.verdicts.confirm(club.id, azul, Seen.of(club.game(azul).basis)))
    kill()
    start([])
    expect club.points() == "Flo 13, Ann 8, Di -1, Bo -8, Cy -12"
  })
}

test "only another host approves, and only while no game seats both" {
  play(() => {
    visit = Visit()
    (club, ed) = (visit.club, visit.club.host())
    for member in [copy club.di, copy ed] { visit.ask(member) }
    for (caller, asker) in [
      (copy ed, "Ed"),
      (copy club.bo, "Ed"),
      (copy club.bo, "Di"),
      (copy club.di, "Di"),
    ] {
      expect caller.send(Server.takeovers.approve(club.id, club.proposal(asker, "Flo"))) fails e
        and e.kind is :forbidden
      expect caller.send(Server.takeovers.decline(club.id, club.proposal(asker, "Flo"))) fails e
        and e.kind is :forbidden
    }

    expect club.di.send(Server.takeovers.requests(club.id)).is_empty()
    go = club.log("Go", 15, "Ann Di (Flo)")
    expect club.approve("Di", "Flo") fails e and e.message.starts_with("Go seats both Di and")
    club.ann.send(Server.reporting.withdraw(club.id, go, Seen.of(club.game(go).basis)))
    club.approve("Di", "Flo")
    expect club.points() == "Di 12, Ann 4, Bo -4, Cy -12" and visit.requests().is_empty()
    expect visit.ask(ed) fails e and e.message == "The guest Flo has been taken over by Di."
  })
}

test "a member may take over two guests, unless they sat together" {
  play(() => {
    visit = Visit()
    (club, ed) = (visit.club, visit.club.host())
    (gus, hal) = (club.add_guest("Gus"), club.add_guest("Hal"))
    _ = club.play("Azul", 30, "(Gus) (Flo) Bo Cy")
    for id in [copy visit.flo, gus, hal] { club.di.send(Server.takeovers.ask(club.id, id)) }
    expect visit.requests() == ["Di for Flo, 2 14", "Di for Gus, 1 6", "Di for Hal, 0 0"]
    for guest in ["Flo", "Hal"] { club.approve("Di", guest) }
    expect club.approve("Di", "Gus") fails e
      and e.message.starts_with("Azul seats both Di and the guest Gus")

    club.di.send(Server.roster.leave(club.id))
    club.di.send(Server.roster.join(club.id, ed.send(Server.roster.invite_code(club.id)), "Di"))
    expect club.points() == "Di 14, Ann 4, Bo -6, Cy -18, (Gus) 6" and visit.requests().is_empty()
  })
}

test "an ended season keeps its guest" {
  play(() => {
    visit = Visit()
    club = visit.club
    club.end_season()
    final = club.di.send(Server.standings.of_season(club.id, 1))
    _ = club.play("Azul", 30, "(Flo) Ann Bo")

    // Cy sat with Flo, but only in the season that has ended.
    for member in [copy club.cy, copy club.di] { visit.ask(member) }
    club.approve("Di", "Flo")
    kill()
    start([])
    expect club.points() == "Di 4, Ann 0, Bo -4" and club.points(season: 1) == after_catan
    expect club.di.send(Server.standings.of_season(club.id, 1)) == final
    expect club.di.send(Server.seasons.list(club.id))[1].champions == ["Ann"]
    expect club.game(visit.catan).finishers[0].is_guest
  })
}

test "nobody asks for a guest whom they've sat with, even in a game that doesn't count" {
  play(() => {
    visit = Visit()
    club = visit.club
    refusal = "Catan seats both Cy and the guest Flo, and nobody can be at a table twice."
    expect visit.ask(club.cy) fails e and e.message == refusal
    club.strike(visit.catan, "Unclear")
    expect visit.ask(club.cy) fails e and e.message == refusal

    _ = club.log("Go", 15, "Ann Di (Flo)")
    expect visit.ask(club.di) fails e and e.message.starts_with("Go seats both Di and")
    expect club.di.send(Server.takeovers.ask(club.id, club.person("Ed").id)) fails e
      and e.message == "That guest isn't in this club."
  })
}

test "a request lapses if its member leaves or is removed, and other people's don't" {
  play(() => {
    visit = Visit()
    (club, ed) = (visit.club, visit.club.host())
    for member in [copy club.di, copy ed] { visit.ask(member) }
    club.di.send(Server.takeovers.ask(club.id, club.add_guest("Gus")))
    expect visit.asked_by(club.di) == ["Flo", "Gus"] and visit.asked_by(club.bo).is_empty()
    if each(true, false) {
      club.di.send(Server.roster.leave(club.id))
    } else {
      ed.send(Server.roster.remove(club.id, seen_as(club.person("Di"))))
    }

    club.di.send(Server.roster.join(club.id, ed.send(Server.roster.invite_code(club.id)), "Di"))
    expect visit.asked_by(club.di).is_empty() and visit.asked_by(ed) == ["Flo"]
  })
}

test "a correction that still has the guest is refused by the member's name" {
  play(() => {
    visit = Visit()
    club = visit.club
    (with_flo, without) = (club.log("Azul", 30, "Ann (Flo) Bo"), club.log("Go", 30, "Ann Bo"))
    opened = [club.game(with_flo), club.game(without)]
    club.take_over("Di", "Flo")
    for card in opened {
      change = correcting(card.report, club.report("Azul", 45, "Ann (Flo) Bo"))
      expect club.ann.send(Server.reporting.correct(club.id, card.id, change)) fails e
        and e.message == "The guest Flo has been taken over by Di."
        and e.code == "changed_elsewhere"
    }
  })
}

test "of two approvals and a game that seats both people, just one gets through" {
  play(() => {
    visit = Visit()
    club = visit.club
    club.host().send(Server.roster.set_host(club.id, seen_as(club.person("Bo")), true))
    for member in [copy club.di, club.host()] { visit.ask(member) }
    attempts = [
      club.host().new_call(Server.takeovers.approve(club.id, club.proposal("Di", "Flo"))),
      club.bo.new_call(Server.takeovers.approve(club.id, club.proposal("Ed", "Flo"))),
      club.ann.new_call(Server.reporting.log(club.id, club.report("Go", 15, "Ann Di Ed (Flo)"))),
    ]

    statuses = simulate(only: [], () => tasks.map_index(3, i => attempts[i].send().status()))
    outcome = (statuses, club.points(), visit.requests().size)
    expect outcome == ([200, 404, 400], "Di 12, Ann 4, Bo -4, Cy -12", 0)
      or outcome == ([404, 200, 400], "Ed 12, Ann 4, Bo -4, Cy -12", 0)
      or outcome == ([400, 400, 200], after_catan, 2)
  })
}

// ## Through the page

test "a member asks for a guest and withdraws the request, and no points move" with test_tabs {
  play(() => {
    visit = Visit()
    tab = visit.club.open("Di", "/members")
    tab.click("Ask to take over Flo (guest)")
    expect tab.texts(css(".guests small"))
      == ["Guest · You've asked to take them over. A host has to approve."]
    expect visit.club.points() == after_catan
    tab.click("Withdraw your request for Flo (guest)")
    expect tab.texts(css(".guests small")) == ["Guest"] and visit.asked_by(visit.club.di).is_empty()
  })
}

test "a host is told of a request, is warned, and approves, and everyone sees the record"
    with test_tabs {
  play(() => {
    visit = Visit()
    (club, ed) = (visit.club, visit.club.host())
    for member in [copy club.di, copy ed] { visit.ask(member) }
    expect not club.open("Bo").screen().contains("take over")
    tab = club.open("Ed")
    expect tab.texts(css(".requests li")) == [
      "Di asks to take over Flo (guest) 1 counted game and +12 points this season Approve Decline",
      "Ed asks to take over Flo (guest) 1 counted game and +12 points this season For another host",
    ]

    tab.click("Approve Di for Flo (guest)")
    expect tab.has_text(css("dialog"), "This is final") and club.points() == after_catan
    tab.click("Approve for good")
    expect tab.is_visible("Di leads by 8 points") and not tab.screen().contains("Flo")

    bo = club.open("Bo", "/members")
    expect bo.texts(css(".guests li"))
      == ["F Flo Guest · Taken over by Di, approved by Ed on Mar 1, 2027."]
    bo.click("Log a game")
    bo.type("Find or add a guest", "Fl")
    expect not bo.screen().contains("Flo")
  })
}

test "approval is stopped once if the guest's record has changed under the host's eyes"
    with test_tabs {
  play(() => {
    visit = Visit()
    visit.ask(visit.club.di)
    (seen, tab) = (visit.club.proposal("Di", "Flo"), visit.club.open("Ed"))
    tab.click("Approve Di for Flo (guest)")
    _ = visit.club.play("Azul", 30, "(Flo) Ann Bo")
    expect visit.club.host().send(Server.takeovers.approve(visit.club.id, seen)) fails e
      and e.code == "changed_elsewhere"
    wait(2s)
    tab.click("Approve for good")
    expect tab.screen().contains("has changed since") and visit.requests() == ["Di for Flo, 2 16"]
    for label in ["Approve Di for Flo (guest)", "Approve for good"] { tab.click(label) }
    expect visit.club.points() == "Di 16, Ann 4, Bo -8, Cy -12"
  })
}

test "a request shows the guest's figures as they change, and Decline is stopped once for that"
    with test_tabs {
  play(() => {
    club = Friends()
    flo = club.add_guest("Flo")
    _ = club.play("Nim", 15, "Ann (Flo)=Bo")
    club.di.send(Server.takeovers.ask(club.id, flo))
    tab = club.open("Ann")
    expect tab.texts(css(".requests small")) == ["1 counted game and −1 point this season"]
    _ = club.play("Azul", 30, "(Flo) Bo Cy")
    wait(2s)
    expect tab.texts(css(".requests small")) == ["2 counted games and +3 points this season"]
    for left in [1, 0] {
      tab.click("Decline Di for Flo (guest)")
      wait(1s)
      expect club.ann.send(Server.takeovers.requests(club.id)).size == left
    }

    expect club.points() == "Ann 2, Bo -1, Cy -4, (Flo) 3"
  })
}

test "requests are paged, and one that's declined moves nothing and may be made again"
    with test_tabs {
  play(() => {
    visit = Visit()
    club = visit.club
    for number in 1..=4 {
      club.bo.send(Server.takeovers.ask(club.id, club.add_guest("G{number}")))
    }

    visit.ask(club.di)
    (seen, tab) = (club.proposal("Di", "Flo"), club.open("Ed"))
    for label in ["Next page", "Decline Di for Flo (guest)"] { tab.click(label) }
    expect tab.count(css(".requests li")) == 4 and not tab.is_visible("Next page")
    expect club.host().send(Server.takeovers.approve(club.id, seen)) fails e
      and e.kind is :not_found
    expect club.points() == after_catan
    visit.ask(club.di)
  })
}

test "a form that still has the guest is refused by the member's name, and can be put right"
    with test_tabs {
  set_time_limit(2m)
  play(() => {
    visit = Visit()
    tab = visit.club.open("Bo", "/log")
    fill_in(tab, "60", ["Flo (guest)", "Ann", "Bo", "Cy"])
    tab.type("Game", "Catan")
    visit.club.take_over("Di", "Flo")
    wait(2s)
    tab.click("Log this game")
    expect tab.is_visible("The guest Flo has been taken over by Di.")
    expect tab.value("Game") == "Catan"
      and preview(tab) == "1 Flo (guest) +12 2 Ann +4 3 Bo −4 4 Cy −12"

    for label in ["Remove Flo (guest)", "Add Di"] { tab.click(label) }
    tab.focus("Move Di")
    for key in ["space", "up", "up", "up", "space"] { tab.press(key) }
    tab.click("Log this game")
    expect tab.texts(css(".finishers li")) == ["1 Di +12", "2 Ann +4", "3 Bo −4", "4 Cy −12"]
    expect tab.screen().contains("Was it logged twice?")
  })
}

test "the longest guest's name doesn't push any screen past a phone's edge" with test_tabs {
  set_time_limit(2m)
  play(() => {
    visit = Visit()
    Visit { club, flo, catan } = copy visit
    _ = club.host().send(Server.guests.rename(club.id, flo, Edit.of("Flo", "Christabel".repeat(4))))
    visit.ask(club.di)
    tab = club.open("Ed")
    screens: List<Text> = ["", "/games/{catan}", "/log", "/members", "/players/{flo}"]
    phone.check_screens(tab, club, screens, [360], () => {
      expect tab.screen().contains("Christabel")
    })
  })
}
