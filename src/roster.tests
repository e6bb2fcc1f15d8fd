import tasks
import test_tabs { css, open_tab }
import server/backend { fake_user }
import server/saved_state { fake_tx }
import server/scenarios { Call, StoredRow, TestClient, becomes_true, stored_rows, wait }
import ./account { join_by_form, joined }
import ./clubs
import ./fixes { Renaming }
import ./friends { Friends, seen_as }
import ./guests
import ./main { play }
import ./phone
import ./seasons { Settings }
import ./takeovers
import ./verdicts

with scenarios

test "nobody joins without the club's current link" {
  play(() => {
    (club, mal) = (Friends(), joined("Mal"))
    old_code = club.code()
    club.ann.send(Server.roster.renew_invite(club.id))
    for code in [old_code, "", copy club.id] {
      expect mal.send(Server.roster.invitation(club.id, code)) fails e and e.kind is :not_found
      expect mal.send(Server.roster.join(club.id, code, "Mal")) fails e and e.kind is :not_found
    }

    expect mal.send(Server.roster.list(club.id)) fails e and e.kind is :not_found
  })
}

test "a host who opens their own link stays a host" {
  play(() => {
    club = Friends()
    club.ann.send(Server.roster.join(club.id, club.code(), "Annie"))
    expect club.person("Ann").role is :host
  })
}

test "of two people who join under one name at once, only one gets it" {
  play(() => {
    (club, newcomers) = (Friends(), [joined("Sam"), joined("Samuel")])
    (code, names) = (club.code(), ["Sam", " SAM"])
    replies =
      tasks.map_index(2, i => newcomers[i].post_call(Server.roster.join(club.id, code, names[i])))
    expect replies.count(reply => reply.contains("has that name")) == 1
    expect club.ann.send(Server.roster.list(club.id)).size == 5
    expect club.bo.send(Server.roster.rename(club.id, Edit.of("Bo", "sam"))) fails e
      and e.message.contains("has that name")
  })
}

test "nobody passes for Bo by adding a character that can't be seen" {
  play(() => {
    (club, mal) = (Friends(), joined("Mal"))
    expect mal.send(Server.roster.join(club.id, club.code(), "Bo\u{200b}")) fails e
      and e.message.contains("has that name")
  })
}

table Word     | typed: Str   | read_as: Str {
  bo           | "Bo"         | "bo"
  bo_wide      | "Ｂｏ"       | "bo"
  zoe          | "Zoe"        | "zoe"
  zoe_accented | "ZO\u{cb}"   | "zoë"
  zoe_combined | "Zoe\u{308}" | "zoë"
}

table Hidden  | typed: Str {
  nothing     | ""
  zero_width  | "\u{200b}"
  soft_hyphen | "\u{ad}"
  filler      | "\u{3164}"
  order_mark  | "\u{feff}"
  control     | "\u{1}"
}

table Gap  | typed: Str {
  space    | " "
  spaces   | "  "
  no_break | "\u{a0}"
  new_line | "\n"
}

type Words = List<Word> where 1 <= it.size <= 2

data Disguise { words: Words, hidden: Hidden, gap: Gap }

fn Disguise.typed(self) -> Text {
  var text = ""
  for word in @words {
    for letter in word.typed.chars { text.add("{letter}{@hidden.typed}") }
    text.add("{@gap.typed}{@hidden.typed}")
  }

  text
}

test "a name is refused just when it reads the same as another's" (ann: Disguise, bo: Disguise) {
  var db = State(), host = fake_tx("ann", Moment.epoch()), guest = fake_tx("bo", Moment.epoch())
  db.names.put("ann", ann.typed())
  id = clubs.start(edit db, edit host, "Meeples")
  code = invite_code(fake_user("ann"), db, id)
  is_alike = ann.words.map(word => word.read_as) == bo.words.map(word => word.read_as)

  var renaming = copy db
  join(edit renaming, edit guest, id, code, "Cy")
  expect (rename(edit renaming, edit guest, id, Edit.of("Cy", bo.typed())) fails _) == is_alike
  expect (join(edit db, edit guest, id, code, bo.typed()) fails _) == is_alike
}

test "a player can't do what a host does" {
  play(() => {
    club = Friends()
    (bo, cy) = (club.bo, seen_as(club.person("Cy")))
    expect bo.send(Server.roster.invite_code(club.id)) fails e and e.kind is :forbidden
    expect bo.send(Server.roster.renew_invite(club.id)) fails e and e.kind is :forbidden
    expect bo.send(Server.roster.set_host(club.id, cy, true)) fails e and e.kind is :forbidden
    expect bo.send(Server.roster.remove(club.id, cy)) fails e and e.kind is :forbidden
    expect bo.send(Server.clubs.rename(club.id, Edit.of("Meeples", "Bo's"))) fails e
      and e.kind is :forbidden
  })
}

// Each of these would work for a host, in this order.
fn host_calls(club: Friends, caller: TestClient) -> List<Call> {
  settings = Settings { name: "Season 1", cap: 8 }
  (counted, struck) = (club.play("Azul", 30, "Bo Cy"), club.play("Azul", 30, "Bo Cy"))
  club.strike(struck)
  _ = club.ann.send(Server.fixes.add(club.id, struck, Edit.of("Azul", "AZUL")))
  (as_counted, as_struck) = (Seen.of(club.game(counted).basis), Seen.of(club.game(struck).basis))
  (flo, gus) = (club.add_guest("Flo"), club.add_guest("Gus"))
  for id in [copy flo, gus] { club.cy.send(Server.takeovers.ask(club.id, id)) }
  [
    caller.new_call(Server.guests.rename(club.id, flo, Edit.of("Flo", "Flora"))),
    caller.new_call(Server.takeovers.approve(club.id, club.proposal("Cy", "Flo"))),
    caller.new_call(Server.takeovers.decline(club.id, club.proposal("Cy", "Gus"))),
    caller.new_call(Server.fixes.undo(club.id, Seen.of(Renaming {
      number: 1,
      from: "Azul",
      to: "AZUL",
    }))),
    caller.new_call(Server.fixes.add(club.id, struck, Edit.of("Azul", "Blue"))),
    caller.new_call(Server.roster.invite_code(club.id)),
    caller.new_call(Server.roster.renew_invite(club.id)),
    caller.new_call(Server.roster.set_host(club.id, seen_as(club.person("Cy")), true)),
    caller.new_call(Server.roster.set_host(club.id, seen_as(club.person("Ann")), false)),
    caller.new_call(Server.roster.remove(club.id, seen_as(club.person("Di")))),
    caller.new_call(Server.clubs.rename(club.id, Edit.of("Meeples", "Bo's"))),
    caller.new_call(Server.seasons.update(club.id, 1, Edit.of(settings, Settings {
      ..settings,
      cap: 1,
    }))),
    caller.new_call(Server.verdicts.strike(club.id, counted, as_counted, "Spite")),
    caller.new_call(Server.verdicts.restore(club.id, struck, as_struck)),
    caller.new_call(Server.seasons.end(club.id, club.seen_outlook(), "Next")),
  ]
}

fn with_bo_as_host() -> Friends {
  club = Friends()
  club.ann.send(Server.roster.set_host(club.id, seen_as(club.person("Bo")), true))
  club
}

test "a new host has all of a host's powers" {
  play(() => {
    club = with_bo_as_host()
    for call in host_calls(club, club.bo) { expect call.send().status() == 200 }
  })
}

table Downfall             | status: Int | message: Str {
  demoted                  | 403         | "Only a host can do that."
  removed                  | 404         | "You aren't in this club."
  removed_and_invited_back | 403         | "Only a host can do that."
}

test "a host who is demoted or removed loses all those powers, and can't take them back" {
  play(() => {
    (club, downfall) = (with_bo_as_host(), each(Downfall.all))
    var attempts = host_calls(club, club.bo)
    as_host = seen_as(club.person("Bo"))
    if downfall is :demoted {
      club.ann.send(Server.roster.set_host(club.id, as_host, false))
    } else {
      club.ann.send(Server.roster.remove(club.id, as_host))
    }

    if downfall is :removed_and_invited_back {
      club.bo.send(Server.roster.join(club.id, club.code(), "Bo"))
    }

    attempts.push(
      club.bo.new_call(Server.roster.set_host(club.id, seen_as(club.person("Bo")), true))
    )
    attempts.push(club.bo.new_call(Server.roster.remove(club.id, seen_as(club.person("Ann")))))
    before = club_rows()
    for attempt in attempts {
      reply = attempt.send()
      expect reply.status() == downfall.status and reply.contains(downfall.message)
    }

    expect club_rows() == before and not before.is_empty()
  })
}

fn club_rows() -> List<StoredRow> {
  ["clubs", "roster", "guests", "takeover_requests", "seasons", "games"].flat_map(
    name => stored_rows(name)
  )
}

test "someone who is removed sees nothing, and can't come back by the old link" {
  play(() => {
    club = Friends()
    old_code = club.code()
    club.ann.send(Server.roster.remove(club.id, seen_as(club.person("Bo"))))
    expect club.bo.send(Server.clubs.mine()).is_empty()
    expect club.bo.send(Server.roster.list(club.id)) fails e and e.kind is :not_found
    expect club.bo.send(Server.roster.join(club.id, old_code, "Bo")) fails e
      and e.kind is :not_found
    club.bo.send(Server.roster.join(club.id, club.code(), "Bo"))
    expect club.person("Bo").role is :player
  })
}

test "a host can't drag back someone who has left" {
  play(() => {
    club = Friends()
    club.bo.send(Server.roster.leave(club.id))
    expect club.ann.send(Server.roster.set_host(club.id, seen_as(club.person("Bo")), false)) fails e
      and e.message == "They have left the club."
  })
}

test "a club keeps a host, even if two demote each other at once" {
  play(() => {
    club = Friends()
    ann = seen_as(club.person("Ann"))
    expect club.ann.send(Server.roster.leave(club.id)) fails e and e.kind is :forbidden
    expect club.ann.send(Server.roster.remove(club.id, ann)) fails e and e.kind is :forbidden

    club.ann.send(Server.roster.set_host(club.id, seen_as(club.person("Bo")), true))
    (hosts, rivals) = ([copy club.ann, copy club.bo], [seen_as(club.person("Bo")), ann])
    _ = tasks.map_index(
      2,
      i => hosts[i].post_call(Server.roster.set_host(club.id, rivals[i], false)),
    )
    expect club.cy.send(Server.roster.list(club.id)).count(person => person.role is :host) == 1
  })
}

// ## Through the page

test "a visitor follows the host's link, creates an account and takes a seat" with test_tabs {
  play(() => {
    club = Friends()
    ann = club.ann.open_tab("/clubs/{club.id}/members")
    ann.click("Copy link")
    path: Text = "/join/{club.id}/{club.code()}"
    expect ann.copied() is some(link) and link.starts_with("http") and link.ends_with(path)

    tab = open_tab(path, browser: "phone")
    join_by_form(tab, "Ed")
    tab.type("Your name in this club", "bo")
    tab.click("Join the club")
    expect tab.is_visible("Someone in this club has that name. Try adding an initial.")
    tab.type("Your name in this club", "Bo E")
    tab.click("Join the club")
    expect tab.address().starts_with("/clubs/{club.id}")
    everyone: List<Text> = ["Ann Host", "Bo Player", "Bo E Player", "Cy Player", "Di Player"]
    expect becomes_true(5s, () => ann.texts(css(".members li > div")) == everyone)
  })
}

test "a host renames the club, promotes one player and removes another" with test_tabs {
  play(() => {
    club = Friends()
    (tab, cy) =
      (club.ann.open_tab("/clubs/{club.id}/members"), club.cy.open_tab("/clubs/{club.id}/members"))
    tab.type("Club name", "Pawns")
    tab.click("Save the club's name")
    for label in [
      "Manage Bo",
      "Make a host",
      "Make host",
      "Manage Cy",
      "Remove from the club",
      "Remove",
    ] {
      tab.click(label)
    }

    expect tab.texts(css(".brand")) == ["Pawns"]
    expect tab.texts(css(".members li > div"))
      == ["Ann Host", "Bo Host", "Cy Has left", "Di Player"]
    expect becomes_true(5s, () => cy.screen().contains("You aren't in this club."))
  })
}

test "a player can't hold off their removal by changing their name" with test_tabs {
  play(() => {
    club = Friends()
    tab = club.open("Ann", "/members")
    for label in ["Manage Bo", "Remove from the club"] { tab.click(label) }

    // The page hears of the first new name, and only the server of the second.
    _ = club.bo.send(Server.roster.rename(club.id, Edit.of("Bo", "Bob")))
    wait(2s)
    tab.set_network(:late_request(5s))
    tab.click("Remove")
    _ = club.bo.send(Server.roster.rename(club.id, Edit.of("Bob", "Rob")))
    wait(10s)
    expect club.person("Rob").role is :former
  })
}

test "a player changes their name and leaves, but has no host's controls" with test_tabs {
  play(() => {
    club = Friends()
    tab = club.bo.open_tab("/clubs/{club.id}/members")
    expect not tab.is_visible("Copy link") and not tab.is_visible("Manage Cy")
    tab.type("Your name in this club", "Bob")
    tab.click("Save your name")
    tab.click("Leave the club")
    tab.click("Leave")
    expect tab.address() == "/" and club.person("Bob").role is :former
  })
}

test "no screen is sent another member's email address" with test_tabs {
  play(() => {
    club = Friends.midseason()
    tab = club.open("Ann", each("", "/games", "/log", "/seasons", "/members"))
    expect tab.received_text().contains("Cy") and not tab.received_text().contains("cy@")
  })
}

test "the longest name doesn't push any screen past a phone's edge" with test_tabs {
  set_time_limit(2m)
  play(() => {
    club = Friends.midseason()
    (name, id) = ("Christabel".repeat(4), club.person("Cy").id)
    _ = club.cy.send(Server.roster.rename(club.id, Edit.of("Cy", name)))
    screens: List<Text> = ["", "/games", "/log", "/seasons", "/members", "/players/{id}"]
    phone.check_screens(club.open("Ann"), club, screens, [360], () => {})
  })
}
