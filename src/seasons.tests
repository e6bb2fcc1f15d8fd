import test_tabs { css }
import server/scenarios { becomes_true, kill, start, wait }
import ./friends { Friends }
import ./main { play }
import ./phone
import ./roster

with scenarios

const at_first = Settings { name: "Season 1", cap: 8 }

test "only a host sets the cap, and every member sees who changed it" {
  play(() => {
    club = Friends()
    lowering =
      Server.seasons.update(club.id, 1, Edit.of(at_first, Settings { name: "Spring", cap: 6 }))
    expect club.bo.send(lowering) fails e and e.message == "Only a host can do that."
    _ = club.ann.send(lowering)
    [season] = club.bo.send(Server.seasons.list(club.id)) else panic("there's one season")
    expect season.settings == Settings { name: "Spring", cap: 6 }
    expect season.cap_notes.map(note => "{note.host_name} {note.from} {note.to}") == ["Ann 8 6"]
  })
}

test "a form that's out of date doesn't undo a newer cap" {
  play(() => {
    club = Friends()
    _ = club.ann.send(Server.seasons.update(club.id, 1, Edit.of(at_first, Settings {
      ..at_first,
      cap: 6,
    })))

    late = Edit.of(at_first, Settings { ..at_first, cap: 12 })
    expect club.ann.send(Server.seasons.update(club.id, 1, late)) fails e
      and e.code == "changed_elsewhere"
  })
}

test "a season isn't ended if a late confirmation has changed who would win it" {
  play(() => {
    club = Friends()
    _ = club.play("Azul", 15, "Ann Bo")
    seen = club.seen_outlook()
    _ = club.play("Azul", 60, "Bo Ann")
    expect club.ann.send(Server.seasons.end(club.id, seen, "Next")) fails e
      and e.code == "changed_elsewhere"
  })
}

test "once a host has ended a season, nothing in it can change, even after a restart" {
  play(() => {
    club = Friends()
    (counted, waiting) = (club.play("Azul", 30, "Ann Bo"), club.log("Go", 60, "Bo Ann"))
    ending = Server.seasons.end(club.id, club.seen_outlook(), "Next")
    expect club.bo.send(ending) fails e and e.kind is :forbidden
    club.ann.send(ending)
    kill()
    start([])

    final = "That season has ended, so its results are final."
    expect club.ann.send(ending) fails e and e.message == final
    expect club.confirm("Ann", waiting) fails e and e.message == final
    expect club.strike(counted) fails e and e.message == final
    expect club.ann.send(Server.seasons.update(club.id, 1, Edit.of(at_first, at_first))) fails e
      and e.message == final
    expect club.game(waiting).allowed.is_empty()
    expect club.log("Go", 60, "Bo Ann", day: "2027-02-20") fails e
      and e.message == "That's before this season began."
  })
}

// ## Through the page

// Under a cap of 3, Catan and Brass each stake 3, and the two games of Azul still stake 2.
test "lowering the cap takes the lead from the marathon's winner" with test_tabs {
  play(() => {
    club = Friends.midseason()
    (ann, cy) = (club.open("Ann", "/seasons"), club.open("Cy"))
    ann.type("Cap, in points per opponent", "0")
    ann.click("Save")
    expect ann.is_visible("Enter a cap from 1 to 96 points.")
    ann.type("Cap, in points per opponent", "3")
    ann.click("Save")
    expect becomes_true(5s, () => cy.is_visible("Ann leads by 11 points"))
    expect cy.texts(css(".standings .points")) == ["+14", "+3", "−5", "−12"]

    cy.click("Seasons")
    expect cy.is_visible(
      "With a cap of 3, no game counts for more than 45 min, however long it runs."
    )
    expect cy.is_visible("Ann changed the cap from 8 to 3 on Mar 1, 2027.")
    expect not cy.is_visible("Save") and not cy.is_visible("End the season")
  })
}

test "a host crowns the champion, whose table outlasts the next season's cap" with test_tabs {
  play(() => {
    club = Friends.midseason()
    tab = club.open("Ann", "/seasons")
    tab.click("End the season")
    expect tab.is_visible("Crown Cy?") and tab.is_visible("1 unconfirmed game will never count.")
    tab.type("Next season's name", "Spring")
    tab.click("End it and start the next")
    expect tab.texts(css(".champions li")) == ["Cy Season 1, ended Mar 1, 2027 Final table"]
    tab.type("Cap, in points per opponent", "1")
    tab.click("Save")
    _ = club.play("Go", 60, "Di Bo")
    wait(2s)

    tab.click("Final table of Season 1")
    expect tab.is_visible("Cy is the champion")
    expect tab.texts(css(".standings .points")) == ["+18", "+12", "−10", "−20"]
    for label in ["Season", "Spring"] { tab.click(label) }
    expect tab.texts(css(".standings .points")) == ["+1", "−1"]

    tab.visit("/clubs/{club.id}/games")
    expect tab.texts(css(".game h3")) == ["Go"]
    for label in ["Season", "Season 1"] { tab.click(label) }
    expect tab.texts(css(".game .badge")) == ["Struck out", "Never confirmed"]
  })
}

test "a shared title is shown, and the next season keeps the cap" with test_tabs {
  play(() => {
    club = Friends()
    _ = club.ann.send(Server.seasons.update(club.id, 1, Edit.of(at_first, Settings {
      ..at_first,
      cap: 5,
    })))

    _ = club.play("Brass", 120, "Bo=Cy Di")
    club.end_season("Spring")
    tab = club.open("Ann", "/seasons")
    expect tab.texts(css(".champions h3")) == ["Bo and Cy"]
    expect tab.value("Cap, in points per opponent") == "5"
    tab.click("Final table of Season 1")
    expect tab.is_visible("Bo and Cy share the title")
    tab.click(css(".standings a", text: "Di"))
    expect tab.texts(css(".stats .points")) == ["−10"]
  })
}

test "a season whose only game is waiting ends with no champion" with test_tabs {
  play(() => {
    club = Friends()
    id = club.log("Azul", 30, "Bo Cy")
    tab = club.open("Ann", "/seasons")
    tab.click("End the season")
    expect tab.is_visible("End it with no champion?")
    expect tab.is_visible("1 unconfirmed game will never count.")
    tab.click("End it and start the next")
    expect tab.texts(css(".champions h3")) == ["No champion"]
    tab.click("Final table of Season 1")
    expect tab.is_visible("Nobody took the title")

    cy = club.open("Cy", "/games/{id}")
    expect cy.texts(css(".game .badge")) == ["Never confirmed"]
    expect cy.count(css(".game button")) == 0
  })
}

// ## On a phone

test "a phone shows all of a short season's name on a player's page" with test_tabs {
  set_time_limit(2m)
  play(() => {
    club = Friends()
    club.end_season("Season 2")
    tab = club.open("Bo")
    phone.check_screens(tab, club, ["/players/{club.person("Bo").id}"], [390], () => {
      expect tab.texts(css(".season-picker")) == ["Season 2"]
      expect not tab.overflows_horizontally(css(".season-picker > .name"))
    })
  })
}

test "every screen fits from 320 wide, whatever the season and the player are called"
    with test_tabs {
  set_time_limit(5m)
  play(() => {
    club = Friends()
    id = club.play("Azul", 30, "Bo Cy")
    bo = club.person("Bo").id
    (season, player) = each(
      (Text("Winter League 2026–27"), Text("Bo")),
      (Text("The Long Winter League of 2026 and 2027!"), Text("Bo")),
      ("W".repeat(40), "M".repeat(40)),
    )

    _ = club.ann.send(Server.seasons.update(club.id, 1, Edit.of(at_first, Settings {
      ..at_first,
      name: season,
    })))

    club.end_season(season)
    _ = club.play("Azul", 30, "Bo Cy")
    _ = club.bo.send(Server.roster.rename(club.id, Edit.of("Bo", player)))
    tab = club.open("Ann")
    var picker_count = 0
    screens: List<Text> = [
      "/games",
      "/players/{bo}",
      "",
      "?season=1",
      "/games/{id}",
      "/log",
      "/seasons",
      "/members",
      "/fixes",
    ]
    phone.check_screens(tab, club, screens, [320, 390, 600, 800], () => {
      if tab.count(css(".season-picker")) == 0 { return }
      picker_count += 1
      tab.resize(320, phone.height)
      tab.click("Season")
      choices = tab.bounding_box(css("[role=listbox]"))
      expect choices.x >= 0.0 and choices.x + choices.width <= 320.0
      expect not tab.overflows_horizontally(css("[role=listbox]"))
    })

    expect picker_count == 4
  })
}
