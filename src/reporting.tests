import test_tabs { BrowserTab, css }
import server/scenarios { wait }
import ./account { joined }
import ./friends { Friends, correcting }
import ./main { play }
import ./roster

with scenarios

test "a table that makes no sense is refused, with the reason" {
  play(() => {
    club = Friends()
    club.di.send(Server.roster.leave(club.id))
    for (order, reason) in [
      ("Ann", "A game takes 2 to 20 players."),
      ("Ann Bo Ann", "Nobody can be at the table twice."),
      ("Bo Cy", "You can only log a game that you played in."),
      ("Ann Di", "Di has left the club."),
    ] {
      expect club.ann.send(Server.reporting.log(club.id, club.report("Azul", 30, order))) fails e
        and e.message == reason
    }

    var report = club.report("Azul", 30, "Ann Bo")
    expect joined("Mal").send(Server.reporting.log(club.id, report)) fails e
      and e.kind is :not_found
    report.seats[1].player_id = "nobody"
    expect club.ann.send(Server.reporting.log(club.id, report)) fails e
      and e.message == "That person isn't in this club."
  })
}

test "a correction is checked as a new game is, but may keep someone who has left since" {
  play(() => {
    club = Friends()
    first = club.report("Azul", 30, "Ann Cy")
    id = club.ann.send(Server.reporting.log(club.id, first))
    for leaver in [copy club.cy, copy club.di] { leaver.send(Server.roster.leave(club.id)) }
    for (wrong, reason) in [
      (club.report("Azul", 30, "Bo Cy"), "You can only log a game that you played in."),
      (club.report("Azul", 30, "Ann Di"), "Di has left the club."),
      (club.report("Azul", 30, "Ann Cy", day: "2027-04-01"), "That day hasn't come yet."),
    ] {
      expect club.ann.send(Server.reporting.correct(club.id, id, correcting(first, wrong))) fails e
        and e.message == reason
    }

    _ = club.ann.send(
      Server.reporting.correct(club.id, id, correcting(first, club.report("Azul", 45, "Cy Ann")))
    )
  })
}

// The season began at 02:00 UTC on February 1, and it's now noon on March 1.
fn date_refusal(day: Str, season: Int) -> Text {
  start = time.parse("2027-02-01T02:00:00Z") else never
  now = time.parse("2027-03-01T12:00:00Z") else never
  check_date(time.Date.parse(day) else never, season, start, now) catch e { return e.message }
  ""
}

test "a game's day is between the season's start and today, somewhere on Earth" {
  expect date_refusal(each("2027-01-31", "2027-03-02"), 2) == ""
  expect date_refusal(each("2027-03-03", "9999-12-31"), each(1, 2)) == "That day hasn't come yet."
  expect date_refusal("2027-01-30", 2) == "That's before this season began."
  expect date_refusal("2000-01-01", 1) == ""
  expect date_refusal("0027-03-01", 1) == "That's too long ago. Check the year."
}

// ## Through the page

pub fn fill_in(tab: BrowserTab, minutes: Str, order: [Str]) {
  tab.type("Game", "Azul")
  tab.type("Length in minutes", minutes)
  for name in order { tab.click("Add {name}") }
}

pub fn preview(tab: BrowserTab) -> Text { tab.texts(css(".seat > span")).join(" ") }

test "the form shows the points as the order is entered, and logs just that" with test_tabs {
  play(() => {
    tab = Friends().open("Bo", "/log")
    fill_in(tab, "300", ["Cy", "Ann", "Bo", "Di"])
    expect tab.is_visible("That stakes 8 points against each opponent, which is this season's cap.")
    expect preview(tab) == "1 Cy +24 2 Ann +8 3 Bo −8 4 Di −24"
    tab.type("Length in minutes", "45")
    tab.click("Bo tied with the player above")
    expect preview(tab) == "1 Cy +9 2 Ann 0 2 Bo 0 4 Di −9"
    tab.click("Remove Ann")
    expect preview(tab) == "1 Cy +6 2 Bo 0 3 Di −6"
    tab.click("Bo tied with the player above")
    tab.click("Log this game")
    expect tab.texts(css(".finishers li")) == ["1 Cy +3", "1 Bo +3", "3 Di −6"]
    expect tab.texts(css(".facts")) == ["Mar 1, 2027 · 45 min · stake 3"]
    expect tab.is_visible("This game will count once a player other than Bo confirms it.")
  })
}

test "a player who is moved leaves their tie" with test_tabs {
  play(() => {
    tab = Friends().open("Bo", "/log")
    fill_in(tab, "15", ["Ann", "Bo", "Cy"])
    for name in ["Bo", "Cy"] { tab.click("{name} tied with the player above") }
    tab.focus("Move Cy")
    for key in ["space", "up", "up", "space"] { tab.press(key) }
    expect preview(tab) == "1 Cy +2 2 Ann −1 2 Bo −1"
  })
}

test "each mistake in the form is explained, and what was entered stays" with test_tabs {
  play(() => {
    tab = Friends().open("Bo", "/log")
    fill_in(tab, "0", ["Cy", "Ann"])
    tab.type("Game", " ")
    tab.click("Log this game")
    expect tab.is_visible("Enter the game's name, in up to 60 characters.")
    expect tab.is_visible("Enter a length from 1 to 1,440 minutes.")
    fill_in(tab, "30", [])
    tab.click("Log this game")
    expect tab.is_visible("You can only log a game that you played in.")
    tab.click("Add Bo")
    tab.type("Played on", "2027-03-09")
    tab.click("Log this game")
    expect tab.is_visible("That day hasn't come yet.")
    expect preview(tab) == "1 Cy +4 2 Ann 0 3 Bo −4"
  })
}

test "a game that the club has played is suggested, with its last length" with test_tabs {
  play(() => {
    club = Friends()
    for minutes in [60, 75] { _ = club.log("Wingspan", minutes, "Ann Cy") }
    tab = club.open("Bo", "/log")
    tab.type("Game", "win")
    tab.click("Wingspan")
    expect tab.value("Game") == "Wingspan" and tab.value("Length in minutes") == "75"
  })
}

test "a game is logged once, whatever the network does" with test_tabs {
  play(() => {
    club = Friends()
    tab = club.open("Bo", "/log")
    fill_in(tab, "30", ["Cy", "Bo"])
    tab.set_network(each(:lost_request(1), :lost_reply(1), :repeat(5s)))
    tab.click("Log this game")
    wait(45s)
    expect club.open("Cy", "/games").count(css(".game")) == 1
  })
}

test "a reporter reads an objection, and answers it with a correction" with test_tabs {
  play(() => {
    club = Friends()
    club.object("Cy", club.log("Azul", 30, "Bo Cy"), "We tied")
    tab = club.open("Bo", "/games")
    for label in ["More for Azul", "Correct it"] { tab.click(label) }
    expect tab.is_visible("Cy objects: We tied")
    tab.click("Cy tied with the player above")
    tab.click("Save the correction")
    expect tab.texts(css(".finishers li")) == ["1 Bo 0", "1 Cy 0"]
    expect tab.texts(css(".remark")) == ["Cy objected before the last correction: We tied"]
  })
}

test "the form doesn't offer someone who has left" with test_tabs {
  play(() => {
    club = Friends()
    club.di.send(Server.roster.leave(club.id))
    expect club.open("Bo", "/log").texts(css("fieldset button")) == ["Ann", "Bo", "Cy"]
  })
}

test "a finishing order that hasn't been sent outlasts a reload, or a look at another screen"
    with test_tabs {
  set_time_limit(2m)
  play(() => {
    club = Friends()
    id = club.log("Azul", 30, "Bo Cy")
    is_new = each(true, false)
    tab = club.open("Bo", if is_new { "/log" } else { "/games/{id}/correct" })
    if is_new { fill_in(tab, "30", ["Bo", "Cy"]) }
    for label in ["Add Di", "Di tied with the player above"] { tab.click(label) }
    wait(2s)
    if each(true, false) {
      tab.reload()
    } else {
      tab.click("Members")
      tab.back()
    }

    expect preview(tab) == "1 Bo +4 2 Cy −2 2 Di −2"
    tab.click(if is_new { "Log this game" } else { "Save the correction" })
    expect tab.texts(css(".finishers li")) == ["1 Bo +4", "2 Cy −2", "2 Di −2"]
  })
}

test "a form starts afresh once it has been sent or canceled, or on a later night" with test_tabs {
  set_time_limit(2m)
  play(() => {
    tab = Friends().open("Bo", "/log")
    fill_in(tab, "30", ["Bo", "Cy"])
    for label in ["Log this game", "More for Azul", "Correct it", "Add Di", "Cancel"] {
      tab.click(label)
    }

    for label in ["More for Azul", "Correct it"] { tab.click(label) }
    expect preview(tab) == "1 Bo +2 2 Cy −2"

    tab.click("Log a game")
    expect preview(tab) == "" and tab.value("Game") == ""
    fill_in(tab, "30", ["Bo", "Di"])
    tab.click("Members")
    wait(16h)
    tab.click("Log a game")
    expect preview(tab) == "" and tab.value("Played on") == "2027-03-02"
    tab.click("Continue here")
    expect preview(tab) == "1 Bo +2 2 Di −2" and tab.value("Played on") == "2027-03-01"
  })
}
