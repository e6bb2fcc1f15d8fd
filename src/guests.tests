import calls { Seen }
import tasks
import test_tabs { BrowserTab, css }
import server/scenarios { wait }
import ./clubs
import ./friends { Friends, Visit, after_catan, invited }
import ./main { play }
import ./reporting { fill_in, preview }
import ./seasons
import ./games

with scenarios

const name_taken = "Someone in this club has that name. Try adding an initial."

fn guest_names(club: Friends) -> List<Text> { club.guests().map(guest => Text(guest.name)) }

test "a guest can't have the name of a guest, a member or someone who has left" {
  play(() => {
    club = Friends()
    (_, gus) = (club.add_guest("Flo"), club.add_guest("Gus"))
    club.di.send(Server.roster.leave(club.id))
    for name in ["flo ", "BO", "Ann", "Di", "F\u{200b}lo"] {
      expect club.add_guest(name) fails e and e.message == name_taken
      expect club.ann.send(Server.guests.rename(club.id, gus, Edit.of("Gus", name))) fails e
        and e.message == name_taken
    }

    _ = club.ann.send(Server.guests.rename(club.id, gus, Edit.of("Gus", "GUS")))
    expect guest_names(club) == ["Flo", "GUS"]
  })
}

test "a member may take a guest's name, and the guest keeps it" {
  play(() => {
    club = Friends()
    (flo, _) = (club.add_guest("Flo"), club.add_guest("Gus"))
    _ = invited(club.ann, club.id, "Flo")
    _ = club.bo.send(Server.roster.rename(club.id, Edit.of("Bo", "Gus")))
    _ = club.ann.send(Server.guests.rename(club.id, flo, Edit.of("Flo", "Flo")))
    expect guest_names(club) == ["Flo", "Gus"]
  })
}

test "a name's capitals can be changed, unless a member has taken the guest's name since" {
  play(() => {
    club = Friends()
    flo = club.add_guest("Flo")
    expect club.bo.send(Server.roster.rename(club.id, Edit.of("Bo", "BO"))) == "BO"
    expect club.ann.send(Server.guests.rename(club.id, flo, Edit.of("Flo", "FLO"))) == "FLO"
    expect club.cy.send(Server.roster.rename(club.id, Edit.of("Cy", "Flo"))) == "Flo"
    expect club.ann.send(Server.guests.rename(club.id, flo, Edit.of("FLO", "FLO"))) == "FLO"
    expect club.ann.send(Server.guests.rename(club.id, flo, Edit.of("FLO", "flo"))) fails e
      and e.message == name_taken
  })
}

test "of two members who add one guest at once, only one does" {
  play(() => {
    club = Friends()
    (adders, typed) = ([copy club.bo, copy club.cy], ["Flo", " FLO"])
    replies = tasks.map_index(2, i => adders[i].post_call(Server.guests.add(club.id, typed[i])))
    expect replies.count(reply => reply.contains(name_taken)) == 1 and club.guests().size == 1
  })
}

test "a game needs a member other than its reporter, when it's logged and when it's corrected" {
  play(() => {
    club = Visit().club
    _ = club.add_guest("Gus")
    refusal = "Guests can't confirm a game, so it needs another member at the table."
    id = club.log("Azul", 30, "Ann (Flo) Bo")
    for order in ["Ann (Flo)", "Ann (Flo) (Gus)"] {
      expect club.log("Azul", 30, order) fails e and e.message == refusal
      expect club.correct(id, "Azul", 30, order) fails e and e.message == refusal
    }

    club.correct(id, "Azul", 30, "(Gus) Ann Bo")
  })
}

test "guests count toward the limit of 20, and another club's can't be seated" {
  play(() => {
    club = Friends()
    for number in 1..=19 { _ = club.add_guest("G{number}") }
    order = "Ann Bo {List.filled_by(18, at => Text("(G{at + 1})")).join(" ")}"
    expect club.log("Nim", 15, "{order}=(G19)") fails e
      and e.message == "A game takes 2 to 20 players."
    _ = club.play("Nim", 15, order)
    expect club.points().starts_with("Ann 19, Bo 17, (G1) 15, (G2) 13")

    var report = club.report("Nim", 15, "Ann Bo Cy")
    other_club = club.ann.send(Server.clubs.start("Pawns"))
    report.seats[2].player_id = club.ann.send(Server.guests.add(other_club, "Flo"))
    expect club.ann.send(Server.reporting.log(club.id, report)) fails e and e.kind is :not_found
  })
}

test "the title goes to the best member, even one who has left, and not to a guest" {
  play(() => {
    club = Visit().club
    expect club.points() == after_catan
    news = club.cy.send(Server.clubs.mine())[0]
    expect news.leaders == ["Ann"] and news.new_result_count == 1
    club.ann.send(Server.roster.leave(club.id))
    club.end_season()
    expect club.host().send(Server.seasons.list(club.id))[1].champions == ["Ann"]
  })
}

// ## Through the page

test "a guest is listed below the members, and is off the podium and the race" with test_tabs {
  play(() => {
    tab = Visit().club.open("Cy")
    expect tab.texts(css(".standings tbody tr")) == [
      "1 A Ann +4 −0.25 0.00 0.25 1 Catan +4 —",
      "2 B Bo −4 −0.25 0.00 0.25 1 — Catan −4",
      "3 C Cy −12 −0.25 0.00 0.25 1 — Catan −12",
      "F Flo Guest +12 +0.75 1.00 0.25 1 Catan +12 —",
    ]
    expect tab.is_visible("Ann leads by 8 points") and tab.is_visible("You have 1 new result")
    expect tab.texts(css(".podium li")) == ["A Ann +4", "B Bo −4", "C Cy −12"]
    expect tab.texts(css("figcaption button")) == ["Ann", "Bo", "Cy"]
      and tab.count(css("figure polyline")) == 3
  })
}

test "guests stay below the members when the table is sorted, on every page of it" with test_tabs {
  set_time_limit(2m)
  play(() => {
    club = Friends()
    for number in 1..=25 {
      _ = club.add_guest("G{number}")
      _ = club.play("Nim", if number == 7 { 30 } else { 15 }, "(G{number}) Ann Bo")
    }

    tab = club.open("Di")
    expect tab.texts(css(".standings a"))[..3] == ["Ann", "Bo", "G7"]
    tab.click("Points")
    expect tab.texts(css(".standings a"))[..3] == ["Bo", "Ann", "G1"]
    tab.click("Next page")
    expect tab.texts(css(".standings a")) == ["G9", "G7"]
    tab.click("Points")
    expect tab.texts(css(".standings a"))[..3] == ["Ann", "Bo", "G7"]
  })
}

test "a phone shows a guest's label, points and vs expected without swiping" with test_tabs {
  set_time_limit(2m)
  play(() => {
    tab = Visit().club.open("Ann")
    tab.resize(390, 800)
    expect tab.texts(css(".standings td:nth-child(-n + 3)")) == [
      "1 Ann", "+4", "−0.25", "2 Bo", "−4", "−0.25", "3 Cy", "−12", "−0.25", "Flo Guest", "+12",
      "+0.75",
    ]
    expect tab.bounding_boxes(css(".standings td:nth-child(3)"))
      .all(it => it.x + it.width <= 390.0 - 16.0)
  })
}

test "a guest is labeled on their page, in head-to-head records and on a game's screen"
    with test_tabs {
  play(() => {
    Visit { club, flo, catan } = Visit()
    tab = club.open("Cy")
    tab.click(css(".standings a", text: "Flo"))
    expect tab.texts(css("h1")) == ["Flo (guest)"]
    expect tab.texts(css(".stats > div"))[..2] == ["Rank Unranked", "Points +12 from 1 game"]
    expect tab.texts(css(".rivals tbody tr")) == ["Ann 1 0 0 +4", "Bo 1 0 0 +4", "Cy 1 0 0 +4"]
    tab.back()
    tab.click(css(".standings a", text: "Ann"))
    expect tab.texts(css(".rivals tbody tr")).last() == "Flo Guest 0 0 1 −4"

    _ = club.host().send(Server.guests.rename(club.id, flo, Edit.of("Flo", "Flora")))
    tab.visit("/clubs/{club.id}/games/{catan}")
    expect tab.texts(css(".finishers .medal.rank-1 + .name")) == ["Flora Guest"]
    expect tab.texts(css("tr"))[..2]
      == ["Player vs Flora (guest) vs Ann vs Bo vs Cy Total", "Flora (guest) · +4 +4 +4 +12"]
  })
}

test "the Members screen lists the guests, and only a host renames one" with test_tabs {
  play(() => {
    club = Friends()
    (_, flo) = (club.add_guest("Gus"), club.add_guest("Flo"))
    (ann, bo) = (club.open("Ann", "/members"), club.open("Bo", "/members"))
    expect bo.texts(css(".guests li > div")) == ["Flo Guest", "Gus Guest"]
    expect not bo.is_visible("Rename Flo (guest)")
    expect club.bo.send(Server.guests.rename(club.id, flo, Edit.of("Flo", "Flora"))) fails e
      and e.message == "Only a host can do that."

    ann.click("Rename Flo (guest)")
    ann.type("Guest's name", "gus")
    ann.press("enter")
    expect ann.is_visible(name_taken)
    ann.type("Guest's name", "Flora")
    ann.press("enter")
    expect ann.texts(css(".guests li > div")) == ["Flora Guest", "Gus Guest"]
  })
}

const guest_field = "Find or add a guest"

test "a guest is added from a game's form, which keeps what was entered" with test_tabs {
  play(() => {
    club = Friends()
    tab = club.open("Ann", "/log")
    fill_in(tab, "60", [])
    tab.type("Game", "Catan")
    tab.type(guest_field, "Flo")
    tab.click("Add “Flo” as a new guest")
    for name in ["Ann", "Bo", "Cy"] { tab.click("Add {name}") }
    expect tab.texts(css("fieldset > .row > button")) == ["Ann", "Bo", "Cy", "Di", "Flo (guest)"]

    for (name, refusal) in [
      ("flo ", name_taken),
      ("BO", name_taken),
      ("x".repeat(41), "Enter a name of up to 40 characters."),
    ] {
      tab.type(guest_field, name)
      tab.press("enter")
      expect tab.is_visible(refusal) and tab.value(guest_field) == name
    }

    expect preview(tab) == "1 Flo (guest) +12 2 Ann +4 3 Bo −4 4 Cy −12"
    tab.type(guest_field, "")
    tab.click("Log this game")
    expect tab.texts(css(".finishers li")) == ["1 Flo Guest +12", "2 Ann +4", "3 Bo −4", "4 Cy −12"]
    club.open("Bo").click("Confirm Catan")
    expect club.points() == after_catan
  })
}

test "with 100 guests, the newest have buttons and typing finds the rest" with test_tabs {
  set_time_limit(2m)
  play(() => {
    club = Friends()
    for number in 1..=100 { _ = club.add_guest("Pal {number}") }
    tab = club.open("Ann", "/log")
    expect tab.count(css("fieldset button")) == 4 + 8
    fill_in(tab, "15", ["Ann", "Pal 93 (guest)"])
    tab.type(guest_field, "l 3")
    expect tab.count(css("[role=option]")) == 11 + 1
    tab.press("enter")
    tab.type(guest_field, "42")
    tab.click("Pal 42 (guest)")
    expect preview(tab) == "1 Ann +3 2 Pal 93 (guest) +1 3 Pal 3 (guest) −1 4 Pal 42 (guest) −3"
    expect club.guests().size == 100
  })
}

test "a new guest is added once, and takes the next seat, whatever the network does"
    with test_tabs {
  play(() => {
    club = Friends()
    tab = club.open("Ann", "/log")
    fill_in(tab, "15", ["Ann"])
    tab.type(guest_field, "Flo")
    tab.set_network(each(:lost_reply(1), :late_request(5s)))
    tab.press("enter")
    tab.click("Add Bo")
    wait(45s)
    expect preview(tab) == "1 Ann +2 2 Bo 0 3 Flo (guest) −2" and guest_names(club) == ["Flo"]
  })
}

test "Enter in the guests' field never logs the game" with test_tabs {
  play(() => {
    tab = Friends().open("Ann", "/log")
    fill_in(tab, "15", ["Ann", "Bo"])
    tab.type(guest_field, each("", "Flo"))
    for key in ["escape", "enter"] { tab.press(key) }
    expect tab.address().ends_with("/log")
  })
}

const guest_not_added =
  "That wasn't saved. Pick or add the guest that you've typed, or clear that field."

const guest_on_the_way =
  "That wasn't saved, because a guest was still being added. Try again once they're listed."

fn logged_count(club: Friends) -> Int {
  club.ann.send(Server.games.list(club.id, none, :everything, "", 1)).games.size
}

test "a game isn't logged while a guest's name is typed but not added" with test_tabs {
  play(() => {
    club = Friends()
    tab = club.open("Bo", "/log")
    fill_in(tab, "30", ["Bo", "Cy"])
    tab.type(guest_field, "Flo")
    tab.click("Log this game")
    expect logged_count(club) == 0 and tab.is_visible(guest_not_added)
    expect tab.value("Game") == "Azul" and tab.value("Length in minutes") == "30"
    expect tab.value(guest_field) == "Flo" and preview(tab) == "1 Bo +2 2 Cy −2"

    adds_flo = each(true, false)
    if adds_flo {
      for key in ["down", "enter"] { tab.press_in(guest_field, key) }
    } else {
      tab.type(guest_field, "")
    }

    tab.click("Log this game")
    expect tab.texts(css(".finishers li")).join(", ")
      == if adds_flo { "1 Bo +4, 2 Cy 0, 3 Flo Guest −4" } else { "1 Bo +2, 2 Cy −2" }
  })
}

test "a game isn't logged while a guest is still being added" with test_tabs {
  play(() => {
    club = Friends()
    tab = club.open("Bo", "/log")
    fill_in(tab, "30", ["Bo", "Cy"])
    tab.type(guest_field, "Flo")
    tab.set_network(:late_request(3s))
    tab.press("enter")
    tab.click("Log this game")
    is_explained = tab.is_visible(guest_on_the_way)
    wait(10s)
    expect logged_count(club) == 0 and is_explained
    tab.click("Log this game")
    expect tab.texts(css(".finishers li")) == ["1 Bo +4", "2 Cy 0", "3 Flo Guest −4"]
  })
}

// The ways in which a reporter can be partway through entering a guest.
type Entering =
  | typed
  | typed_known
  | refused
  | adding
  | adding_and_cleared
  | adding_two
  | adding_to_full_table

// Returns the names that the reporter has given.
fn begin_entering(tab: BrowserTab, how: Entering) -> List<Text> {
  name = match how {
    :typed_known => "Gus"
    :refused => "Ann"
    else => "Flo"
  }

  if how is :adding_to_full_table {
    for number in 1..=17 {
      tab.type(guest_field, "Pal {number}")
      tab.press("enter")
    }
  }

  tab.type(guest_field, name)
  if how is :typed | :typed_known { return [name] }
  tab.set_network(each(:late_request(3s), :late_reply(3s), :lost_reply(1)))
  tab.press("enter")
  match how {
    :adding_and_cleared => tab.type(guest_field, "")
    :adding_to_full_table => tab.click("Add Di")
    :adding_two => {
      tab.type(guest_field, "Hal")
      tab.press("enter")
      return [name, "Hal"]
    }
    else => {}
  }

  [name]
}

test "neither form saves a game without a guest whom its reporter was entering" with test_tabs {
  set_time_limit(5m)
  play(() => {
    club = Friends()
    _ = club.add_guest("Gus")
    is_new = each(true, false)
    screen = if is_new { Text("/log") } else { "/games/{club.log("Go", 15, "Bo Cy")}/correct" }
    tab = club.open("Bo", screen)
    if is_new { fill_in(tab, "30", ["Bo", "Cy"]) } else { tab.type("Game", "Azul") }
    names = begin_entering(tab, each(Entering.all))
    wait(each(0s, 10s))
    tab.click(if is_new { "Log this game" } else { "Save the correction" })
    is_explained = tab.count(css(".form-error, .field-error")) > 0
    wait(45s)

    all = club.ann.send(Server.games.list(club.id, none, :everything, "Azul", 1)).games
    if all.first() is some(saved) {
      expect names.all(name => saved.finishers.any(it => it.name == name))
    } else {
      expect is_explained
    }
  })
}

test "if the table fills up while a guest is being added, the form says so" with test_tabs {
  set_time_limit(2m)
  play(() => {
    tab = Friends().open("Bo", "/log")
    fill_in(tab, "30", ["Bo", "Cy"])
    _ = begin_entering(tab, :adding_to_full_table)
    wait(45s)
    expect tab.is_visible("A game takes 2 to 20 players.") and tab.value(guest_field) == "Flo"
  })
}

test "on a phone, the reason that a game wasn't logged is above the bar of links" with test_tabs {
  set_time_limit(2m)
  play(() => {
    tab = Friends().open("Bo", "/log")
    tab.resize(390, 800)
    fill_in(tab, "30", ["Bo", "Cy"])
    tab.type(guest_field, "Flo")
    tab.click("Log this game")
    wait(1s)
    reason = tab.bounding_box(css(".form-error"))
    expect reason.y + reason.height <= tab.bounding_box(css(".shell nav")).y
  })
}
