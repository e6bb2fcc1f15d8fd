import calls { Edit }
import test_tabs { css }
import server/scenarios { becomes_true }
import ../share/scoring { parts_per_win }
import ./friends { Friends }
import ./main { play }
import ./roster

with scenarios

fn standings_of(club: Friends) -> Standings {
  club.di.send(Server.standings.of_season(club.id, none))
}

fn summary(row: Standing) -> Text {
  "{row.rank else panic("there are no guests")} {row.name} {row.tally.points} {row.best?.title else "-"} {row.worst?.title else "-"}"
}

test "the standings add up the counted games" {
  play(() => {
    standings = standings_of(Friends.midseason())
    expect standings.rows.map(summary) == [
      "1 Cy 18 Brass Azul",
      "2 Ann 12 Catan Brass",
      "3 Di -10 Brass Catan",
      "4 Bo -20 Azul Brass",
    ]
    expect standings.rows[0].running_totals == [-4, 20, 18]
    expect standings.rows.sum(row => row.tally.win_parts) == 4 * parts_per_win
    expect standings.game_count == 4 and standings.minutes == 420
  })
}

test "equal totals share a rank, and someone with no counted game isn't ranked" {
  play(() => {
    club = Friends()
    expect standings_of(club).rows.is_empty()
    for title in ["Go", "Chess"] { _ = club.play(title, 15, "Bo=Ann Cy") }
    _ = club.play("Nim", 15, "Ann=Bo=Cy")
    expect standings_of(club).rows.map(summary)
      == ["1 Ann 2 Chess -", "1 Bo 2 Chess -", "3 Cy -4 - Chess"]
    expect standings_of(club).leader_names() == ["Ann", "Bo"]
  })
}

// ## Through the page

// Ann, Bo and Cy sat at three tables of four and one of three, so luck predicts 13/12 wins for
// each.
test "the table shows each player's points, wins, expected wins, and best and worst games"
    with test_tabs {
  play(() => {
    tab = Friends.midseason().open("Di")
    expect tab.texts(css(".standings tbody tr")) == [
      "1 C Cy +18 −0.08 1.00 1.08 4 Brass +24 Azul −6",
      "2 A Ann +12 +1.42 2.50 1.08 4 Catan +12 Brass −8",
      "3 D Di −10 −0.75 0.00 0.75 3 Brass +8 Catan −12",
      "4 B Bo −20 −0.58 0.50 1.08 4 Azul +4 Brass −24",
    ]
    expect tab.is_visible("Cy leads by 6 points")
    expect tab.is_visible("4 games · 7 h at the table · stakes capped at 8 (2 h)")
    expect tab.texts(css(".podium li")) == ["C Cy +18", "A Ann +12", "D Di −10"]
    tab.click("Wins")
    expect tab.texts(css(".standings .rank")) == ["3", "4", "1", "2"]
  })
}

test "a game reaches everyone's standings once it's confirmed" with test_tabs {
  play(() => {
    club = Friends()
    _ = club.log("Azul", 30, "Ann=Bo Cy")
    (cy, di) = (club.cy.open_tab("/"), club.open("Di"))
    expect di.is_visible("The title is up for grabs") and not di.is_visible("Waiting for you")
    expect cy.texts(css(".club-card")) == ["Meeples 1 waiting for you Season 1 · no results yet"]
    cy.click(css(".club-card"))
    cy.click("Confirm Azul")
    expect not cy.is_visible("Waiting for you")
    expect becomes_true(5s, () => di.is_visible("Ann and Bo share the lead"))
    cy.visit("/")
    expect cy.texts(css(".club-card")) == ["Meeples Season 1 · led by Ann and Bo"]
  })
}

test "a game comes back to its reporter if someone objects" with test_tabs {
  play(() => {
    club = Friends()
    (id, tab) = (club.log("Azul", 30, "Bo Cy"), club.open("Bo"))
    expect not tab.is_visible("Waiting for you")
    club.object("Cy", id, "I won")
    expect becomes_true(5s, () => tab.is_visible("Cy objects: I won"))
  })
}

test "a backlog is confirmed twelve at a time, and doesn't bury the table" with test_tabs {
  play(() => {
    club = Friends()
    for number in 1..=13 { _ = club.log("Game {number}", 30, "Bo Cy") }
    tab = club.open("Cy")
    expect tab.texts(css(".game h3")) == List.filled_by(12, at => Text("Game {at + 1}"))
    tab.click("1 more game is waiting for you")
    expect tab.is_visible("Confirm Game 13")
    tab.back()
    tab.click("Confirm Game 1")
    expect tab.texts(css(".game h3")) == List.filled_by(12, at => Text("Game {at + 2}"))
    expect not tab.screen().contains("more game")
  })
}

// In an SVG, up is negative.
test "the chart has each player's total after each night" with test_tabs {
  play(() => {
    tab = Friends.midseason().open("Di")
    expect tab.texts(css(".scale span")) == ["+30", "0", "−30"]
    expect tab.attribute(css("figure svg"), "viewBox") == "0 -30 3 60"
    expect tab.is_visible("After 3 nights, Feb 18")
    for (name, corners) in [
      ("Ann", "0,0 1,-16 2,-8 3,-12"),
      ("Bo", "0,0 1,0 2,24 3,20"),
      ("Cy", "0,0 1,4 2,-20 3,-18"),
      ("Di", "0,0 1,12 2,4 3,10"),
    ] {
      tab.click("Highlight {name}")
      expect tab.attribute(css("figure polyline:not(.faded)"), "points") == corners
    }
  })
}

test "the standings point to a game that's disputed after it was confirmed" with test_tabs {
  play(() => {
    club = Friends.midseason()
    club.object("Di", club.play("Nim", 15, "Bo Cy Di"), "I wasn't there")
    tab = club.open("Ann")
    tab.click("1 game is disputed")
    expect tab.texts(css(".game h3")) == ["Nim"]
  })
}

test "a phone shows whole names, points and vs expected, and the hint is clear of the notice"
    with test_tabs {
  set_time_limit(2m)
  play(() => {
    club = Friends.midseason()
    club.object("Di", club.play("Nim", 15, "Bo Cy Di"), "I wasn't there")
    _ = club.cy.send(Server.roster.rename(club.id, Edit.of("Cy", "Christabel".repeat(4))))
    tab = club.open("Bo")
    tab.resize(390, 800)
    expect tab.texts(css(".standings th"))[..3] == ["Player", "Points", "vs expected"]
    (table, cells) =
      (tab.bounding_box(css(".standings")), tab.bounding_boxes(css(".standings td:nth-child(3)")))
    expect cells.size == 4 and cells.all(cell => cell.x + cell.width <= table.x + table.width)
    expect table.x + table.width <= 390.0 and not tab.overflows_horizontally(css(".who"))

    hint = tab.bounding_box(css(".swipe-hint"))
    expect tab.bounding_box(css(".swipe-hint + .alert")).y >= hint.y + hint.height + 12.0
  })
}
