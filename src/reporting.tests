import server/scenarios
import ./account { joined }
import ./friends { Friends }
import ./main { play }
import ./roster

with scenarios

test "a table that makes no sense is refused, with the reason" {
  play(() => {
    club = Friends()
    club.di.send(Server.roster.leave(club.id))
    for (order, reason) in [
      ("Ann", "A game takes 2 to 20 players."),
      ("Ann Bo Ann", "Nobody can be at the table twice."),
      ("Bo Cy", "You can only log a game that you played in."),
      ("Ann Di", "Di has left the club."),
    ] {
      expect club.ann.send(Server.reporting.log(club.id, club.report("Azul", 30, order))) fails e
        and e.message == reason
    }

    var report = club.report("Azul", 30, "Ann Bo")
    expect joined("Mal").send(Server.reporting.log(club.id, report)) fails e
      and e.kind is :not_found
    report.seats[1].player_id = "nobody"
    expect club.ann.send(Server.reporting.log(club.id, report)) fails e
      and e.message == "That person isn't in this club."
  })
}

test "a correction is checked as a new game is, but may keep someone who has left since" {
  play(() => {
    club = Friends()
    first = club.report("Azul", 30, "Ann Cy")
    id = club.ann.send(Server.reporting.log(club.id, first))
    for leaver in [copy club.cy, copy club.di] { leaver.send(Server.roster.leave(club.id)) }
    for (wrong, reason) in [
      (club.report("Azul", 30, "Bo Cy"), "You can only log a game that you played in."),
      (club.report("Azul", 30, "Ann Di"), "Di has left the club."),
      (club.report("Azul", 30, "Ann Cy", day: "2027-04-01"), "That day hasn't come yet."),
    ] {
      expect club.ann.send(Server.reporting.correct(club.id, id, Edit.of(first, wrong))) fails e
        and e.message == reason
    }

    _ = club.ann.send(
      Server.reporting.correct(club.id, id, Edit.of(first, club.report("Azul", 45, "Cy Ann")))
    )
  })
}

// The season began at 02:00 UTC on February 1, and it's now noon on March 1.
fn date_refusal(day: Str, season: Int) -> Text {
  start = time.parse("2027-02-01T02:00:00Z") else never
  now = time.parse("2027-03-01T12:00:00Z") else never
  check_date(time.Date.parse(day) else never, season, start, now) catch e { return e.message }
  ""
}

test "a game's day is between the season's start and today, somewhere on Earth" {
  expect date_refusal(each("2027-01-31", "2027-03-02"), 2) == ""
  expect date_refusal(each("2027-03-03", "9999-12-31"), each(1, 2)) == "That day hasn't come yet."
  expect date_refusal("2027-01-30", 2) == "That's before this season began."
  expect date_refusal("2000-01-01", 1) == ""
  expect date_refusal("0027-03-01", 1) == "That's too long ago. Check the year."
}
