import calls { Edit, Seen }
import server/access_test { Customer }
import server/request_search
import server/scenarios { TestClient, anonymous, checkpoint }
import server/two_worlds
import ../share/scoring { Seat }
import ./account { joined, mailed_code }
import ./clubs
import ./friends { Friends, correcting, end_season_in, invited, named, report_in, seen_as }
import ./fixes
import ./games
import ./guests
import ./main { play }
import ./new_results
import ./reporting { Basis }
import ./reset
import ./roster { Person }
import ./seasons { Settings }
import ./takeovers
import ./verdicts

// This finds each export by itself, and fails if one club can see or change what's another's.
test "each route keeps clubs apart" with scenarios {
  set_time_limit(5m)
  access_test.run(play, set_up_club, [
    :shared("/_calls/account/join"),
    :shared("/_calls/reset/*"),

    // An invitation link works for whoever has it. roster.tests tries wrong and old ones.
    :shared("/_calls/roster/invitation"),
    :shared_input("/_calls/roster/join", "club_id"),
    :shared_input("/_calls/roster/join", "code"),
    :grants_access("/_calls/roster/join"),
  ])
}

// This plays a scene with a secret and without it, and fails if any route then sends an outsider
// something different.
test "an outsider can't tell who is in a club, or what they've played" with scenarios {
  set_time_limit(5m)

  // The outsiders are handed the invitation link too, and whoever uses that is no longer one.
  two_worlds.run(play, except: ["POST /_calls/roster/join"], worlds => {
    (club, mal) = (Friends(), joined("Mal"))
    report = club.report("Azul", 30, "Bo Di")
    renaming = Server.roster.rename(club.id, Edit.of("Bo", "Bob"))
    club.cy.send(Server.roster.leave(club.id))
    logged = worlds.secretly(
      owner: club.bo,
      outsiders: [copy mal, copy club.cy, anonymous()],
      () => {
        _ = club.bo.send(renaming)
        club.bo.post_call(Server.reporting.log(club.id, report))
      },
    )

    // The test can't make these up, since their arguments have to agree.
    id = logged.text_at("")
    for outsider in [mal, copy club.cy, anonymous()] {
      _ = outsider.post_call(Server.reporting.correct(club.id, id, correcting(report, report)))
      _ = outsider.post_call(Server.reporting.withdraw(club.id, id, Seen.of(Basis { report })))
      reset_password(outsider, "Di")
    }
  })
}

fn reset_password(caller: TestClient, name: Str) {
  since = checkpoint()
  caller.send(Server.reset.send_link("{name}@example.com"))
  caller.send(Server.reset.set_password(mailed_code(name, since), "a-new-password"))
}

// A broken rule or a panic here would mean that a mutation lacks a refusal of its own. Each seed
// takes half a minute, so there are only four.
test "no request breaks a rule" with scenarios {
  set_time_limit(10m)

  // The search can't read a mailed code, so it's reset.tests that sets a password.
  request_search.run(play, each(1, 2, 3, 4), set_up_small_club, except: [
    "POST /_calls/reset/set_password",
  ])
}

// The search replays parts of its set-up, and loses track of the ids in a long roster.
fn set_up_small_club(name: Str) -> Customer {
  host = joined(name)
  id = host.send(Server.clubs.start("{name}'s club"))
  (player, spare) = (invited(host, id, "player-{name}"), invited(host, id, "spare-{name}"))
  set_up_games(name, id, host, player, report_in(host, id, "Azul", 30, "{name} player-{name}"))
  for_three = report_in(host, id, "Nim", 30, "{name} player-{name} spare-{name}")
  set_up_new_result(id, host, player, spare, for_three)
  set_up_guests(name, id, host, spare, report_in(host, id, "Go", 30, "{name} player-{name}"))
  host.send(Server.roster.set_host(id, seen_as(named(host, id, "spare-{name}")), true))
  host.send(Server.roster.remove(id, seen_as(named(host, id, "spare-{name}"))))
  _ = host.send(Server.clubs.rename(id, Edit.of("{name}'s club", "Pawns")))
  set_up_seasons(name, id, host)
  Customer { people: [host, player, spare] }
}

// What a player may use follows `except`, so that a route that's added later has to refuse them.
const only_for_hosts = """
  /_calls/clubs/* /_calls/roster/* /_calls/seasons/* /_calls/guests/* /_calls/takeovers/*
  /_calls/fixes/*
  except /_calls/clubs/mine /_calls/clubs/one /_calls/clubs/start /_calls/roster/list
  /_calls/roster/invitation /_calls/roster/join /_calls/roster/rename /_calls/roster/leave
  /_calls/seasons/list /_calls/seasons/outlook /_calls/guests/list /_calls/guests/add
  /_calls/fixes/list /_calls/takeovers/requests /_calls/takeovers/ask /_calls/takeovers/withdraw
  """

// This is called for each of two clubs, on one server.
fn set_up_club(name: Str) -> Customer {
  (host, signed_out) = (joined(name), joined("old-{name}"))
  expect signed_out.post("/_calls/sign_out", "").status() == 204
  id = host.send(Server.clubs.start("{name}'s club"))
  (player, leaver) = (invited(host, id, "player-{name}"), invited(host, id, "quitter-{name}"))
  onlooker = invited(host, id, "onlooker-{name}")
  _ = invited(host, id, "removed-{name}")

  // The tests aim `remove` and `set_host` at the first name in the roster, so it can't be the
  // host's.
  spare = invited(host, id, "a-spare-{name}")

  // A change of role works only once, and the test only has the onlooker try it first if no later
  // reply names them. So these are the last reads of the roster.
  (quitter, removed) = (named(host, id, "quitter-{name}"), named(host, id, "removed-{name}"))
  report = report_in(host, id, "{name}'s game", 30, "{name} player-{name}")
  for_three = report_in(host, id, "{name}'s game", 30, "{name} player-{name} a-spare-{name}")
  host.send(Server.roster.set_host(id, seen_as(quitter), true))
  host.send(Server.roster.remove(id, seen_as(removed)))
  set_up_seasons(name, id, host)
  set_up_games(name, id, host, player, report)
  set_up_new_result(id, host, player, spare, for_three)
  set_up_guests(name, id, host, spare, report)
  as_host = seen_as(Person { ..quitter, role: :host })
  Customer {
    people: [copy host, player, spare],
    refused: [(signed_out, "/_calls/account/my_name"), (onlooker, only_for_hosts)],
    leavers: [(leaver, host.new_call(Server.roster.remove(id, as_host)))],
  }
}

fn set_up_seasons(name: Str, id: Str, host: TestClient) {
  end_season_in(host, id, "Season 2")
  settings = Settings { name: "Season 2", cap: 8 }
  _ = host.send(Server.seasons.update(id, 2, Edit.of(settings, Settings {
    name: "{name}'s season",
    cap: 6,
  })))
}

fn set_up_games(
  name: Str,
  club_id: Str,
  host: TestClient,
  player: TestClient,
  report: reporting.Report,
) {
  mistaken = reporting.Report { ..report, minutes: 300 }
  id = host.send(Server.reporting.log(club_id, mistaken))
  _ = player.send(Server.reporting.log(club_id, report))
  (spare_id, seen) = (host.send(Server.reporting.log(club_id, report)), Seen.of(Basis { report }))
  _ = host.send(Server.reporting.correct(club_id, id, correcting(mistaken, report)))
  host.send(Server.reporting.withdraw(club_id, spare_id, seen))
  player.send(Server.verdicts.confirm(club_id, id, seen))
  player.send(Server.verdicts.object(club_id, id, seen, "{name} miscounted"))
  host.send(Server.verdicts.strike(club_id, id, seen, "{name} agrees"))
  struck = Seen.of(Basis { report, strike: "{name} agrees" })
  host.send(Server.verdicts.restore(club_id, id, struck))
  _ = host.send(Server.fixes.add(club_id, id, Edit.of(report.title, "{name}'s title")))
  _ = host.send(Server.fixes.add(club_id, id, Edit.of("{name}'s title", "Typo")))
  latest = host.send(Server.fixes.list(club_id, 1)).fixes[0].renaming
  host.send(Server.fixes.undo(club_id, Seen.of(latest)))

  // A made-up search finds nothing.
  _ = host.send(Server.games.list(club_id, none, :everything, "", 1))
}

fn set_up_new_result(
  club_id: Str,
  host: TestClient,
  reporter: TestClient,
  confirmer: TestClient,
  report: reporting.Report,
) {
  id = reporter.send(Server.reporting.log(club_id, report))
  confirmer.send(Server.verdicts.confirm(club_id, id, Seen.of(Basis { report })))
  host.send(Server.new_results.mark_seen(club_id, Seen.of([id])))
}

// The asker isn't in the report. They take over one guest, and are left waiting for another.
fn set_up_guests(
  name: Str,
  club_id: Str,
  host: TestClient,
  asker: TestClient,
  take report: reporting.Report,
) {
  (flo, gus) = (
    host.send(Server.guests.add(club_id, "{name}'s Flo")),
    host.send(Server.guests.add(club_id, "Gus")),
  )
  _ = host.send(Server.guests.rename(club_id, gus, Edit.of("Gus", "{name}'s Gus")))
  report.seats.push(Seat { player_id: flo, place: 3 })
  _ = host.send(Server.reporting.log(club_id, report))
  for id in [copy flo, copy gus] { asker.send(Server.takeovers.ask(club_id, id)) }
  requests = host.send(Server.takeovers.requests(club_id))
  host.send(Server.takeovers.approve(club_id, Seen.of(requests[0].proposal)))
  host.send(Server.takeovers.decline(club_id, Seen.of(requests[1].proposal)))
  asker.send(Server.takeovers.ask(club_id, gus))
  asker.send(Server.takeovers.withdraw(club_id, gus))
  asker.send(Server.takeovers.ask(club_id, gus))
}
