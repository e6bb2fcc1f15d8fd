import calls { Edit, Seen }
import server/access_test { Customer }
import server/request_search
import server/scenarios { TestClient, anonymous }
import server/two_worlds
import ./account { joined }
import ./clubs
import ./friends { Friends, invited, named, report_in }
import ./main { play }
import ./reporting
import ./roster
import ./seasons { Settings }
import ./verdicts

// This finds each export by itself, and fails if one club can see or change what's another's.
test "each route keeps clubs apart" with scenarios {
  set_time_limit(5m)
  access_test.run(play, set_up_club, [
    :shared("/_calls/account/join"),
    :shared("/_calls/reset/*"),

    // An invitation link works for whoever has it. roster.tests tries wrong and old ones.
    :shared("/_calls/roster/invitation"),
    :shared_input("/_calls/roster/join", "club_id"),
    :shared_input("/_calls/roster/join", "code"),
    :grants_access("/_calls/roster/join"),
  ])
}

// This plays a scene with a secret and without it, and fails if any route then sends an outsider
// something different.
test "an outsider can't tell who is in a club, or what they've played" with scenarios {
  set_time_limit(5m)

  // The outsiders are handed the invitation link too, and whoever uses that is no longer one.
  two_worlds.run(play, except: ["POST /_calls/roster/join"], worlds => {
    (club, mal) = (Friends(), joined("Mal"))
    report = club.report("Azul", 30, "Bo Cy")
    renaming = Server.roster.rename(club.id, Edit.of("Bo", "Bob"))
    _ = worlds.secretly(owner: club.bo, outsiders: [mal, anonymous()], () => {
      _ = club.bo.send(Server.reporting.log(club.id, report))
      club.bo.post_call(renaming)
    })
  })
}

// A broken rule or a panic here would mean that a mutation lacks a refusal of its own. Each seed
// takes half a minute, so there are only two.
test "no request breaks a rule" with scenarios {
  set_time_limit(10m)
  request_search.run(play, each(1, 2), set_up_club)
}

// What a player may use follows `except`, so that a route that's added later has to refuse them.
const only_for_hosts = """
  /_calls/clubs/* /_calls/roster/* /_calls/seasons/*
  except /_calls/clubs/mine /_calls/clubs/one /_calls/clubs/start /_calls/roster/list
  /_calls/roster/invitation /_calls/roster/join /_calls/roster/rename /_calls/roster/leave
  /_calls/seasons/list /_calls/seasons/outlook
  """

// This is called for each of two clubs, on one server.
fn set_up_club(name: Str) -> Customer {
  (host, signed_out) = (joined(name), joined("old-{name}"))
  expect signed_out.post("/_calls/sign_out", "").status() == 204
  id = host.send(Server.clubs.start("{name}'s club"))
  (player, leaver) = (invited(host, id, "player-{name}"), invited(host, id, "quitter-{name}"))
  _ = invited(host, id, "removed-{name}")
  host.send(Server.roster.remove(id, Seen.of(named(host, id, "removed-{name}"))))
  host.send(Server.roster.set_host(id, Seen.of(named(host, id, "quitter-{name}")), true))
  host.send(Server.seasons.end(id, Seen.of(host.send(Server.seasons.outlook(id))), "Season 2"))
  settings = Settings { name: "Season 2", cap: 8 }
  _ = host.send(Server.seasons.update(id, 2, Edit.of(settings, Settings {
    name: "{name}'s season",
    cap: 6,
  })))

  set_up_games(name, id, host, player)
  Customer {
    people: [copy host, copy player],
    refused: [(signed_out, "/_calls/account/my_name"), (player, only_for_hosts)],
    leavers: [
      (leaver, host.new_call(Server.roster.remove(id, Seen.of(named(host, id, "quitter-{name}"))))),
    ],
  }
}

fn set_up_games(name: Str, club_id: Str, host: TestClient, player: TestClient) {
  report = report_in(host, club_id, "{name}'s game", 30, "{name} player-{name}")
  mistaken = reporting.Report { ..report, minutes: 300 }
  id = host.send(Server.reporting.log(club_id, mistaken))
  _ = player.send(Server.reporting.log(club_id, report))
  (spare_id, seen) = (host.send(Server.reporting.log(club_id, report)), Seen.of(report))
  _ = host.send(Server.reporting.correct(club_id, id, Edit.of(mistaken, report)))
  host.send(Server.reporting.withdraw(club_id, spare_id, seen))
  player.send(Server.verdicts.confirm(club_id, id, seen))
  player.send(Server.verdicts.object(club_id, id, seen, "{name} miscounted"))
  host.send(Server.verdicts.strike(club_id, id, seen, "{name} agrees"))
  host.send(Server.verdicts.restore(club_id, id, seen))
}
