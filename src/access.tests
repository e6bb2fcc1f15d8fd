import server/access_test { Customer }
import server/scenarios { anonymous }
import server/two_worlds
import ./account { joined }
import ./clubs
import ./main { play }

// This finds each export by itself, and fails if one club can see or change what's another's.
test "each route keeps clubs apart" with scenarios {
  set_time_limit(5m)
  access_test.run(play, set_up_club, [:shared("/_calls/account/join"), :shared("/_calls/reset/*")])
}

// This plays a scene with a secret and without it, and fails if any route then sends an outsider
// something different.
test "an outsider can't tell that a club exists" with scenarios {
  set_time_limit(5m)
  two_worlds.run(play, worlds => {
    (ann, mal) = (joined("Ann"), joined("Mal"))
    _ = worlds.secretly(
      owner: ann,
      outsiders: [mal, anonymous()],
      () => ann.post_call(Server.clubs.start("Meeples")),
    )
  })
}

// This is called for each of two clubs, on one server.
fn set_up_club(name: Str) -> Customer {
  (host, signed_out) = (joined(name), joined("old-{name}"))
  expect signed_out.post("/_calls/sign_out", "").status() == 204
  _ = host.send(Server.clubs.start("{name}'s club"))
  Customer { people: [host], refused: [(signed_out, "/_calls/account/my_name")] }
}
