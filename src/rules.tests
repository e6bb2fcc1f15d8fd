// These tests break each rule on purpose. The mutations never do, so nothing else would notice if a
// rule were weakened or removed.
import time
import server/saved_state
import ../share/scoring { Seat }
import ./game { Objection, Remark, Report }
import ./state {
  CapChange, Club, Fix, Guest, Member, Season, SeenMark, Takeover, TakeoverRequest, force_member,
}

// Ann hosts a club in which Bo, Cy and Di play, and which Ed has left.
fn sample() -> State {
  var db = State()
  name_club(edit db, "club", "Meeples")
  set_role(edit db, "ann", :host)
  for id in ["bo", "cy", "di"] { set_role(edit db, id, :player) }
  set_role(edit db, "ed", :former)
  set_season(edit db, spring)
  db
}

const spring = Season { name: "Spring", cap: 8, started_at: Moment.epoch() }

const spring_ended = Season { ..spring, ended_at: Moment.epoch() }

fn set_season(edit db: State, season: Season, number: Int = 1, club_id: Str = "club") {
  db.seasons.put((club_id, number), Private(club_id, season))
}

fn name_club(edit db: State, id: Str, name: Str, open_season: Int = 1) {
  db.clubs.put(id, Private(id, Club { name, invite_code: "code", open_season }))
}

fn end_spring(edit db: State) {
  set_season(edit db, spring_ended)
  set_season(edit db, spring, number: 2)
  name_club(edit db, "club", "Meeples", open_season: 2)
}

fn set_role(edit db: State, id: Str, role: Role, club_id: Str = "club") {
  force_member(edit db, club_id, id, Private(club_id, Member { name: id, role }))
}

// Returns the name of the first rule that the change breaks.
fn broken_rule(before: State, user_id: Str, change: fn(edit State)) -> Text? {
  var after = copy before, tx = saved_state.fake_tx(user_id, Moment.epoch())
  change(edit after)
  saved_state.run_rules(before, after, edit tx)
  tx.broken_rule.map(broken => Text(broken.text()))
}

fn allows(before: State, user_id: Str, change: fn(edit State)) -> Bool {
  broken_rule(before, user_id, change) is none
}

test "nobody names someone else's account" {
  expect allows(sample(), "ann", db => db.names.put("ann", "Ann"))
  expect not allows(sample(), "bo", db => db.names.put("ann", "Ann"))
}

test "only a host changes a club" {
  expect allows(sample(), "ann", db => name_club(edit db, "club", "Pawns"))
  expect not allows(sample(), each("bo", "ed", "mal"), db => name_club(edit db, "club", "Pawns"))
  expect broken_rule(sample(), "mal", db => name_club(edit db, "new", "Pawns"))
    == "only a host changes a club"
  expect allows(sample(), "mal", db => {
    name_club(edit db, "new", "Pawns")
    set_role(edit db, "mal", :host, club_id: "new")
    set_season(edit db, spring, club_id: "new")
  })
}

test "only a host gives a role, or removes someone else" {
  expect allows(sample(), "ann", db => set_role(edit db, "bo", :host))
  expect allows(sample(), "bo", db => set_role(edit db, "bo", :former))
  expect not allows(sample(), "bo", db => set_role(edit db, "bo", :host))
  expect not allows(sample(), "bo", db => set_role(edit db, "cy", :former))
  expect not allows(sample(), "mal", db => set_role(edit db, "mal", :host))
}

test "nobody enrolls or renames someone else" {
  (user_id, newcomer) = (each("ann", "bo", "ed", "mal"), each("ed", "mal"))
  expect allows(sample(), user_id, db => set_role(edit db, newcomer, :player))
    == (user_id == newcomer)

  renamed = Private("club", Member { name: "Loser", role: :player })
  expect allows(sample(), user_id, db => force_member(edit db, "club", "bo", renamed))
    == (user_id == "bo")
}

test "a club always has a host" {
  expect not allows(sample(), "ann", db => set_role(edit db, "ann", each(:player, :former)))
  expect broken_rule(sample(), "ann", db => force_member(edit db, "club", "ann", none))
    == "a club always has a host"
}

test "a member's row is never removed" {
  expect not allows(
    sample(),
    each("ann", "bo"),
    db => force_member(edit db, "club", each("bo", "ed"), none),
  )
}

test "a row's owner is its club" {
  hidden = Private("other", Member { name: "Bo", role: :player })
  expect broken_rule(sample(), "ann", db => force_member(edit db, "club", "bo", hidden))
    == "a row's owner is its club"
  expect broken_rule(sample(), "ann", db => db.seasons.put(("club", 2), Private("other", spring)))
    == "a row's owner is its club"
}

fn lowered_by(host_id: Str) -> Season {
  Season {
    ..spring,
    cap: 2,
    cap_changes: [CapChange { host_id, at: Moment.epoch(), from: 8, to: 2 }],
  }
}

test "every change of the cap is recorded" {
  expect not allows(sample(), "ann", db => set_season(edit db, Season { ..spring, cap: 2 }))
  expect not allows(sample(), each("ann", "bo"), db => set_season(edit db, lowered_by("bo")))

  var lowered = sample()
  set_season(edit lowered, lowered_by("ann"))
  expect not allows(lowered, "ann", db => set_season(edit db, Season { ..spring, cap: 2 }))
}

test "a new season starts with the last one's cap, and no record of changes" {
  next = each(Season { ..spring, cap: 2 }, Season { ..lowered_by("bo"), cap: 8 })
  broken = broken_rule(sample(), "ann", db => {
    end_spring(edit db)
    set_season(edit db, next, number: 2)
  })

  expect broken == "every change of the cap is recorded"
}

test "only a host sets the cap or ends a season" {
  user_id = each("ann", "bo", "mal")
  lowered = lowered_by(each("ann", user_id))
  expect allows(sample(), user_id, db => set_season(edit db, lowered)) == (user_id == "ann")
  expect allows(sample(), user_id, db => end_spring(edit db)) == (user_id == "ann")
}

// Ending a season takes three edits, and this tries every choice of them.
test "a club has exactly one open season" {
  (ends, adds, moves_on) = (each(false, true), each(false, true), each(false, true))
  broken = broken_rule(sample(), "ann", db => {
    if ends { set_season(edit db, spring_ended) }
    if adds { set_season(edit db, spring, number: 2) }
    if moves_on { name_club(edit db, "club", "Meeples", open_season: 2) }
  })

  if ends == adds and adds == moves_on {
    expect broken is none
  } else {
    expect broken == "a club has exactly one open season"
  }

  expect not allows(sample(), "ann", db => db.clubs.remove("club"))
}

// ## Fixes

fn fix_by(host_id: Str, to: Str = "AZUL") -> Fix {
  Fix { host_id, at: Moment.epoch(), from: "Azul", to }
}

fn sample_with_fixes(fixes: [Fix]) -> State {
  var db = sample()
  set_season(edit db, Season { ..spring, fixes })
  db
}

fn may_set_fixes(before: State, user_id: Str, fixes: [Fix]) -> Bool {
  allows(before, user_id, db => set_season(edit db, Season { ..spring, fixes }))
}

test "only a host fixes a spelling or undoes a fix, and a fix has their name and its time" {
  user_id = each("ann", "bo", "ed", "mal")
  expect may_set_fixes(sample(), user_id, [fix_by(user_id)]) == (user_id == "ann")
  expect may_set_fixes(sample_with_fixes([fix_by("ann")]), user_id, []) == (user_id == "ann")
  expect not may_set_fixes(sample(), user_id, [fix_by("cy")])
  expect not may_set_fixes(sample(), user_id, [Fix { ..fix_by(user_id), at: Moment.epoch() + 1h }])
}

test "only the latest fix is undone, and none is reworded" {
  (first, second) = (fix_by("ann"), fix_by("ann", to: "Blue"))
  before = sample_with_fixes([first, second])
  expect may_set_fixes(before, "ann", [first])
  expect not may_set_fixes(before, "ann", [second]) and not may_set_fixes(before, "ann", [])
  expect not may_set_fixes(before, "ann", [first, first])
  expect not may_set_fixes(before, "ann", [second, first, first])
}

test "a new season starts with the last one's fixes, and an ended one keeps its own" {
  fixes: List<Fix> = [fix_by("ann")]
  carried = each(fixes, [])
  var db = sample_with_fixes(fixes)
  before = copy db
  end_spring(edit db)
  set_season(edit db, Season { ..spring_ended, fixes })
  set_season(edit db, Season { ..spring, fixes: carried }, number: 2)
  expect allows(before, "ann", after => { after = copy db }) == (carried == fixes)
  expect not allows(db, "ann", after => set_season(edit after, spring_ended))
}

// ## Games

// Bo has logged that he beat Cy.
fn azul() -> Game {
  seats: List<Seat> = [Seat { player_id: "bo", place: 1 }, Seat { player_id: "cy", place: 2 }]
  report = Report { title: "Azul", played_on: time.date(Moment.epoch()), minutes: 30, seats }
  Game { season: 1, reporter_id: "bo", report }
}

fn confirmed_by(id: Str) -> Game { Game { ..azul(), confirmer_id: Text(id) } }

fn sample_with(game: Game) -> State {
  var db = sample()
  db.save_game("club", "game", game)
  db
}

fn may_save(before: State, user_id: Str, game: Game) -> Bool {
  allows(before, user_id, db => db.save_game("club", "game", game))
}

test "a game is logged by someone who played, in their own name" {
  expect may_save(sample(), "bo", azul())
  expect not may_save(sample(), each("ann", "cy", "mal"), azul())
  expect not may_save(sample_with(azul()), each("bo", "cy"), Game { ..azul(), reporter_id: "cy" })
}

test "a game's players are from its club" {
  var without_cy = sample()
  force_member(edit without_cy, "club", "cy", none)
  expect not may_save(without_cy, "bo", azul())
}

test "only a club's members change its games" {
  var after_leaving = sample()
  for id in ["bo", "cy"] { set_role(edit after_leaving, id, :former) }
  expect not may_save(after_leaving, "bo", azul())
  after_leaving.save_game("club", "game", azul())
  expect not may_save(after_leaving, "cy", confirmed_by("cy"))
}

test "only someone who played, other than the reporter, confirms a game" {
  expect may_save(sample_with(azul()), "cy", confirmed_by("cy"))
  expect not may_save(sample(), "bo", confirmed_by("cy"))

  other = each("ann", "bo", "di", "mal")
  expect not may_save(sample_with(azul()), other, confirmed_by(other))
  expect not may_save(sample_with(azul()), other, confirmed_by("cy"))
  expect not may_save(sample_with(confirmed_by("cy")), other, azul())
}

// Bo has logged that he beat Cy and Di.
fn for_three() -> Game {
  var game = azul()
  game.report.seats.push(Seat { player_id: "di", place: 3 })
  game
}

test "a second opponent can't take over a confirmation" {
  (by_cy, by_di) =
    (Game { ..for_three(), confirmer_id: "cy" }, Game { ..for_three(), confirmer_id: "di" })
  expect may_save(sample_with(for_three()), "di", by_di)
  expect not may_save(sample_with(by_cy), "di", by_di)
}

fn longer(take game: Game) -> Game {
  Game { ..game, report: Report { ..game.report, minutes: 90 } }
}

test "only its reporter corrects or withdraws a game, until it's confirmed" {
  (waiting, confirmed) = (sample_with(azul()), sample_with(confirmed_by("cy")))
  user_id = each("ann", "bo", "cy")
  expect may_save(waiting, user_id, longer(azul())) == (user_id == "bo")
  expect allows(waiting, user_id, db => db.games.remove(("club", "game"))) == (user_id == "bo")
  expect not may_save(waiting, user_id, longer(confirmed_by("cy")))
  expect not may_save(confirmed, user_id, longer(confirmed_by("cy")))
  expect not allows(confirmed, user_id, db => db.games.remove(("club", "game")))
}

test "only a host strikes a game out, or restores it" {
  user_id = each("ann", "bo", "cy")
  struck = Game { ..azul(), strike: Remark { author_id: user_id, reason: "Logged twice" } }
  expect may_save(sample_with(azul()), user_id, struck) == (user_id == "ann")
  expect may_save(sample_with(struck), user_id, azul()) == (user_id == "ann")
}

test "a strike has the name of the host who made it" {
  by_ann = Game { ..azul(), strike: Remark { author_id: "ann", reason: "Logged twice" } }
  forged = Game { ..azul(), strike: Remark { author_id: "cy", reason: "Logged twice" } }
  expect not may_save(sample_with(each(azul(), by_ann)), "ann", forged)
}

test "a season that has ended never changes" {
  var ended = sample_with(azul())
  end_spring(edit ended)
  changed = each(spring, Season { ..spring_ended, champion_ids: ["ann"] })
  expect broken_rule(ended, "ann", db => set_season(edit db, changed))
    == "a season that has ended never changes"
  expect not may_save(ended, "bo", Game { ..azul(), season: 2 })
  expect not may_save(ended, "cy", confirmed_by("cy"))
  expect not allows(ended, "bo", db => db.games.remove(("club", "game")))
  expect not allows(ended, "bo", db => db.save_game("club", "late", azul()))
}

test "the change that ends a season leaves its games alone" {
  struck = Game { ..confirmed_by("cy"), strike: Remark { author_id: "ann", reason: "Spite" } }
  broken = broken_rule(sample_with(confirmed_by("cy")), "ann", db => {
    end_spring(edit db)
    db.save_game("club", "game", struck)
  })

  expect broken == "a season that has ended never changes"
}

// ## Objections

fn disputed_by(authors: [Str], reason: Str = "I won", is_marked: Bool = false) -> Game {
  Game {
    ..for_three(),
    objections: authors.map(author_id => Objection { author_id, reason, is_marked }),
  }
}

test "nobody writes or erases someone else's objection" {
  user_id = each("ann", "bo", "cy", "di")
  (calm, disputed) = (sample_with(for_three()), sample_with(disputed_by(["cy"])))
  expect may_save(calm, user_id, disputed_by(["cy"])) == (user_id == "cy")
  expect may_save(disputed, user_id, disputed_by(["cy"], reason: "I lost")) == (user_id == "cy")
  expect may_save(disputed, user_id, for_three()) == (user_id == "cy")
  expect may_save(disputed, user_id, disputed_by(["cy", "di"])) == (user_id == "di")
  expect not may_save(disputed, user_id, disputed_by(["di"]))
  expect not may_save(sample(), user_id, disputed_by(["cy"]))
}

test "the objections go if their game is withdrawn, but not if it's corrected" {
  disputed = sample_with(disputed_by(["cy", "di"]))
  expect not may_save(disputed, "bo", longer(for_three()))
  expect not may_save(disputed, "bo", longer(disputed_by(["cy"], is_marked: true)))
  expect not may_save(
    disputed,
    "bo",
    longer(disputed_by(["cy", "di"], reason: "I lost", is_marked: true)),
  )
  expect may_save(disputed, "bo", longer(disputed_by(["cy", "di"], is_marked: true)))
  expect allows(disputed, "bo", db => db.games.remove(("club", "game")))
}

test "only someone who played, other than the reporter, objects, and only once" {
  (user_id, calm) = (each("ann", "bo", "cy"), sample_with(for_three()))
  expect may_save(calm, user_id, disputed_by([user_id])) == (user_id == "cy")
  expect not may_save(calm, user_id, disputed_by([user_id, user_id]))
}

test "an objection is marked just if it was made before the last correction" {
  (plain, marked) = (disputed_by(["cy"]), disputed_by(["cy"], is_marked: true))
  user_id = each("ann", "bo", "cy", "di")
  expect not may_save(sample_with(plain), user_id, longer(plain))
  expect not may_save(sample_with(plain), user_id, marked)
  expect may_save(sample_with(marked), user_id, plain) == (user_id == "cy")
}

test "a correction adds no objection" {
  padded = disputed_by(["cy", each("bo", "cy", "di")], is_marked: true)
  expect not may_save(sample_with(disputed_by(["cy"])), "bo", longer(padded))
}

test "someone who has been unseated can only drop their objection" {
  without_di = sample_with(Game { ..disputed_by(["di"], is_marked: true), report: azul().report })
  expect may_save(without_di, "di", azul())
  expect not may_save(without_di, "di", Game { ..disputed_by(["di"]), report: azul().report })
}

// ## Guests

fn set_guest(edit db: State, id: Str, guest: Guest) {
  db.guests.put(("club", id), Private("club", guest))
}

const flo = Guest { name: "Flo" }

fn with_flo(take db: State) -> State {
  set_guest(edit db, "flo", flo)
  db
}

test "a member adds a guest, only a host renames one, and nobody removes one" {
  user_id = each("ann", "bo", "ed", "mal")
  expect allows(sample(), user_id, db => set_guest(edit db, "flo", flo))
    == (user_id is "ann" | "bo")
  expect allows(with_flo(sample()), user_id, db => set_guest(edit db, "flo", Guest {
    name: "Flora",
  })) == (user_id == "ann")

  expect not allows(with_flo(sample()), user_id, db => db.guests.remove(("club", "flo")))
  expect not allows(sample(), user_id, db => db.guests.put(("club", "flo"), Private("other", flo)))
}

test "no guest has a member's id" {
  expect not allows(sample(), "ann", db => set_guest(edit db, each("bo", "ed"), flo))
  expect not allows(with_flo(sample()), "flo", db => set_role(edit db, "flo", :player))
}

// Bo has logged that these finished in this order.
fn seating(ids: [Str]) -> Game {
  seats = List.filled_by(ids.size, at => Seat { player_id: ids[at], place: at + 1 })
  Game { ..azul(), report: Report { ..azul().report, seats } }
}

test "a game's players aren't all guests, apart from its reporter" {
  before = with_flo(each(sample(), sample_with(azul())))
  expect may_save(before, "bo", seating(["flo", "bo", "cy"]))
  expect not may_save(before, "bo", seating(["flo", "bo"]))
  expect not may_save(before, "bo", seating(["gus", "bo", "cy"]))
}

test "a guest never logs, confirms or objects" {
  game = seating(["flo", "bo", "cy"])
  (user_id, logged) = (each("flo", "ann", "bo"), with_flo(sample_with(game)))
  expect not may_save(with_flo(sample()), user_id, Game { ..game, reporter_id: "flo" })
  expect not may_save(logged, user_id, Game { ..game, confirmer_id: "flo" })
  expect not may_save(logged, user_id, Game {
    ..game,
    objections: [Objection { author_id: "flo", reason: "No" }],
  })
}

test "a guest is never a champion" {
  champion = each("bo", "ed", "flo")
  is_allowed = allows(with_flo(sample()), "ann", db => {
    end_spring(edit db)
    set_season(edit db, Season { ..spring_ended, champion_ids: [champion] })
  })

  expect is_allowed == (champion != "flo")
}

fn ask_for_flo(edit db: State, member_id: Str) {
  db.takeover_requests.put(("club", member_id, "flo"), Private("club", TakeoverRequest {}))
}

fn end_request(edit db: State, member_id: Str) {
  db.takeover_requests.remove(("club", member_id, "flo"))
}

// Flo has beaten Bo and Cy, and this member has asked to take her over.
fn asked_by(member_id: Str, game: Game = seating(["flo", "bo", "cy"])) -> State {
  var db = with_flo(sample_with(game))
  ask_for_flo(edit db, member_id)
  db
}

test "only I ask to take over a guest, and only I or a host end my request" {
  user_id = each("ann", "bo", "di", "ed", "mal")
  expect allows(with_flo(sample()), user_id, db => ask_for_flo(edit db, "di")) == (user_id == "di")
  expect not allows(with_flo(sample()), user_id, db => ask_for_flo(edit db, "ed"))
  expect allows(asked_by("di"), user_id, db => end_request(edit db, "di"))
    == (user_id is "ann" | "di")
}

test "a request lapses when its member leaves" {
  (user_id, lapses) = (each("ann", "di"), each(false, true))
  is_allowed = allows(asked_by("di"), user_id, db => {
    set_role(edit db, "di", :former)
    if lapses { end_request(edit db, "di") }
  })

  expect is_allowed == lapses
}

fn record_takeover(edit db: State, member_id: Str, host_id: Str, at: Moment = Moment.epoch()) {
  set_guest(edit db, "flo", Guest { ..flo, takeover: Takeover { member_id, host_id, at } })
}

test "a guest is taken over once, by a member who asked, with another's approval as host" {
  (asker, user_id, taker_id) = (each("ann", "di"), each("ann", "bo", "di"), each("ann", "di"))
  expect allows(asked_by(asker), user_id, db => record_takeover(edit db, taker_id, user_id))
    == (asker == "di" and user_id == "ann" and taker_id == "di")
  expect not allows(asked_by("di"), "ann", db => record_takeover(edit db, "di", "bo"))
  expect not allows(
    asked_by("di"),
    "ann",
    db => record_takeover(edit db, "di", "ann", Moment.epoch() + 1h),
  )

  var taken = asked_by("di")
  record_takeover(edit taken, "cy", "ann")
  expect not allows(taken, "ann", db => record_takeover(edit db, "di", "ann"))
  expect not allows(taken, "ann", db => set_guest(edit db, "flo", flo))
  expect not allows(taken, "bo", db => db.save_game("club", "next", seating(["flo", "bo", "cy"])))
}

fn settled(ids: [Str]) -> Game {
  Game {
    ..seating(ids),
    confirmer_id: "cy",
    objections: [Objection { author_id: "cy", reason: "I won" }],
  }
}

test "a takeover is the only way that a confirmed game's seat changes hands, and changes no more" {
  (before, handed) = (asked_by("di", settled(["flo", "bo", "cy"])), settled(["di", "bo", "cy"]))
  expect not may_save(before, each("ann", "bo", "di"), handed)

  game = each(
    handed,
    settled(["ann", "bo", "cy"]),
    settled(["bo", "di", "cy"]),
    settled(["di", "bo", "ed"]),
    longer(handed),
    Game { ..handed, objections: handed.objections.map(it => Objection { ..it, is_marked: true }) },
    Game { ..handed, strike: Remark { author_id: "ann", reason: "Spite" } },
  )
  is_allowed = allows(before, "ann", db => {
    record_takeover(edit db, "di", "ann")
    db.save_game("club", "game", game)
  })

  expect is_allowed == (game == handed)
  expect not allows(before, "ann", db => {
    record_takeover(edit db, "di", "ann")
    db.games.remove(("club", "game"))
  })
}

test "a takeover is no cover for changing a game that the guest isn't in" {
  expect not allows(asked_by("di", azul()), "ann", db => {
    record_takeover(edit db, "di", "ann")
    db.save_game("club", "game", each(longer(azul()), seating(["bo", "di"])))
  })
}

// ## New results

test "nobody marks a result as seen for someone else, or unmarks one" {
  user_id = each("ann", "bo", "cy", "di")
  key: (Text, Text, Text) = ("club", "di", "game")
  var counted = sample_with(Game { ..for_three(), confirmer_id: "cy" })
  expect allows(counted, user_id, db => db.seen_results.put(key, Private("club", SeenMark {})))
    == (user_id == "di")
  expect not allows(counted, user_id, db => db.seen_results.put(key, Private("other", SeenMark {})))

  counted.seen_results.put(key, Private("club", SeenMark {}))
  expect not allows(counted, user_id, db => db.seen_results.remove(key))
}

// ## Names, titles and reasons

const unseen = " \u{200b}"

test "a new name isn't blank" {
  member = Private("club", Member { name: unseen, role: :host })
  row = each("account", "club", "member", "guest", "season")
  broken = broken_rule(sample(), "ann", db => match row {
    "account" => db.names.put("ann", unseen)
    "club" => name_club(edit db, "club", unseen)
    "member" => force_member(edit db, "club", "ann", member)
    "guest" => set_guest(edit db, "flo", Guest { name: unseen })
    else => set_season(edit db, Season { ..spring, name: unseen })
  })

  expect broken == "a new name isn't blank"
}

test "a new title isn't blank, but one that's already saved can stay" {
  var game = azul()
  game.report.title = unseen
  expect broken_rule(
    each(sample(), sample_with(azul())),
    "bo",
    db => db.save_game("club", "game", game),
  ) == "a new title isn't blank"
  expect may_save(sample_with(game), "bo", longer(game))

  fixes = [fix_by("ann", to: unseen)]
  expect not may_set_fixes(sample(), "ann", fixes)
  expect may_set_fixes(sample_with_fixes(fixes), "ann", fixes + [fix_by("ann")])
}

test "a new reason isn't blank" {
  (user_id, game) = each(
    ("cy", disputed_by(["cy"], reason: unseen)),
    ("ann", Game { ..for_three(), strike: Remark { author_id: "ann", reason: unseen } }),
  )
  expect broken_rule(sample_with(for_three()), user_id, db => db.save_game("club", "game", game))
    == "a new reason isn't blank"
}
