import calls { Seen }
import tasks
import test_tabs { BrowserTab, css }
import server/scenarios { kill, start, wait }
import ./clubs
import ./friends { Friends, report_in, seen_as }
import ./games
import ./main { play }
import ./new_results
import ./phone
import ./players
import ./reporting
import ./roster
import ./standings
import ./takeovers
import ./verdicts

with scenarios

// Ed hosts the club. Ann has beaten Bo at "Tzolk'in", at "Tzolkin" and at Azul.
data Evening { club: Friends, first: Text, second: Text, azul: Text }

fn Evening.new() -> Evening {
  club = Friends.hosted_by_ed()
  (first, second) = (club.play("Tzolk'in", 60, "Ann Bo"), club.play("Tzolkin", 60, "Ann Bo"))
  azul = club.play("Azul", 90, "Ann Bo")
  Evening { club, first, second, azul }
}

// The same, once Ed has fixed "Tzolkin".
fn Evening.fixed() -> Evening {
  evening = Evening()
  evening.fix(evening.second, "Tzolkin", "Tzolk'in")
  evening
}

fn Evening.fix(self, id: Str, from: Str, to: Str) {
  _ = @club.host().send(Server.fixes.add(@club.id, id, Edit.of(from, to)))
}

fn Evening.latest(self) -> Seen<Renaming> {
  Seen.of(@club.host().send(Server.fixes.list(@club.id, 1)).fixes[0].renaming)
}

fn Evening.undo(self) { @club.host().send(Server.fixes.undo(@club.id, @latest())) }

// Gives Ann's board games in the form "Azul 6 from 1".
fn Evening.anns_titles(self, season: Int? = none) -> List<Text> {
  profile = @club.ann.send(Server.players.profile(@club.id, @club.person("Ann").id, season))
  titles = profile.record?.titles else never
  titles.map(it => "{it.title} {it.tally.points} from {it.tally.games}")
}

// Gives each row's name, best game and worst game.
fn Evening.best_and_worst(self) -> List<Text> {
  rows = @club.ann.send(Server.standings.of_season(@club.id, none)).rows
  rows.map(row => "{row.name}: {row.best?.title else "-"}, {row.worst?.title else "-"}")
}

fn Evening.suggestions(self) -> List<Text> {
  @club.host().send(Server.games.shelf(@club.id)).games.map(it => Text(it.title)).sorted()
}

// Gives each card's heading, with its note if it has one.
fn headings(tab: BrowserTab) -> List<Text> { tab.texts(css(".game :is(h3, .logged-as)")) }

const split: List<Text> = ["Azul 6 from 1", "Tzolk'in 4 from 1", "Tzolkin 4 from 1"]
const merged: List<Text> = ["Tzolk'in 8 from 2", "Azul 6 from 1"]

test "a fix makes two spellings one board game, moves no points, and outlasts a restart"
    with test_tabs {
  play(() => {
    evening = Evening()
    expect evening.anns_titles() == split
    expect evening.best_and_worst() == ["Ann: Azul, -", "Bo: -, Azul"]
    evening.fix(evening.second, "Tzolkin", "Tzolk'in")
    if each(false, true) {
      kill()
      start([])
    }

    expect evening.anns_titles() == merged and evening.club.points() == "Ann 14, Bo -14"
    expect evening.best_and_worst() == ["Ann: Tzolk'in, -", "Bo: -, Tzolk'in"]
    bo = evening.club.host().send(Server.standings.of_season(evening.club.id, none)).rows[1]
    expect bo.worst?.tally.points == -8
    expect headings(evening.club.open("Cy", "/games"))
      == ["Azul", "Tzolk'in", "Logged as “Tzolkin”", "Tzolk'in"]
  })
}

test "a player can't fix a spelling, or undo a fix" {
  play(() => {
    evening = Evening.fixed()
    fixing = Server.fixes.add(evening.club.id, evening.azul, Edit.of("Azul", "Blue"))
    expect evening.club.ann.send(fixing) fails e and e.kind is :forbidden
    undoing = Server.fixes.undo(evening.club.id, evening.latest())
    expect evening.club.ann.send(undoing) fails e and e.kind is :forbidden
    expect evening.anns_titles() == merged
  })
}

test "a fix doesn't reach another club" {
  play(() => {
    Friends { ann, bo, .. } = Evening.fixed().club
    other = ann.send(Server.clubs.start("Pawns"))
    bo.send(Server.roster.join(other, ann.send(Server.roster.invite_code(other)), "Bo"))
    id = ann.send(Server.reporting.log(other, report_in(ann, other, "Tzolkin", 60, "Ann Bo")))
    card = bo.send(Server.games.one(other, id))
    expect card.title == "Tzolkin" and card.logged_as is none
    expect bo.send(Server.fixes.list(other, 1)).fixes.is_empty()
  })
}

test "a refused takeover names the game by its fixed title" {
  play(() => {
    club = Evening.fixed().club
    flo = club.add_guest("Flo")
    _ = club.log("Tzolkin", 30, "Ann Bo (Flo)")
    expect club.bo.send(Server.takeovers.ask(club.id, flo)) fails e
      and e.message.starts_with("Tzolk'in seats both")
  })
}

test "a game that's logged later with the old spelling follows the fix" with test_tabs {
  play(() => {
    evening = Evening.fixed()
    id = evening.club.play("tzolkin ", 30, "Cy Ann")
    expect evening.anns_titles() == ["Azul 6 from 1", "Tzolk'in 6 from 3"]
    expect evening.best_and_worst()[0] == "Ann: Azul, -"
    expect evening.suggestions() == ["Azul", "Tzolk'in"]

    tab = evening.club.open("Bo", "/games/{id}")
    expect tab.texts(css("h1")) == ["Tzolk'in"]
    expect headings(tab) == ["Tzolk'in", "Logged as “tzolkin”"]
    tab.visit("/clubs/{evening.club.id}/games")
    tab.type("Search by title", "Tzolk'in")
    expect tab.texts(css(".game h3")) == ["Tzolk'in", "Tzolk'in", "Tzolk'in"]
  })
}

test "a fix reveals a duplicate, and marks no objection and makes no result new" {
  play(() => {
    evening = Evening.fixed()
    club = evening.club
    anns = club.log("Hanabbi", 30, "Ann Bo Cy")
    club.object("Bo", anns, "I won")
    cys = club.cy.send(Server.reporting.log(club.id, club.report("Hanabi", 30, "Ann Bo Cy")))
    expect not club.game(anns).may_be_duplicate and not club.game(cys).may_be_duplicate
    seen_by_cy = Seen.of(club.card_for("Cy", anns).basis)

    evening.fix(anns, "Hanabbi", "Hanabi")
    for card in [club.game(anns), club.game(cys)] {
      expect card.may_be_duplicate and card.status is :waiting
    }

    expect club.game(anns).objections.map(it => it.is_marked) == [false]
    club.cy.send(Server.verdicts.confirm(club.id, anns, seen_by_cy))
    expect club.points() == "Ann 18, Cy -4, Bo -14"

    club.bo.send(Server.new_results.mark_seen(club.id, Seen.of([copy anns])))
    evening.fix(anns, "Hanabi", "Fireworks")
    expect club.bo.send(Server.games.to_do(club.id)).new_result_count == 0
    for _ in 0..2 { evening.undo() }
    expect club.bo.send(Server.games.to_do(club.id)).new_result_count == 0
    expect club.game(anns).objections.map(it => it.is_marked) == [false]
    expect not club.game(cys).may_be_duplicate
  })
}

test "earlier spellings follow a second fix, and can't be given to any board game" {
  play(() => {
    evening = Evening.fixed()
    evening.fix(evening.first, "Tzolk'in", long_title)
    for (id, from) in [(copy evening.azul, Text("Azul")), (copy evening.first, Text(long_title))] {
      expect evening.fix(id, from, each("Tzolkin", " TZOLK'IN")) fails e
        and e.message == "A fix has already changed that spelling to “{long_title}”."
    }

    expect evening.anns_titles() == ["{long_title} 8 from 2", "Azul 6 from 1"]
    expect [copy evening.first, copy evening.second].all(
      id => evening.club.game(id).title == long_title
    )
  })
}

const long_title = "Tzolk'in: The Mayan Calendar"

test "a fix may change only capitals, and a board game that's joined takes the host's" {
  play(() => {
    evening = Evening.fixed()
    evening.fix(evening.azul, "Azul", "AZUL")
    expect evening.anns_titles() == ["Tzolk'in 8 from 2", "AZUL 6 from 1"]
    evening.fix(evening.second, "Tzolk'in", "azul")
    expect evening.anns_titles() == ["azul 14 from 3"]
  })
}

test "fixes carry over into the next season, and a later fix or undo leaves the ended season as it was" {
  play(() => {
    evening = Evening.fixed()
    club = evening.club
    club.end_season()
    final_table = club.ann.send(Server.standings.of_season(club.id, 1))
    _ = (club.play("Tzolkin", 30, "Ann Bo"), club.play("Azul", 15, "Ann Bo"))
    expect evening.anns_titles() == ["Tzolk'in 2 from 1", "Azul 1 from 1"]

    evening.fix(evening.azul, "Azul", "Tzolk'in")
    expect evening.anns_titles() == ["Tzolk'in 3 from 2"]
    expect club.ann.send(Server.standings.of_season(club.id, 1)) == final_table
    expect evening.anns_titles(season: 1) == merged
    expect club.game(evening.azul).title == "Azul" and evening.suggestions() == ["Tzolk'in"]

    for _ in 0..2 { evening.undo() }
    expect evening.anns_titles() == ["Tzolkin 2 from 1", "Azul 1 from 1"]
    expect club.ann.send(Server.standings.of_season(club.id, 1)) == final_table
    expect club.game(evening.second).title == "Tzolk'in"
  })
}

// ## The form

// Opens the form on Ed's screen for one game.
fn Evening.open_form(self, id: Str) -> BrowserTab {
  tab = @club.open("Ed", "/games/{id}")
  for label in ["More for {@club.game(id).title}", "Fix its spelling"] { tab.click(label) }
  tab
}

fn send_form(tab: BrowserTab, title: Str) {
  tab.type("The right title", title)
  tab.click("Fix it")
}

test "a host fixes a spelling from a card, within a title's limits" with test_tabs {
  play(() => {
    evening = Evening.fixed()
    tab = evening.open_form(evening.azul)
    expect tab.value("The right title") == "Azul"
    for title in [Text("  "), "A".repeat(61)] {
      send_form(tab, title)
      expect tab.is_visible("Enter the game's name, in up to 60 characters.")
    }

    send_form(tab, "Tzolkin")
    expect tab.is_visible("A fix has already changed that spelling to “Tzolk'in”.")
    expect evening.anns_titles() == merged

    send_form(tab, "AZUL")
    expect headings(tab) == ["AZUL", "Logged as “Azul”"] and not tab.is_visible("Fix it")
    tab.visit("/clubs/{evening.club.id}/players/{evening.club.person("Ann").id}")
    expect tab.texts(css(".titles td:nth-child(-n + 2)")) == ["Tzolk'in", "+8", "AZUL", "+6"]
  })
}

test "a player isn't offered a fix" with test_tabs {
  play(() => {
    evening = Evening()
    tab = evening.club.open("Bo", "/games/{evening.azul}")
    tab.click("More for Azul")
    expect tab.is_visible("Object to it") and not tab.is_visible("Fix its spelling")
  })
}

test "a form that was opened before another fix doesn't rename the joined board game unseen"
    with test_tabs {
  play(() => {
    evening = Evening()
    tab = evening.open_form(evening.second)
    tab.type("The right title", "Maya")
    evening.fix(evening.second, "Tzolkin", "Tzolk'in")
    wait(2s)
    tab.click("Fix it")
    expect evening.anns_titles() == merged and tab.is_visible("Fix the spelling of Tzolk'in")
  })
}

// Gives the oldest first, in the form "Asul to Azul".
fn Evening.renamings(self) -> List<Text> {
  fixes = @club.host().send(Server.fixes.list(@club.id, 1)).fixes.reversed()
  fixes.map(it => "{it.renaming.from} to {it.renaming.to}")
}

fn says_title_is_now(tab: BrowserTab, title: Str) -> Bool {
  tab.is_visible(
    "That wasn't saved, because this board game is now called “{title}”. Press again to rename that."
  )
}

test "a title that changes before the host types isn't renamed at the first press" with test_tabs {
  play(() => {
    evening = Evening()
    _ = evening.club.play("Catan", 30, "Ann Bo")
    id = evening.club.log("Asul", 30, "Bo Cy")
    tab = evening.open_form(id)
    var earlier = List<Text>()
    if each(true, false) {
      evening.club.correct(id, "Catan", 30, "Bo Cy")
    } else {
      evening.fix(id, "Asul", "Catan")
      earlier.push("Asul to Catan")
    }

    wait(2s)
    send_form(tab, "Azul")
    expect evening.renamings() == earlier and says_title_is_now(tab, "Catan")
    wait(1s)
    tab.click("Fix it")
    expect evening.renamings() == earlier + ["Catan to Azul"]
  })
}

type Retitling = correction | fix | undo
type Timing = before_typing | after_typing | after_a_stopped_press | while_offline

test "a press only renames the title that the form opened on, or that it last named"
    with test_tabs {
  set_time_limit(5m)
  play(() => {
    evening = Evening()
    id = evening.club.log("Catan", 30, "Bo Cy")
    evening.fix(id, "Catan", "Asul")
    tab = evening.open_form(id)
    (how, when) = (each(Retitling.all), each(Timing.all))
    if when is not :before_typing { tab.type("The right title", "Maya") }
    if when is :while_offline { tab.set_network(:offline) }
    if when is :after_a_stopped_press {
      evening.fix(id, "Asul", "Nim")
      wait(2s)
      tab.click("Fix it")
    }

    match how {
      :correction => evening.club.correct(id, "Go", 30, "Bo Cy")
      :fix => evening.fix(id, evening.club.game(id).title, "Go")
      :undo => evening.undo()
    }

    (title, earlier) = (evening.club.game(id).title, evening.renamings())
    wait(2s)
    if when is :before_typing { tab.type("The right title", "Maya") }
    tab.double_click("Fix it")
    tab.set_network(:ok)
    wait(20s)
    expect evening.renamings() == earlier and says_title_is_now(tab, title)
    tab.click("Fix it")
    expect evening.renamings() == earlier + ["{title} to Maya"]
  })
}

test "a fix from an ended season's card starts from today's title, and leaves that card alone"
    with test_tabs {
  play(() => {
    evening = Evening()
    evening.club.end_season()
    evening.fix(evening.second, "Tzolkin", "Tzolk'in")
    tab = evening.open_form(evening.second)
    expect tab.value("The right title") == "Tzolk'in"
    send_form(tab, long_title)
    expect headings(tab) == ["Tzolkin"] and evening.suggestions() == ["Azul", long_title]
  })
}

test "the longest title and its note fit on a phone" with test_tabs {
  set_time_limit(2m)
  play(() => {
    evening = Evening()
    (typed, fixed) = ("M".repeat(60), "W".repeat(60))
    id = evening.club.log(typed, 30, "Ann Bo")
    evening.fix(id, typed, fixed)
    tab = evening.club.open("Ed")
    phone.check_screens(tab, evening.club, ["/games", "/games/{id}"], [390], () => {
      expect headings(tab)[..2] == [copy fixed, "Logged as “{typed}”"]
      expect not tab.overflows_horizontally(css(".game.waiting"))
    })

    for label in ["More for {fixed}", "Fix its spelling"] { tab.click(label) }
    expect not tab.overflows_horizontally(css("dialog"))
    tab.visit("/clubs/{evening.club.id}/fixes")
    expect tab.screen().contains(fixed) and not tab.overflows_horizontally(css("html"))
  })
}

// ## The list, and undoing

test "every member sees the fixes, and a host undoes them from the latest" with test_tabs {
  play(() => {
    evening = Evening.fixed()
    wait(2h)
    evening.fix(evening.first, "Tzolk'in", long_title)
    bo = evening.club.open("Bo", "/games")
    bo.click("Spelling fixes")
    expect bo.texts(css(".fixes li")) == [
      "“Tzolk'in” to “{long_title}” Ed, Mar 1, 2027, 11:00 AM",
      "“Tzolkin” to “Tzolk'in” Ed, Mar 1, 2027, 9:00 AM",
    ]

    ed = evening.club.open("Ed", "/fixes")
    for label in ["Undo", "Undo it"] { ed.click(label) }
    expect evening.anns_titles() == merged
    for label in ["Undo", "Undo it"] { ed.click(label) }
    expect evening.anns_titles() == split and evening.best_and_worst()[0] == "Ann: Azul, -"
    expect ed.is_visible("No spelling has been fixed.")
    expect evening.club.game(evening.second).logged_as is none
  })
}

test "the fixes are paged, and only the latest can be undone" with test_tabs {
  play(() => {
    evening = Evening.fixed()
    oldest = evening.latest()
    evening.fix(evening.azul, "Azul", "Azul 1")
    for n in 1..12 { evening.fix(evening.azul, "Azul {n}", "Azul {n + 1}") }
    tab = evening.club.open("Ed", "/fixes")
    expect tab.count(css(".fixes li")) == 12 and tab.count(css(".fixes button")) == 1
    expect tab.texts(css(".fixes li"))[0].starts_with("“Azul 11” to “Azul 12”")
    tab.click("Next page")
    expect tab.texts(css(".fixes li")) == ["“Tzolkin” to “Tzolk'in” Ed, Mar 1, 2027, 9:00 AM"]
    expect evening.club.host().send(Server.fixes.undo(evening.club.id, oldest)) fails _
    expect evening.anns_titles() == ["Tzolk'in 8 from 2", "Azul 12 6 from 1"]
  })
}

test "a page before the first or past the last shows the nearest one" with test_tabs {
  play(() => {
    club = Friends()
    for n in 1..=13 {
      id = club.log("Game {n}", 30, "Ann Bo")
      _ = club.ann.send(Server.fixes.add(club.id, id, Edit.of("Game {n}", "Title {n}")))
    }

    expect listed(club.open("Bo", "/fixes?page=0")) == twelve_down_from(13)
    tab = club.open("Bo", "/fixes?page=2")
    expect listed(tab) == ["“Game 1” to “Title 1”"]
    ann = club.open("Ann", "/fixes")
    for label in ["Undo", "Undo it"] { ann.click(label) }
    wait(2s)
    expect listed(tab) == twelve_down_from(12)
  })
}

// Gives the fixes on the screen, without who made them or when.
fn listed(tab: BrowserTab) -> List<Text> {
  tab.texts(css(".fixes li")).map(row => Text(row.cut_text(" Ann, ").0))
}

fn twelve_down_from(newest: Int) -> List<Text> {
  List.filled_by(12, at => Text("“Game {newest - at}” to “Title {newest - at}”"))
}

test "an undo doesn't take a fix that arrived while the host was being asked" with test_tabs {
  play(() => {
    evening = Evening.fixed()
    tab = evening.club.open("Ed", "/fixes")
    seen = evening.latest()
    tab.click("Undo")
    if each(false, true) { evening.undo() }
    evening.fix(evening.azul, "Azul", "AZUL")
    before = evening.anns_titles()
    wait(2s)
    expect tab.screen().contains("changed before you could answer")
      and not tab.is_visible("Undo it")
    expect evening.club.host().send(Server.fixes.undo(evening.club.id, seen)) fails _
    expect evening.anns_titles() == before
  })
}

test "of two hosts who undo one fix at once, or fix two titles to each other, only one does" {
  play(() => {
    evening = Evening()
    club = evening.club
    club.host().send(Server.roster.set_host(club.id, seen_as(club.person("Cy")), true))
    hosts = [club.host(), copy club.cy]
    fixings = [
      Server.fixes.add(club.id, evening.first, Edit.of("Tzolk'in", "Tzolkin")),
      Server.fixes.add(club.id, evening.second, Edit.of("Tzolkin", "Tzolk'in")),
    ]
    fixed =
      simulate(only: [], () => tasks.map_index(2, i => hosts[i].post_call(fixings[i]).status()))
    expect fixed.count(it => it == 200) == 1 and evening.anns_titles().size == 2

    evening.fix(evening.azul, "Azul", "AZUL")
    undoing = Server.fixes.undo(club.id, evening.latest())
    undone = tasks.map_index(2, i => hosts[i].post_call(undoing).status())
    expect undone.count(it => it == 200) == 1
    expect club.bo.send(Server.fixes.list(club.id, 1)).fixes.size == 1
  })
}
