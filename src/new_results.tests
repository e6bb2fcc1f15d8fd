import tasks
import test_tabs { css }
import server/scenarios { TestClient, kill, start, wait }
import ./clubs
import ./friends { Friends }
import ./games
import ./main { play }

with scenarios

// The titles of a member's new results, whose number all three queries have to agree on.
fn titles(club: Friends, member: TestClient) -> Text {
  cards = member.send(Server.games.list(club.id, none, :new, "", 1)).games
  expect member.send(Server.games.to_do(club.id)).new_result_count == cards.size
  expect member.send(Server.clubs.mine())[0].new_result_count == cards.size
  cards.map(card => Text(card.report.title)).join(", ")
}

// For Ann, Bo, Cy, Di and Ed, in that order.
fn titles_for_all(club: Friends) -> List<Text> {
  ["Ann", "Bo", "Cy", "Di", "Ed"].map(name => titles(club, club.member(name)))
}

fn counted_catan(club: Friends) -> Text {
  id = club.log("Catan", 60, "Ann Cy Bo Di")
  club.object("Bo", id, "I beat Cy")
  club.correct(id, "Catan", 75, "Ann Cy Bo Di")
  club.confirm("Cy", id)
  club.object("Bo", id, none)
  id
}

fn mark(club: Friends, name: Str, ids: List<Text>) {
  club.member(name).send(Server.new_results.mark_seen(club.id, Seen.of(ids)))
}

test "a mark is one member's, and holds through a restart, a strike and a restoration" {
  play(() => {
    club = Friends.hosted_by_ed()
    id = counted_catan(club)
    expect titles_for_all(club) == ["", "Catan", "", "Catan", ""]
    mark(club, "Di", [id])
    kill()
    start([])
    expect titles_for_all(club) == ["", "Catan", "", "", ""]
    expect club.game(id).confirmer == "Cy" and club.points() == "Ann 15, Cy 5, Bo -5, Di -15"

    club.strike(id, "Unclear")
    expect titles_for_all(club) == ["", "", "", "", ""]
    club.restore(id)
    expect titles_for_all(club) == ["", "Catan", "", "", ""]

    club.end_season()
    expect titles_for_all(club) == ["", "", "", "", ""]
    expect club.bo.send(Server.games.list(club.id, 1, :new, "", 1)).games.is_empty()
    mark(club, "Bo", [id])  // A press from before the season ended is still accepted.
  })
}

test "a press that races a strike and a new result marks just its own games" {
  play(() => {
    club = Friends()
    (catan, azul) = (club.play("Catan", 60, "Ann Cy Di"), club.log("Azul", 30, "Ann Bo Di"))
    _ = simulate(only: [], () => {
      tasks.map_index(3, i => match i {
        0 => club.strike(catan)
        1 => club.confirm("Bo", azul)
        else => mark(club, "Di", [club.card_for("Di", catan).id])
      })
    })

    club.restore(catan)
    expect titles(club, club.di) == "Azul"
  })
}

test "a result can't be marked before it's confirmed, and a refusal marks nothing" {
  play(() => {
    club = Friends()
    (catan, azul) = (club.play("Catan", 60, "Ann Cy Di"), club.log("Azul", 30, "Ann Bo Di"))
    expect mark(club, "Di", [catan, azul]) fails e and e.kind is :forbidden
    expect mark(club, "Di", [catan, "nothing"]) fails e and e.kind is :not_found
    expect mark(club, each("Ann", "Bo", "Cy"), [catan]) fails e and e.kind is :forbidden
    club.confirm("Bo", azul)
    expect titles(club, club.di) == "Azul, Catan"
  })
}

// ## Through the page

test "someone who was seated by mistake is told once the game counts" with test_tabs {
  play(() => {
    club = Friends()
    _ = club.play("Catan", 75, "Ann Cy Bo Di")
    _ = club.play("Azul", 30, "Ann Di Bo")
    tab = club.di.open_tab("/")
    expect tab.texts(css(".club-card .badge")) == ["1 new result"]
    tab.click(css(".club-card"))
    tab.click("You have 1 new result")
    expect tab.texts(css(".game h3")) == ["Catan"]
    expect tab.texts(css(".finishers li")).last() == "4 Di −15"
    for label in ["More for Catan", "Object to it"] { tab.click(label) }
    tab.type("Reason", "I wasn't there")
    tab.click("Object")
    expect tab.texts(css(".remark")) == ["Di objects: I wasn't there"]
  })
}

test "everyone whom a game scores has logged it, confirmed it or is told of it" with test_tabs {
  play(() => {
    club = Friends()
    order = each("Bo Cy", "Ann Bo Cy", "Di=Cy Ann Bo", "Cy Di Ann=Bo")
    (is_confirmed, is_struck) = (each(false, true), each(false, true))
    id = if is_confirmed { club.play("Azul", 30, order) } else { club.log("Azul", 30, order) }
    if is_struck { club.strike(id) }

    card = club.game(id)
    for name in ["Ann", "Bo", "Cy", "Di"] {
      is_told = club.points().contains(name) and card.reporter != name and card.confirmer != name
      tab = club.open(name)
      expect tab.screen().contains("new result") == is_told
      tab.visit("/")
      expect tab.has_text(css(".club-card"), "new result") == is_told
    }
  })
}

test "a game that counts while the press is on its way stays new" with test_tabs {
  play(() => {
    club = Friends.hosted_by_ed()
    _ = counted_catan(club)
    tab = club.open("Di", "/games?show=new")
    expect tab.texts(css(".game h3")) == ["Catan"]
    tab.set_network(:late_request(5s))
    tab.click("Mark 1 result as seen")
    _ = club.play("Azul", 30, "Ann Bo Di")
    expect titles(club, club.di) == "Azul, Catan"
    wait(20s)
    expect titles(club, club.di) == "Azul" and tab.texts(css(".game h3")) == ["Azul"]
  })
}

test "the button is stopped once if a result has arrived under the player's eyes" with test_tabs {
  play(() => {
    club = Friends()
    _ = counted_catan(club)
    tab = club.open("Di", "/games?show=new")
    _ = club.play("Azul", 30, "Ann Bo Di")
    wait(2s)
    tab.click("Mark 2 results as seen")
    expect tab.screen().contains("has changed since") and titles(club, club.di) == "Azul, Catan"
    tab.click("Mark 2 results as seen")
    expect titles(club, club.di) == ""
  })
}

test "new results are paged, and the button marks just those on the screen" with test_tabs {
  play(() => {
    club = Friends()
    for number in 1..=15 { _ = club.play("Game {number}", 30, "Ann Bo Di") }
    tab = club.open("Di")
    tab.click("You have 15 new results")
    expect tab.texts(css(".game h3")) == List.filled_by(12, at => Text("Game {15 - at}"))
    tab.click("Next page")
    tab.click("Mark 3 results as seen")
    expect titles(club, club.di) == List.filled_by(12, at => Text("Game {15 - at}")).join(", ")

    tab.type("Search by title", "Game 9")
    wait(1s)
    tab.click("Mark 1 result as seen")
    tab.type("Search by title", "")
    tab.click("All")
    wait(1s)
    expect not tab.screen().contains("as seen")
    for label in ["New", "Mark 11 results as seen"] { tab.click(label) }
    expect tab.is_visible("There are no games to show here.")
      and not tab.screen().contains("as seen")
    expect not club.open("Di").screen().contains("new result")
  })
}

test "the button isn't offered for another tab's games while the new ones load" with test_tabs {
  play(() => {
    club = Friends()
    _ = club.play("Azul", 30, "Ann Bo Di")
    _ = club.play("Go", 30, "Di Bo")
    tab = club.open("Di", "/games")
    tab.set_network(:late_request(5s))
    tab.click("New")
    expect not tab.is_visible("Mark 2 results as seen")
    wait(10s)
    tab.click("Mark 1 result as seen")
    wait(10s)
    expect titles(club, club.di) == ""
  })
}
