import test_tabs { css }
import server/scenarios
import ./friends { Friends }
import ./main { play }

test "someone who was seated by mistake is told once the game counts" with scenarios, test_tabs {
  play(() => {
    club = Friends()
    _ = club.play("Catan", 75, "Ann Cy Bo Di")
    _ = club.play("Azul", 30, "Ann Di Bo")
    tab = club.di.open_tab("/")
    expect tab.texts(css(".club-card .badge")) == ["1 new result"]
    tab.click(css(".club-card"))
    tab.click("You have 1 new result")
    expect tab.texts(css(".game h3")) == ["Catan"]
    expect tab.texts(css(".finishers li")).last() == "4 Di −15"
    for label in ["More for Catan", "Object to it"] { tab.click(label) }
    tab.type("Reason", "I wasn't there")
    tab.click("Object")
    expect tab.texts(css(".remark")) == ["Di objects: I wasn't there"]
  })
}

test "everyone whom a game scores has logged it, confirmed it or is told of it"
    with scenarios, test_tabs {
  play(() => {
    club = Friends()
    order = each("Bo Cy", "Ann Bo Cy", "Di=Cy Ann Bo", "Cy Di Ann=Bo")
    (is_confirmed, is_struck) = (each(false, true), each(false, true))
    id = if is_confirmed { club.play("Azul", 30, order) } else { club.log("Azul", 30, order) }
    if is_struck { club.strike(id) }

    card = club.game(id)
    for name in ["Ann", "Bo", "Cy", "Di"] {
      is_told = club.points().contains(name) and card.reporter != name and card.confirmer != name
      tab = club.open(name)
      expect tab.screen().contains("new result") == is_told
      tab.visit("/")
      expect tab.has_text(css(".club-card"), "new result") == is_told
    }
  })
}
