// How a player is told of the games that others have logged and confirmed.
import test_tabs { css }
import server/scenarios
import ./friends { Friends }
import ./main { play }

test "someone who was seated by mistake is told once the game counts" with scenarios, test_tabs {
  play(() => {
    club = Friends()
    _ = club.play("Catan", 75, "Ann Cy Bo Di")
    expect club.open("Di").is_visible("You have 1 new result")
  })
}

test "everyone whom a game scores has logged it, confirmed it or is told of it"
    with scenarios, test_tabs {
  play(() => {
    club = Friends()
    order = each("Bo Cy", "Ann Bo Cy", "Di=Cy Ann Bo", "Cy Di Ann=Bo")
    (is_confirmed, is_struck) = (each(false, true), each(false, true))
    id = if is_confirmed { club.play("Azul", 30, order) } else { club.log("Azul", 30, order) }
    if is_struck { club.strike(id) }

    card = club.game(id)
    for name in ["Ann", "Bo", "Cy", "Di"] {
      is_told = club.points().contains(name) and card.reporter != name and card.confirmer != name
      tab = club.open(name)
      expect tab.screen().contains("new result") == is_told
      tab.visit("/")
      expect tab.has_text(css(".club-card"), "new result") == is_told
    }
  })
}
