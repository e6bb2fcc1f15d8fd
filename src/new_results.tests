// How a player is told of the games that others have logged and confirmed.
import test_tabs { css }
import server/scenarios
import ./friends { Friends }
import ./main { play }

test "someone who was seated by mistake is told once the game counts" with scenarios, test_tabs {
  play(() => {
    club = Friends()
    _ = club.play("Catan", 75, "Ann Cy Bo Di")
    expect club.open("Di").is_visible("You have 1 new result")
  })
}
