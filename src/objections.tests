// What becomes of an objection when its game is corrected.
import server/scenarios
import ./friends { Friends }
import ./main { play }

with scenarios

fn disputed_catan(club: Friends) -> Text {
  id = club.log("Catan", 60, "Ann Cy Bo Di")
  club.object("Bo", id, "I beat Cy")
  id
}

test "whoever confirms a corrected game sees the objection to it" {
  play(() => {
    club = Friends()
    _ = club.hand_over_to_ed()
    id = disputed_catan(club)
    club.correct(id, "Catan", 75, "Ann Cy Bo Di")
    expect club.card_for("Cy", id).objections.map(note => note.reason) == ["I beat Cy"]
  })
}
