import test_tabs { css }
import server/scenarios
import ./friends { Friends }
import ./main { play }
import ./roster

with scenarios, test_tabs

test "a player's page has their totals, highlights, board games and rivals" {
  play(() => {
    tab = Friends.midseason().open("Di")
    tab.click(css(".standings a", text: "Ann"))
    expect tab.texts(css(".stats > div"))
      == ["Rank 2", "Points +12 from 4 games", "Wins 2.50 1.08 expected", "Wins vs expected +1.42"]
    expect tab.texts(css(".titles tbody tr"))
      == ["Catan +12 1 +0.75", "Azul +8 2 +0.92", "Brass −8 1 −0.25"]
    expect tab.texts(css(".rivals tbody tr")) == ["Bo 3 1 0 +14", "Cy 3 0 1 0", "Di 2 0 1 −2"]
    expect tab.texts(css(".highlights > div"))[2] == "Biggest win Catan +12 on Feb 4"

    tab.back()
    tab.click(css(".standings a", text: "Cy"))
    expect tab.texts(css(".highlights > div")) == [
      "Best game Brass +24 from 1 play",
      "Worst game Azul −6 from 2 plays",
      "Biggest win Brass +24 on Feb 11",
      "Biggest loss Azul −4 on Feb 4",
    ]
  })
}

test "someone who has left keeps their record, and someone who hasn't played has none" {
  play(() => {
    club = Friends()
    _ = club.play("Azul", 30, "Bo Cy")
    club.bo.send(Server.roster.leave(club.id))
    expect club.open("Ann", "/players/{club.person("Bo").id}").texts(css(".highlights small"))
      == ["Best game", "Biggest win"]
    expect club.open("Ann", "/players/{club.person("Di").id}")
      .is_visible("Di has no counted games in this season.")
  })
}

test "the worst of many board games can be reached, on the table's last page" {
  play(() => {
    club = Friends()
    for number in 1..=25 { _ = club.play("Game {number}", 15, "Ann Bo") }
    _ = club.play("Go", 15, "Bo Ann")
    tab = club.open("Ann", "/players/{club.person("Ann").id}")
    tab.click("Next page")
    expect tab.texts(css(".titles tbody tr")) == ["Go −1 1 −0.50"]
  })
}

// Ann has all four highlights, and Di, who only ever lost, has two.
test "the highlights stand clear of the figures, and in their columns" {
  set_time_limit(2m)
  play(() => {
    club = Friends()
    for (title, order) in [("Azul", "Ann Bo Di"), ("Go", "Bo Ann")] {
      _ = club.play(title, 30, order)
    }

    tab = club.open("Bo")
    for (name, count) in [("Ann", 4), ("Di", 2)] {
      tab.visit("/clubs/{club.id}/players/{club.person(name).id}")
      for width in [390, 800, 1200] {
        tab.resize(width, 800)
        (figures, cards) =
          (tab.bounding_boxes(css(".stats > div")), tab.bounding_boxes(css(".highlights > div")))
        expect cards.map(it => (it.x, it.width)) == figures[..count].map(it => (it.x, it.width))
        expect figures.all(it => cards[0].y >= it.y + it.height + 24.0)
      }
    }
  })
}
