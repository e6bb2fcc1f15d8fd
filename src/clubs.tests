import test_tabs { css, open_tab }
import server/scenarios
import ./account { join_by_form, joined }
import ./main { play }

test "a newcomer starts a club, and is its host" with scenarios, test_tabs {
  play(() => {
    tab = open_tab("/")
    join_by_form(tab, "Ann")
    expect tab.has_text(css(".empty"), "You aren't in a club yet")
    tab.type("Club name", " ")
    tab.click("Start the club")
    expect tab.is_visible("Enter a name of up to 40 characters.")
    tab.type("Club name", "Meeples")
    tab.click("Start the club")
    tab.visit("/")
    expect tab.texts(css(".club-card h2")) == ["Meeples"]
    expect tab.texts(css(".club-card .badge")) == ["Host"]
  })
}

test "a stranger doesn't see someone else's club" with scenarios {
  play(() => {
    (ann, mal) = (joined("Ann"), joined("Mal"))
    id = ann.send(Server.clubs.start("Meeples"))
    expect mal.send(Server.clubs.mine()).is_empty()
    expect mal.send(Server.clubs.one(id)) fails e and e.kind is :not_found
  })
}
