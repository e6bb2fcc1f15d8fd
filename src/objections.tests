// What becomes of an objection when its game is corrected.
import calls { Edit, Seen }
import tasks
import test_tabs { css }
import server/scenarios { wait }
import ./friends { Friends, correcting }
import ./games
import ./main { play }
import ./reporting
import ./standings
import ./verdicts

with scenarios

fn disputed_catan(club: Friends) -> Text {
  id = club.log("Catan", 60, "Ann Cy Bo Di")
  club.object("Bo", id, "I beat Cy")
  id
}

// The objections on Cy's card.
fn shown(club: Friends, id: Str) -> List<Text> {
  club.card_for("Cy", id).objections.map(note => {
    "{note.author}{if note.is_marked { ", marked" } else { "" }}: {note.reason}"
  })
}

fn waits_for_ann(club: Friends) -> Bool {
  not club.ann.send(Server.games.to_do(club.id)).games.is_empty()
}

fn disputed_count(club: Friends) -> Int {
  club.ann.send(Server.standings.of_season(club.id, none)).disputed_count
}

test "whoever confirms a corrected game sees the objection to it" {
  play(() => {
    club = Friends.hosted_by_ed()
    id = disputed_catan(club)
    club.correct(id, "Catan", 60, "Ann Cy Bo Di")
    expect shown(club, id) == ["Bo: I beat Cy"] and waits_for_ann(club)
    club.correct(id, "Catan", 75, "Ann Cy Bo Di")
    expect shown(club, id) == ["Bo, marked: I beat Cy"]
    expect not waits_for_ann(club) and disputed_count(club) == 1
    club.confirm("Cy", id)
    expect club.points() == "Ann 15, Cy 5, Bo -5, Di -15" and disputed_count(club) == 1
    club.object("Bo", id, none)
    expect disputed_count(club) == 0
  })
}

test "objecting again replaces a marked objection, and confirming clears it" {
  play(() => {
    club = Friends.hosted_by_ed()
    id = disputed_catan(club)
    club.correct(id, "Catan ", 60, "Ann Cy Bo Di")
    expect shown(club, id) == ["Bo, marked: I beat Cy"]
    club.object("Bo", id, "Still wrong")
    expect shown(club, id) == ["Bo: Still wrong"] and waits_for_ann(club)
    club.correct(id, "Catan ", 60, "Ann Bo Cy Di")
    club.confirm("Bo", id)
    expect shown(club, id).is_empty() and club.points() == "Ann 12, Bo 4, Cy -4, Di -12"
  })
}

test "an objection outlasts its author's seat, and then they can only drop it" {
  play(() => {
    club = Friends.hosted_by_ed()
    id = disputed_catan(club)
    club.correct(id, "Catan", 60, "Ann Cy Di")
    expect club.card_for("Bo", id).allowed == [:drop]
    expect club.confirm("Bo", id) fails e and e.kind is :forbidden
    expect club.object("Bo", id, "I was there") fails e and e.kind is :forbidden

    seen = Seen.of(club.game(id).basis)
    for other in [copy club.ann, club.host()] {
      for basis in [copy seen, Seen.of(club.card_for("Bo", id).basis)] {
        expect other.send(Server.verdicts.object(club.id, id, basis, none)) fails e
          and e.kind is :forbidden
        expect other.send(Server.verdicts.confirm(club.id, id, basis)) fails e
          and e.kind is :forbidden
      }
    }

    club.strike(id, "Unclear")
    club.restore(id)
    club.correct(id, "Catan", 90, "Ann Cy Di")
    if each(false, true) { club.confirm("Cy", id) }
    expect shown(club, id) == ["Bo, marked: I beat Cy"]

    club.object("Bo", id, none)
    expect shown(club, id).is_empty() and club.card_for("Bo", id).allowed.is_empty()
  })
}

test "one objection since the last correction brings a game back to its reporter" {
  play(() => {
    club = Friends()
    id = disputed_catan(club)
    club.correct(id, "Catan", 75, "Ann Cy Bo Di")
    club.object("Di", id, "It took an hour")
    expect shown(club, id) == ["Bo, marked: I beat Cy", "Di: It took an hour"]
      and waits_for_ann(club)
  })
}

test "an objection that races a correction is either marked or refused" {
  play(() => {
    club = Friends()
    id = club.log("Catan", 60, "Ann Bo")
    card = club.game(id)
    change = correcting(card.report, club.report("Catan", 75, "Ann Bo"))
    replies = simulate(only: [], () => {
      tasks.map_index(2, i => {
        if i == 0 {
          return club.ann.post_call(Server.reporting.correct(club.id, id, change))
        }

        club.bo.post_call(Server.verdicts.object(club.id, id, Seen.of(card.basis), "I won"))
      })
    })

    expect replies[0].status() == 200
    if replies[1].status() == 200 {
      expect shown(club, id) == ["Bo, marked: I won"]
    } else {
      expect replies[1].contains("changed_elsewhere") and shown(club, id).is_empty()
    }
  })
}

// ## Through the page

test "a late Drop doesn't erase an objection that was made again in the same words" with test_tabs {
  play(() => {
    club = Friends()
    id = disputed_catan(club)
    club.correct(id, "Catan", 75, "Ann Cy Bo Di")
    tab = club.open("Bo", "/games")
    tab.set_network(:late_request(5s))
    for label in ["More for Catan", "Drop my objection"] { tab.click(label) }
    club.object("Bo", id, "I beat Cy")
    wait(10s)
    expect shown(club, id) == ["Bo: I beat Cy"]
  })
}

test "saving the form unchanged marks nothing, even if the title ends in a space" with test_tabs {
  play(() => {
    club = Friends()
    id = club.log(each("Catan", "Catan "), 60, "Ann Cy=Bo Di")
    club.object("Bo", id, "I beat Cy")
    tab = club.open("Ann", "/games/{id}/correct")
    tab.click("Save the correction")
    expect tab.texts(css(".remark")) == ["Bo objects: I beat Cy"] and waits_for_ann(club)
  })
}

test "a card marks an older objection, whose author can repeat it or drop it" with test_tabs {
  play(() => {
    club = Friends()
    id = disputed_catan(club)
    tab = club.open("Bo", "/games")
    expect tab.texts(css(".remark")) == ["Bo objects: I beat Cy"]

    club.correct(id, "Catan", 75, "Ann Cy Bo Di")
    tab.reload()
    expect tab.texts(css(".remark")) == ["Bo objected before the last correction: I beat Cy"]
    for label in ["More for Catan", "Object again"] { tab.click(label) }
    tab.type("Reason", "Still wrong")
    tab.click("Object")
    expect tab.texts(css(".remark")) == ["Bo objects: Still wrong"]

    club.correct(id, "Catan", 75, "Ann Cy Di")
    tab.reload()
    tab.click("More for Catan")
    expect not tab.is_visible("Object again") and not tab.is_visible("Confirm Catan")
    tab.click("Drop my objection")
    expect tab.count(css(".remark")) == 0
  })
}
