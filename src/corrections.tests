// What the form for a correction does when its game changes while it's open.
import calls { Seen }
import test_tabs { BrowserTab, css }
import server/scenarios { TestClient, wait }
import ./friends { Friends }
import ./main { play }
import ./reporting { preview }
import ./takeovers

with scenarios

// Ed hosts a club that has the guest Flo. A game of Azul is waiting, and its form is open.
data Correcting { club: Friends, ed: TestClient, flo: Text, id: Text, tab: BrowserTab }

// The order begins with the reporter.
fn Correcting.new(order: Str) -> Correcting {
  club = Friends()
  (ed, flo) = (club.hand_over_to_ed(), club.add_guest("Flo"))
  id = club.log("Azul", 30, order)
  tab = club.open(order.cut(' ').0, "/games/{id}/correct")
  Correcting { club, ed, flo, id, tab }
}

fn Correcting.save_elsewhere(self, order: Str) {
  @club.correct(@id, "Azul", 30, order)
  wait(2s)
}

fn Correcting.let_di_take_over(self) {
  @club.di.send(Server.takeovers.ask(@club.id, @flo))
  request = @ed.send(Server.takeovers.requests(@club.id))[0]
  @ed.send(Server.takeovers.approve(@club.id, Seen.of(request.proposal)))
  wait(2s)
}

fn Correcting.move_to_top(self, name: Str) {
  at = @tab.texts(css(".seat > .name")).find(name) else never
  @tab.focus("Move {name}")
  @tab.press("space")
  for _ in 0..at { @tab.press("up") }
  @tab.press("space")
}

// Gives the saved result in the form "Bo 2, Cy -2".
fn Correcting.saved(self) -> Text {
  @club.game(@id).finishers.map(it => "{it.name} {it.points}").join(", ")
}

// Presses Save, and returns whether the form went through. If it didn't, nothing may have changed.
fn Correcting.saves(self) -> Bool {
  before = @club.game(@id).report
  @tab.click("Save the correction")
  wait(1s)
  if not @tab.address().ends_with("/correct") { return true }
  expect @club.game(@id).report == before
  false
}

test "an edited order isn't blended with one from another device, and either can be kept"
    with test_tabs {
  set_time_limit(2m)
  play(() => {
    open = Correcting("Bo Cy Di")
    (theirs, shown, saved) = each(
      ("Bo Cy Di (Flo)", "1 Bo +6 2 Cy +2 3 Di −2 4 Flo (guest) −6", "Bo 6, Cy 2, Di -2, Flo -6"),
      ("Bo Cy (Flo) Di", "1 Bo +6 2 Cy +2 3 Flo (guest) −2 4 Di −6", "Bo 6, Cy 2, Flo -2, Di -6"),
    )

    open.tab.click("Add Ann")
    open.save_elsewhere(theirs)
    expect preview(open.tab) == "1 Bo +6 2 Cy +2 3 Di −2 4 Ann −6"
    expect not open.saves() and not open.saves()
    if each(true, false) {
      open.tab.click("Keep mine")
      expect open.saves() and open.saved() == "Bo 6, Cy 2, Di -2, Ann -6"
    } else {
      open.tab.click("Use theirs")
      expect preview(open.tab) == shown
      expect open.saves() and open.saved() == saved
    }
  })
}

test "after a takeover, the member stands where the reporter has put the guest" with test_tabs {
  set_time_limit(2m)
  play(() => {
    open = Correcting("Ann (Flo) Bo Cy")
    open.move_to_top("Cy")
    open.let_di_take_over()
    if each(false, true) { open.tab.reload() }
    expect preview(open.tab) == "1 Cy +6 2 Ann +2 3 Di −2 4 Bo −6"
    expect not open.saves()
    expect open.saves() and open.saved() == "Cy 6, Ann 2, Di -2, Bo -6"
  })
}

test "a guest who was removed or tied is still removed or tied after a takeover" with test_tabs {
  set_time_limit(2m)
  play(() => {
    open = Correcting("Ann (Flo) Bo Cy")
    (label, shown, saved) = each(
      ("Remove Flo (guest)", "1 Ann +4 2 Bo 0 3 Cy −4", "Ann 4, Bo 0, Cy -4"),
      (
        "Flo (guest) tied with the player above",
        "1 Ann +4 1 Di +4 3 Bo −2 4 Cy −6",
        "Ann 4, Di 4, Bo -2, Cy -6",
      ),
    )

    open.tab.click(label)
    open.let_di_take_over()
    expect preview(open.tab) == shown and not open.saves()
    expect open.saves() and open.saved() == saved
  })
}

test "a form that seats both the guest and the member keeps both, and is refused" with test_tabs {
  set_time_limit(2m)
  play(() => {
    open = Correcting("Ann (Flo) Bo Cy")
    open.tab.click("Add Di")
    open.let_di_take_over()
    for _ in 0..3 {
      expect preview(open.tab) == "1 Ann +8 2 Flo (guest) +4 3 Bo 0 4 Cy −4 5 Di −8"
      expect not open.saves()
    }

    expect open.tab.is_visible("The guest Flo has been taken over by Di.")
    open.tab.click("Remove Flo (guest)")
    expect open.saves() and open.saved() == "Ann 6, Bo 2, Cy -2, Di -6"
  })
}
