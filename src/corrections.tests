// What the form for a correction does when its game changes while it's open.
import random
import test_tabs { BrowserTab, css }
import server/scenarios { wait }
import ./friends { Friends }
import ./main { play }
import ./reporting { preview }

with scenarios

// Ed hosts a club that has the guest Flo. A game of Azul is waiting, and its form is open.
data Correcting { club: Friends, id: Text, tab: BrowserTab }

// The order begins with the reporter.
fn Correcting.new(order: Str) -> Correcting {
  club = Friends.hosted_by_ed()
  _ = club.add_guest("Flo")
  id = club.log("Azul", 30, order)
  tab = club.open(order.cut(' ').0, "/games/{id}/correct")
  Correcting { club, id, tab }
}

fn Correcting.save_elsewhere(self, order: Str) {
  @club.correct(@id, "Azul", 30, order)
  wait(2s)
}

fn Correcting.let_di_take_over(self) {
  @club.take_over("Di", "Flo")
  wait(2s)
}

fn Correcting.move_to_top(self, name: Str) {
  at = @tab.texts(css(".seat > .name")).find(name) else never
  @tab.focus("Move {name}")
  @tab.press("space")
  for _ in 0..at { @tab.press("up") }
  @tab.press("space")
}

// Gives the saved result in the form "Bo 2, Cy -2".
fn Correcting.saved(self) -> Text {
  @club.game(@id).finishers.map(it => "{it.name} {it.points}").join(", ")
}

// Presses Save, and returns whether the form went through. If it didn't, nothing may have changed.
fn Correcting.saves(self) -> Bool {
  before = @club.game(@id).report
  @tab.click("Save the correction")
  wait(1s)
  if not @tab.address().ends_with("/correct") { return true }
  expect @club.game(@id).report == before
  false
}

test "an edited order isn't blended with one from another device, and either can be kept"
    with test_tabs {
  set_time_limit(2m)
  play(() => {
    open = Correcting("Bo Cy Di")
    (theirs, shown, saved) = each(
      ("Bo Cy Di (Flo)", "1 Bo +6 2 Cy +2 3 Di −2 4 Flo (guest) −6", "Bo 6, Cy 2, Di -2, Flo -6"),
      ("Bo Cy (Flo) Di", "1 Bo +6 2 Cy +2 3 Flo (guest) −2 4 Di −6", "Bo 6, Cy 2, Flo -2, Di -6"),
    )

    open.tab.click("Add Ann")
    open.save_elsewhere(theirs)
    expect preview(open.tab) == "1 Bo +6 2 Cy +2 3 Di −2 4 Ann −6"
    expect not open.saves() and not open.saves()
    if each(true, false) {
      open.tab.click("Keep mine")
      expect open.saves() and open.saved() == "Bo 6, Cy 2, Di -2, Ann -6"
    } else {
      open.tab.click("Use theirs")
      expect preview(open.tab) == shown
      expect open.saves() and open.saved() == saved
    }
  })
}

test "the choice is offered again if a third order is saved after Keep mine" with test_tabs {
  play(() => {
    open = Correcting("Bo Cy Di")
    open.tab.click("Add Ann")
    open.save_elsewhere("Bo Di Cy")
    open.tab.click("Keep mine")
    expect not open.tab.is_visible("Keep mine")
    open.save_elsewhere("Bo Cy")
    expect open.tab.is_visible("Keep mine") and not open.saves()
    open.tab.click("Keep mine")
    expect open.saves() and open.saved() == "Bo 6, Cy 2, Di -2, Ann -6"
  })
}

test "a new title and length from another device stop one Save, and offer no choice of orders"
    with test_tabs {
  play(() => {
    open = Correcting("Bo Cy Di")
    open.tab.click("Add Ann")
    open.club.correct(open.id, "Catan", 60, "Bo Cy Di")
    wait(2s)
    expect open.tab.value("Game") == "Catan" and open.tab.value("Length in minutes") == "60"
    expect preview(open.tab) == "1 Bo +12 2 Cy +4 3 Di −4 4 Ann −12"
    expect open.tab.count(css(".order-choice")) == 0 and not open.saves()
    expect open.saves() and open.saved() == "Bo 12, Cy 4, Di -4, Ann -12"
    report = open.club.game(open.id).report
    expect report.title == "Catan" and report.minutes == 60
  })
}

test "a game that's confirmed while its form is open isn't corrected" with test_tabs {
  play(() => {
    open = Correcting("Bo Cy Di")
    open.tab.click("Add Ann")
    open.club.confirm("Cy", open.id)
    wait(2s)
    expect not open.saves() and open.tab.is_visible("This game has already been confirmed.")
    expect open.club.points() == "Bo 4, Cy 0, Di -4"
  })
}

test "an edit that's undone before it's saved marks no objection" with test_tabs {
  play(() => {
    open = Correcting("Bo Cy Di")
    open.club.object("Cy", open.id, "I won")
    open.tab.reload()
    for label in ["Add Ann", "Remove Ann"] { open.tab.click(label) }
    expect open.saves() and open.tab.texts(css(".remark")) == ["Cy objects: I won"]
  })
}

test "after a takeover, the member stands where the reporter has put the guest" with test_tabs {
  set_time_limit(2m)
  play(() => {
    open = Correcting("Ann (Flo) Bo Cy")
    open.move_to_top("Cy")
    open.let_di_take_over()
    if each(false, true) { open.tab.reload() }
    expect preview(open.tab) == "1 Cy +6 2 Ann +2 3 Di −2 4 Bo −6"
    expect not open.saves()
    expect open.saves() and open.saved() == "Cy 6, Ann 2, Di -2, Bo -6"
  })
}

test "a guest who was removed or tied is still removed or tied after a takeover" with test_tabs {
  set_time_limit(2m)
  play(() => {
    open = Correcting("Ann (Flo) Bo Cy")
    (label, shown, saved) = each(
      ("Remove Flo (guest)", "1 Ann +4 2 Bo 0 3 Cy −4", "Ann 4, Bo 0, Cy -4"),
      (
        "Flo (guest) tied with the player above",
        "1 Ann +4 1 Di +4 3 Bo −2 4 Cy −6",
        "Ann 4, Di 4, Bo -2, Cy -6",
      ),
    )

    open.tab.click(label)
    open.let_di_take_over()
    expect preview(open.tab) == shown and not open.saves()
    expect open.saves() and open.saved() == saved
  })
}

test "a form that seats both the guest and the member keeps both, and is refused" with test_tabs {
  set_time_limit(2m)
  play(() => {
    open = Correcting("Ann (Flo) Bo Cy")
    open.tab.click("Add Di")
    open.let_di_take_over()
    for _ in 0..3 {
      expect preview(open.tab) == "1 Ann +8 2 Flo (guest) +4 3 Bo 0 4 Cy −4 5 Di −8"
      expect not open.saves()
    }

    expect open.tab.is_visible("The guest Flo has been taken over by Di.")
    open.tab.click("Remove Flo (guest)")
    expect open.saves() and open.saved() == "Ann 6, Bo 2, Cy -2, Di -6"
  })
}

test "a guest whom the reporter has added is handed over too" with test_tabs {
  play(() => {
    open = Correcting("Ann Bo")
    open.tab.click("Add Flo (guest)")
    open.let_di_take_over()
    expect preview(open.tab) == "1 Ann +4 2 Bo 0 3 Di −4" and not open.saves()
    expect open.saves() and open.saved() == "Ann 4, Bo 0, Di -4"
  })
}

test "a new guest takes the next seat in an order that changed while they were being added"
    with test_tabs {
  play(() => {
    open = Correcting("Ann Bo")
    open.tab.type("Find or add a guest", "Gus")
    open.tab.set_network(:lost_reply(1))
    open.tab.press("enter")
    open.tab.click("Add Cy")
    wait(45s)
    expect open.saves() and open.saved() == "Ann 6, Bo 2, Cy -2, Gus -6"
  })
}

test "an order that hasn't been edited follows a takeover, and the first Save is stopped"
    with test_tabs {
  play(() => {
    open = Correcting("Ann (Flo) Bo")
    open.tab.type("Length in minutes", "45")
    open.let_di_take_over()
    expect preview(open.tab) == "1 Ann +6 2 Di 0 3 Bo −6" and not open.saves()
    expect open.saves() and open.saved() == "Ann 6, Di 0, Bo -6"
  })
}

test "a change that the page hadn't heard of stops just one Save" with test_tabs {
  play(() => {
    open = Correcting("Ann (Flo) Bo Cy")
    is_takeover = each(true, false)
    open.tab.click("Remove Cy")
    open.tab.set_network(:offline)
    if is_takeover { open.let_di_take_over() } else { open.save_elsewhere("Cy Ann=(Flo)") }
    before = open.saved()
    open.tab.click("Save the correction")
    open.tab.set_network(:ok)
    wait(20s)
    expect open.saved() == before
    if not is_takeover {
      expect open.tab.has_text(css(".order-choice"), "editing: 1. Cy, 2. Ann, 2. Flo (guest)")
      open.tab.click("Keep mine")
    }

    expect open.saves()
    expect open.saved() == "Ann 4, {if is_takeover { "Di" } else { "Flo" }} 0, Bo -4"
  })
}

test "a correction from an earlier day is put back, until it's saved" with test_tabs {
  play(() => {
    open = Correcting("Bo Cy Di")
    address = open.tab.address()
    for label in ["Add Ann", "Members"] { open.tab.click(label) }
    wait(40h)
    open.tab.visit(address)
    expect preview(open.tab) == "1 Bo +6 2 Cy +2 3 Di −2 4 Ann −6" and open.saves()
    open.save_elsewhere("Bo Cy")
    open.tab.visit(address)
    expect preview(open.tab) == "1 Bo +2 2 Cy −2"
  })
}

// ## Any mix of edits and changes from elsewhere

table Player | name_shown: Str {
  bo         | "Bo"
  cy         | "Cy"
  di         | "Di"
  flo        | "Flo (guest)"
}

table OtherOrder | text: Str {
  first          | "Ann (Flo) Bo Cy"
  tied           | "Cy=(Flo) Ann Bo"
  shorter        | "Bo Ann"
  with_di        | "Ann Bo=Di Cy"
}

// Each step is taken only if it can be. `switch_seat` adds a player or removes them.
type Step =
  | switch_seat(Player)
  | switch_tie(Player)
  | save_elsewhere(OtherOrder)
  | take_over
  | reload

// Each player's name and rank, with the winner first.
type Order = List<(Text, Int)>

fn has(order: Order, name: Str) -> Bool { order.any(it => it.0 == name) }

fn with_di_for_flo(order: Order) -> Order {
  if has(order, "Di") { return order }
  order.map(((name, rank)) => (if name == "Flo (guest)" { Text("Di") } else { copy name }, rank))
}

fn Correcting.shown_order(self) -> Order {
  (names, ranks) = (@tab.texts(css(".seat > .name")), @tab.texts(css(".seat > .rank")))
  List.filled_by(names.size, at => (copy names[at], ranks[at].to_int() else never))
}

fn Correcting.saved_order(self) -> Order {
  @club.game(@id).finishers
    .map(it => (if it.is_guest { "{it.name} (guest)" } else { copy it.name }, it.rank))
}

// What the reporter has entered, if it isn't the saved order, and the one that they began from.
data Model { mine: Order? = none, began_from: Order = [], is_taken_over: Bool = false }

// Returns the label to click, if the step is an edit that the form offers.
fn Model.button_for(self, step: Step, shown: Order) -> Text? {
  match step {
    :switch_seat(player) if has(shown, player.name_shown) => "Remove {player.name_shown}"
    :switch_seat(player) if player is not :flo or not @is_taken_over => "Add {player.name_shown}"
    :switch_tie(player) if has(shown[1..], player.name_shown) =>
      "{player.name_shown} tied with the player above"
    else => none
  }
}

fn Model.follow(edit self, open: Correcting, step: Step) {
  (shown, saved) = (open.shown_order(), open.saved_order())
  if @button_for(step, shown) is some(label) {
    if shown == saved { @began_from = saved }
    open.tab.click(label)
    wait(2s)
    @mine = if open.shown_order() == saved { none } else { some(open.shown_order()) }
  }

  match step {
    :save_elsewhere(other) =>
      open.save_elsewhere(other.text.replace("(Flo)", if @is_taken_over { "Di" } else { "(Flo)" }))
    :take_over if not @is_taken_over and not (has(saved, "Di") and has(saved, "Flo (guest)")) => {
      open.let_di_take_over()
      @is_taken_over = true
      @mine = @mine.map(order => with_di_for_flo(order))
      @began_from = with_di_for_flo(@began_from)
    }
    :reload => open.tab.reload()
    else => {}
  }
}

fn check_steps(steps: [Step], keeps_mine: Bool) {
  open = Correcting("Ann (Flo) Bo Cy")
  var model = Model {}
  for step in steps {
    model.follow(open, step)
    expect open.shown_order() == (model.mine else open.saved_order())
  }

  var wanted = open.shown_order()
  if wanted != open.saved_order() and model.began_from != open.saved_order() {
    expect not open.saves() and not open.saves()
    if not keeps_mine { wanted = open.saved_order() }
    open.tab.click(if keeps_mine { "Keep mine" } else { "Use theirs" })
    expect open.shown_order() == wanted
  }

  is_valid = ["Bo", "Cy", "Di"].any(name => has(wanted, name))
    and not (model.is_taken_over and has(wanted, "Flo (guest)"))
  expect (open.saves() or open.saves()) == is_valid
  if is_valid { expect open.saved_order() == wanted }
}

fn draw_step(edit rng: random.Rng, kind: Int) -> Step {
  player = Player.all[rng.below(Player.all.size)]
  match kind {
    0 => :switch_seat(player)
    1 => :switch_tie(player)
    2 => :save_elsewhere(OtherOrder.all[rng.below(OtherOrder.all.size)])
    3 => :take_over
    else => :reload
  }
}

// A scene is too slow for hundreds of generated inputs, so these come from seeds. Each history
// begins with an edit.
test "the form shows and saves one whole order, whatever happens while it's open" with test_tabs {
  set_time_limit(5m)
  var rng = random.new(each(1..=40))
  var steps = List<Step>()
  for at in 0..2 + rng.below(6) {
    kind = rng.below(if at == 0 { 2 } else { 5 })
    steps.push(draw_step(edit rng, kind))
  }

  keeps_mine = rng.below(2) == 0
  play(() => check_steps(steps, keeps_mine))
}

test "an edit that's undone by way of a takeover follows the saved order again" with test_tabs {
  play(
    () => check_steps(
      [:switch_seat(:di), :take_over, :switch_seat(:di), :save_elsewhere(:tied)],
      false,
    )
  )
}
