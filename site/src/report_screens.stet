// The forms that log a game and correct one.
import calls { Edit }
import drafts
import editing { Draft }
import locale
import router
import text_search
import time
import widgets/combobox { Combobox }
import ../../share/names { Title }
import ../../share/reordering { Reordering }
import ../../share/scoring { Minutes, Seat }
import ../../src/games { Finisher, ShelfGame }
import ../../src/guests { GuestView }
import ../../src/reporting { Correction, Report }
import ../../src/roster
import ./club_layout { ClubLayout }
import ./figures
import ./finishing_order { FinishingOrder }
import ./game_card
import ./guest_picker { GuestPicker, Progress }
import ./layout { Field }
import ./seating

view LogScreen(club_id: Text) at "/clubs/{club_id}/log" in ClubLayout {
  var today = locale.local_date(Clock.now())
  var draft =
    Draft<Report>.blank().preset((edit new) => if @today is some(day) { new.played_on.set(day) })
  var guest_progress = Progress.idle
  live seats = @draft.seats.value() else []

  <title>"Log a game"</title>
  <form
    class="card report"
    edits={edit @draft}
    key={club_id}
    on.submit={
      @guest_progress.check_is_idle()
      id = await Server.reporting.log(club_id, form)
      form.reset()
      router.push("/clubs/{club_id}/games/{id}")
    }
  >
    <h1>"Log a game"</h1>
    <ReportFields
      club_id={club_id}
      title={edit @draft.title}
      minutes={edit @draft.minutes}
      played_on={edit @draft.played_on}
      order={@seats}
      guest_progress={edit @guest_progress}
      on.reorder={@draft.seats.set(value)}
      on.seat_guest={@draft.seats.set(with_guest(@seats, value))}
    />
    <drafts.Autosave name="new game"/>
    <footer><button class="primary">"Log this game"</button></footer>
  </form>
}

view CorrectScreen(club_id: Text, id: Text) at "/clubs/{club_id}/games/{id}/correct" in ClubLayout {
  live game = await Server.games.one(club_id, id)
  live club_guests = await Server.guests.list(club_id)
  live takeovers = takeovers_of(@club_guests)
  live saved = @game.report.seats
  var draft = Draft.of(Correction {
    title: @game.report.title,
    played_on: @game.report.played_on,
    minutes: @game.report.minutes,
    seats: @saved,
  })

  var guest_progress = Progress.idle

  // The draft keeps a guest who has been taken over until a press has been stopped for that, but
  // the form shows the member at once.
  live entered = @draft.reordering.value()
  live edited = @entered.map(it => it.after(@takeovers))
  live seats = @edited?.to else @saved

  fn reorder(to: List<Seat>) {
    from = if @entered is some(earlier) and @seats != @saved { earlier.from } else { @saved }
    reordering = Reordering { from, to }
    is_undone = reordering.after(@takeovers).to == @saved
    @draft.reordering.set(if is_undone { none } else { some(reordering) })
  }

  fn save(has_new_takeover: Bool, change: Edit<Correction>) {
    if has_new_takeover {
      fail calls.invalid(
        "That wasn't saved, because a guest has been taken over. Please check the finishing order and try again."
      )
    }

    await Server.reporting.correct(club_id, id, change) catch e {
      if e.code == "changed_elsewhere" { @draft.reordering.set(@edited) }
      fail e
    }
  }

  <title>"Correct a game"</title>
  <form
    class="card report"
    edits={edit @draft}
    key={id}
    on.submit={
      @guest_progress.check_is_idle()

      // Reading the form may stop the press too, and one stop is enough, so this comes before it.
      has_new_takeover = @edited != @entered
      @draft.reordering.set(@edited)
      await save(has_new_takeover, form)
      router.replace("/clubs/{club_id}/games/{id}")
    }
  >
    <h1>"Correct a game"</h1>
    for objection in @game.objections key objection.author {
      <p class="alert warning">"{game_card.lead_in(objection)}: {objection.reason}"</p>
    }
    <ReportFields
      club_id={club_id}
      title={edit @draft.title}
      minutes={edit @draft.minutes}
      played_on={edit @draft.played_on}
      order={@seats}
      guest_progress={edit @guest_progress}
      on.reorder={reorder(value)}
      on.seat_guest={reorder(with_guest(@seats, value))}
    />
    if @edited is some(mine) and mine.clashes_with(@saved) {
      <OrderChoice
        theirs={@game.finishers}
        on.keep={@draft.reordering.set(Reordering { from: @saved, to: @seats })}
        on.drop={@draft.reordering.set(none)}
      />
    }
    <drafts.Autosave name="correction"/>
    <footer>
      <button class="primary">"Save the correction"</button>
      <button
        type="button"
        on.click={
          form.reset()
          router.replace("/clubs/{club_id}/games/{id}")
        }
      >
        "Cancel"
      </button>
    </footer>
  </form>
}

fn takeovers_of(all: [GuestView]) -> Map<Text, Text> {
  var member_ids = Map<Text, Text>()
  for guest in all {
    if guest.takeover is some(takeover) { member_ids[guest.id] = takeover.member_id }
  }

  member_ids
}

fn with_guest(seats: [Seat], id: Str) -> List<Seat> {
  if seats.size >= scoring.max_players {
    fail calls.invalid("A game takes 2 to {scoring.max_players} players.")
  }

  seating.with_last(seats.sorted_by(seat => seat.place), id)
}

view OrderChoice(theirs: [Finisher], on.keep, on.drop) {
  live listed = theirs.map(it => "{it.rank}. {figures.labeled(it.name, it.is_guest)}").join(", ")

  <div class="alert warning order-choice" role="status">
    <p>"Another finishing order was saved while you were editing: {@listed}"</p>
    <div class="row">
      <button type="button" on.click={on.keep()}>"Keep mine"</button>
      <button type="button" on.click={on.drop()}>"Use theirs"</button>
    </div>
  </div>
}

// Adding a guest takes a while, and `order` may be out of date by then. So the screen seats them.
view ReportFields(
  club_id: Str,
  edit title: Draft<Title>,
  edit minutes: Draft<Minutes>,
  edit played_on: Draft<time.Date>,
  order: [Seat],
  edit guest_progress: Progress,
  on.reorder: List<Seat>,
  on.seat_guest: Text,
) {
  live people = Server.roster.list(club_id)
  live club_guests = Server.guests.list(club_id)
  live shelf = Server.games.shelf(club_id)
  live suggestions =
    (@shelf?.games else []).filter(game => text_search.contains(game.title, @title.text()))
  live seats = order.sorted_by(seat => seat.place)
  live stake = if @minutes.value() is some(minutes) and @shelf is some(shelf) {
    some(scoring.stake_for(minutes, shelf.cap))
  } else {
    none
  }

  fn pick(game: ShelfGame) {
    @title.set(game.title)
    if @minutes.text().is_blank() { @minutes.set(game.minutes) }
  }

  <div>
    <label>
      "Game"
      <Combobox
        aria-label="Game"
        text={@title.text()}
        options={@suggestions}
        no_options=""
        form-part={edit @title}
        on.input={editing.enter(edit @title, value)}
        on.pick={pick(value)}
      >
        view row(game) { {game.title} }
      </Combobox>
    </label>
  </div>
  <div class="two-fields">
    <Field label="Length in minutes" inputmode="numeric" value={edit @minutes} required/>
    <Field label="Played on" type="date" value={edit @played_on} required/>
  </div>
  if @stake is some(stake) {
    <p class="muted" role="status">
      "That stakes {stake.with_noun("point", "points")} against each opponent"
      if stake == @shelf?.cap { ", which is this season's cap." } else { "." }
    </p>
  }
  if @people is some(people) and @club_guests is some(club_guests) {
    if people.count(person => person.role is not :former) < 2 {
      <p class="alert warning">
        <span>
          "It takes two to play. "
          <a href="/clubs/{club_id}/members">"Invite your friends first."</a>
        </span>
      </p>
    }
    <FinishingOrder
      seats={@seats}
      people={people}
      guests={club_guests}
      stake={@stake}
      on.change={on.reorder(value)}
    >
      <GuestPicker
        club_id={club_id}
        guests={club_guests.filter(guest => guest.takeover is none)}
        seats={@seats}
        progress={edit @guest_progress}
        on.seat={await on.seat_guest(value)}
      />
    </FinishingOrder>
  }
}
