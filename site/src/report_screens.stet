// The forms that log a game and correct one.
import drafts
import editing { Draft }
import locale
import router
import text_search
import widgets/combobox { Combobox }
import ../../share/scoring
import ../../src/games { ShelfGame }
import ../../src/guests
import ../../src/reporting { Report }
import ../../src/roster
import ./club_layout { ClubLayout }
import ./finishing_order { FinishingOrder }
import ./game_card
import ./guest_picker { GuestPicker }
import ./layout { Field }
import ./seating

view LogScreen(club_id: Text) at "/clubs/{club_id}/log" in ClubLayout {
  var today = locale.local_date(Clock.now())
  var draft =
    Draft<Report>.blank().preset((edit new) => if @today is some(day) { new.played_on.set(day) })

  <title>"Log a game"</title>
  <form
    class="card report"
    edits={edit @draft}
    key={club_id}
    on.submit={
      id = await Server.reporting.log(club_id, form)
      form.reset()
      router.push("/clubs/{club_id}/games/{id}")
    }
  >
    <h1>"Log a game"</h1>
    <ReportFields club_id={club_id} report={edit @draft}/>
    <drafts.Autosave name="new game"/>
    <footer><button class="primary">"Log this game"</button></footer>
  </form>
}

view CorrectScreen(club_id: Text, id: Text) at "/clubs/{club_id}/games/{id}/correct" in ClubLayout {
  live game = await Server.games.one(club_id, id)
  var draft = Draft.of(@game.report)

  <title>"Correct a game"</title>
  <form
    class="card report"
    edits={edit @draft}
    key={id}
    on.submit={
      await Server.reporting.correct(club_id, id, form)
      router.replace("/clubs/{club_id}/games/{id}")
    }
  >
    <h1>"Correct a game"</h1>
    for objection in @game.objections key objection.author {
      <p class="alert warning">"{game_card.lead_in(objection)}: {objection.reason}"</p>
    }
    <ReportFields club_id={club_id} report={edit @draft}/>
    <drafts.Autosave name="correction"/>
    <footer>
      <button class="primary">"Save the correction"</button>
      <button
        type="button"
        on.click={
          form.reset()
          router.replace("/clubs/{club_id}/games/{id}")
        }
      >
        "Cancel"
      </button>
    </footer>
  </form>
}

view ReportFields(club_id: Str, edit report: Draft<Report>) {
  live people = Server.roster.list(club_id)
  live club_guests = Server.guests.list(club_id)
  live shelf = Server.games.shelf(club_id)
  live suggestions =
    (@shelf?.games else []).filter(game => text_search.contains(game.title, @report.title.text()))
  live seats = (@report.seats.value() else []).sorted_by(seat => seat.place)
  live stake = if @report.minutes.value() is some(minutes) and @shelf is some(shelf) {
    some(scoring.stake_for(minutes, shelf.cap))
  } else {
    none
  }

  fn pick(game: ShelfGame) {
    @report.title.set(game.title)
    if @report.minutes.text().is_blank() { @report.minutes.set(game.minutes) }
  }

  // The order may have changed while a new guest was being saved, so this reads it afresh.
  fn seat_guest(id: Str) {
    if @seats.size < scoring.max_players { @report.seats.set(seating.with_last(@seats, id)) }
  }

  <div>
    <label>
      "Game"
      <Combobox
        aria-label="Game"
        text={@report.title.text()}
        options={@suggestions}
        no_options=""
        form-part={edit @report.title}
        on.input={editing.enter(edit @report.title, value)}
        on.pick={pick(value)}
      >
        view row(game) { {game.title} }
      </Combobox>
    </label>
  </div>
  <div class="two-fields">
    <Field label="Length in minutes" inputmode="numeric" value={edit @report.minutes} required/>
    <Field label="Played on" type="date" value={edit @report.played_on} required/>
  </div>
  if @stake is some(stake) {
    <p class="muted" role="status">
      "That stakes {stake.with_noun("point", "points")} against each opponent"
      if stake == @shelf?.cap { ", which is this season's cap." } else { "." }
    </p>
  }
  if @people is some(people) and @club_guests is some(club_guests) {
    if people.count(person => person.role is not :former) < 2 {
      <p class="alert warning">
        <span>
          "It takes two to play. "
          <a href="/clubs/{club_id}/members">"Invite your friends first."</a>
        </span>
      </p>
    }
    <FinishingOrder
      seats={@seats}
      people={people}
      guests={club_guests}
      stake={@stake}
      on.change={@report.seats.set(value)}
    >
      <GuestPicker
        club_id={club_id}
        guests={club_guests.filter(guest => guest.takeover is none)}
        seats={@seats}
        on.seat={seat_guest(value)}
      />
    </FinishingOrder>
  }
}
