// The form that corrects a game. share/reordering.stet says which finishing order it shows, and
// when a Save is stopped.
import calls { Edit }
import drafts
import editing { Draft }
import router
import ../../share/reordering { FormOrder, OrderChange }
import ../../src/games { Finisher }
import ../../src/guests { GuestView }
import ../../src/reporting { Correction }
import ./club_layout { ClubLayout }
import ./figures
import ./game_card
import ./guest_picker { Progress }
import ./report_fields { ReportFields, with_guest }

view CorrectScreen(club_id: Text, id: Text) at "/clubs/{club_id}/games/{id}/correct" in ClubLayout {
  live game = await Server.games.one(club_id, id)
  live club_guests = await Server.guests.list(club_id)
  var draft = Draft.of(Correction {
    title: @game.report.title,
    played_on: @game.report.played_on,
    minutes: @game.report.minutes,
    seats: @game.report.seats,
  })

  var guest_progress = Progress.idle
  live takeovers = takeovers_of(@club_guests)
  live order = FormOrder {
    saved: @game.report.seats,
    takeovers: @takeovers,
    drafted: @draft.reordering.value(),
  }

  live seats = @order.shown()

  fn change_order(change: OrderChange) { @draft.reordering.set(@order.drafted_after(change)) }

  <title>"Correct a game"</title>
  <form
    class="card report"
    edits={edit @draft}
    key={id}
    on.submit={
      @guest_progress.check_is_idle()
      as_pressed = copy @order
      change_order(:note_takeovers)
      correction = read_form(form)
      as_pressed.stop_for_new_takeover()
      await Server.reporting.correct(club_id, id, correction) catch e {
        if reordering.tells_of_change(e) { change_order(:note_takeovers) }
        fail e
      }

      router.replace("/clubs/{club_id}/games/{id}")
    }
  >
    <h1>"Correct a game"</h1>
    for objection in @game.objections key objection.author {
      <p class="alert warning">"{game_card.lead_in(objection)}: {objection.reason}"</p>
    }
    <ReportFields
      club_id={club_id}
      title={edit @draft.title}
      minutes={edit @draft.minutes}
      played_on={edit @draft.played_on}
      order={@seats}
      guest_progress={edit @guest_progress}
      on.reorder={change_order(:reorder(value))}
      on.seat_guest={change_order(:reorder(with_guest(@seats, value)))}
    />
    if @order.needs_choice() {
      <OrderChoice
        theirs={@game.finishers}
        on.keep={change_order(:keep_mine)}
        on.drop={change_order(:use_theirs)}
      />
    }
    <drafts.Autosave name="correction"/>
    <footer>
      <button class="primary">"Save the correction"</button>
      <button
        type="button"
        on.click={
          form.reset()
          router.replace("/clubs/{club_id}/games/{id}")
        }
      >
        "Cancel"
      </button>
    </footer>
  </form>
}

// Stet reads a form as it's passed to a function, and that's when it may stop the Save.
fn read_form(correction: Edit<Correction>) -> Edit<Correction> { correction }

fn takeovers_of(all: [GuestView]) -> Map<Text, Text> {
  var member_ids = Map<Text, Text>()
  for guest in all {
    if guest.takeover is some(takeover) { member_ids[guest.id] = takeover.member_id }
  }

  member_ids
}

view OrderChoice(theirs: [Finisher], on.keep, on.drop) {
  live listed = theirs.map(it => "{it.rank}. {figures.labeled(it.name, it.is_guest)}").join(", ")

  <div class="alert warning order-choice" role="status">
    <p>"Another finishing order was saved while you were editing: {@listed}"</p>
    <div class="row">
      <button type="button" on.click={on.keep()}>"Keep mine"</button>
      <button type="button" on.click={on.drop()}>"Use theirs"</button>
    </div>
  </div>
}
