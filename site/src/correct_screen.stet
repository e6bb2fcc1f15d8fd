// The form that corrects a game.
import calls { Edit }
import drafts
import editing { Draft }
import router
import ../../share/reordering { Reordering }
import ../../share/scoring { Seat }
import ../../src/games { Finisher }
import ../../src/guests { GuestView }
import ../../src/reporting { Correction }
import ./club_layout { ClubLayout }
import ./figures
import ./game_card
import ./guest_picker { Progress }
import ./report_fields { ReportFields, with_guest }

view CorrectScreen(club_id: Text, id: Text) at "/clubs/{club_id}/games/{id}/correct" in ClubLayout {
  live game = await Server.games.one(club_id, id)
  live club_guests = await Server.guests.list(club_id)
  live takeovers = takeovers_of(@club_guests)
  live saved = @game.report.seats
  var draft = Draft.of(Correction {
    title: @game.report.title,
    played_on: @game.report.played_on,
    minutes: @game.report.minutes,
    seats: @saved,
  })

  var guest_progress = Progress.idle

  // The draft keeps a guest who has been taken over until a press has been stopped for that, but
  // the form shows the member at once.
  live entered = @draft.reordering.value()
  live edited = @entered.map(it => it.after(@takeovers))
  live seats = @edited?.to else @saved

  fn reorder(to: List<Seat>) {
    from = if @entered is some(earlier) and @seats != @saved { earlier.from } else { @saved }
    reordering = Reordering { from, to }
    is_undone = reordering.after(@takeovers).to == @saved
    @draft.reordering.set(if is_undone { none } else { some(reordering) })
  }

  fn save(has_new_takeover: Bool, change: Edit<Correction>) {
    if has_new_takeover {
      fail calls.invalid(
        "That wasn't saved, because a guest has been taken over. Please check the finishing order and try again."
      )
    }

    await Server.reporting.correct(club_id, id, change) catch e {
      if e.code == "changed_elsewhere" { @draft.reordering.set(@edited) }
      fail e
    }
  }

  <title>"Correct a game"</title>
  <form
    class="card report"
    edits={edit @draft}
    key={id}
    on.submit={
      @guest_progress.check_is_idle()

      // Reading the form may stop the press too, and one stop is enough, so this comes before it.
      has_new_takeover = @edited != @entered
      @draft.reordering.set(@edited)
      await save(has_new_takeover, form)
      router.replace("/clubs/{club_id}/games/{id}")
    }
  >
    <h1>"Correct a game"</h1>
    for objection in @game.objections key objection.author {
      <p class="alert warning">"{game_card.lead_in(objection)}: {objection.reason}"</p>
    }
    <ReportFields
      club_id={club_id}
      title={edit @draft.title}
      minutes={edit @draft.minutes}
      played_on={edit @draft.played_on}
      order={@seats}
      guest_progress={edit @guest_progress}
      on.reorder={reorder(value)}
      on.seat_guest={reorder(with_guest(@seats, value))}
    />
    if @edited is some(mine) and mine.clashes_with(@saved) {
      <OrderChoice
        theirs={@game.finishers}
        on.keep={@draft.reordering.set(Reordering { from: @saved, to: @seats })}
        on.drop={@draft.reordering.set(none)}
      />
    }
    <drafts.Autosave name="correction"/>
    <footer>
      <button class="primary">"Save the correction"</button>
      <button
        type="button"
        on.click={
          form.reset()
          router.replace("/clubs/{club_id}/games/{id}")
        }
      >
        "Cancel"
      </button>
    </footer>
  </form>
}

fn takeovers_of(all: [GuestView]) -> Map<Text, Text> {
  var member_ids = Map<Text, Text>()
  for guest in all {
    if guest.takeover is some(takeover) { member_ids[guest.id] = takeover.member_id }
  }

  member_ids
}

view OrderChoice(theirs: [Finisher], on.keep, on.drop) {
  live listed = theirs.map(it => "{it.rank}. {figures.labeled(it.name, it.is_guest)}").join(", ")

  <div class="alert warning order-choice" role="status">
    <p>"Another finishing order was saved while you were editing: {@listed}"</p>
    <div class="row">
      <button type="button" on.click={on.keep()}>"Keep mine"</button>
      <button type="button" on.click={on.drop()}>"Use theirs"</button>
    </div>
  </div>
}
