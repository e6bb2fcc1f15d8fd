// The form that logs a game.
import drafts
import editing { Draft }
import locale
import router
import ../../src/reporting { Report }
import ./club_layout { ClubLayout }
import ./guest_picker { Progress }
import ./report_fields { ReportFields, with_guest }

view LogScreen(club_id: Text) at "/clubs/{club_id}/log" in ClubLayout {
  var today = locale.local_date(Clock.now())
  var draft =
    Draft<Report>.blank().preset((edit new) => if @today is some(day) { new.played_on.set(day) })
  var guest_progress = Progress.idle
  live seats = @draft.seats.value() else []

  <title>"Log a game"</title>
  <form
    class="card report"
    edits={edit @draft}
    key={club_id}
    on.submit={
      @guest_progress.check_is_idle()
      id = await Server.reporting.log(club_id, form)
      form.reset()
      router.push("/clubs/{club_id}/games/{id}")
    }
  >
    <h1>"Log a game"</h1>
    <ReportFields
      club_id={club_id}
      title={edit @draft.title}
      minutes={edit @draft.minutes}
      played_on={edit @draft.played_on}
      order={@seats}
      guest_progress={edit @guest_progress}
      on.reorder={@draft.seats.set(value)}
      on.seat_guest={@draft.seats.set(with_guest(@seats, value))}
    />
    <drafts.Autosave name="new game"/>
    <footer><button class="primary">"Log this game"</button></footer>
  </form>
}
