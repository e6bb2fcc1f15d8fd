// The form in which a host fixes a board game's spelling.
import editing { Draft }
import widgets/dialog
import widgets/toasts
import ../../share/names { Title }
import ../../src/fixes
import ./layout { Field }

pub view FixDialog(club_id: Str, game_id: Str, title: Title, on.close) {
  var draft = Draft.of(title)

  <dialog.Dialog aria-label="Fix a spelling" on.close={on.close()}>
    <form
      edits={edit @draft}
      key={game_id}
      on.submit={
        await Server.fixes.add(club_id, game_id, form)
        toasts.show("Fixed, for this season and those to come.", kind: :success)
        await on.close()
      }
    >
      <h2>"Fix the spelling of {title}"</h2>
      <p class="muted">
        "This renames the board game, even in games that are logged later. If the new title is already in use, the two become one. Seasons that have ended keep their titles."
      </p>
      <Field label="The right title" value={edit @draft} required autofocus/>
      <footer>
        <button class="primary">"Fix it"</button>
        <button type="button" on.click={on.close()}>"Cancel"</button>
      </footer>
    </form>
  </dialog.Dialog>
}
