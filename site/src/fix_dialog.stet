// The form in which a host fixes a board game's spelling.
import calls { Edit }
import widgets/dialog
import widgets/toasts
import ../../share/names { Title }
import ../../src/fixes
import ../../src/games
import ./layout { Field }

pub view FixDialog(club_id: Str, game_id: Str, current: Title, on.close) {
  // The title that the host means to rename. Unlike a draft, it doesn't follow `current`, which may
  // come to name a different board game.
  var from = current

  action send(title: Title) {
    skip if running

    await Server.fixes.add(club_id, game_id, Edit.of(@from, title)) catch e {
      if e.code != "changed_elsewhere" { fail e }
      game = await Server.games.one(club_id, game_id)
      @from = game.title_to_fix else fail e
      fail calls.invalid(
        "That wasn't saved, because this board game is now called “{@from}”. Press again to rename that."
      )
    }

    toasts.show("Fixed, for this season and those to come.", kind: :success)
    await on.close()
  }

  <dialog.Dialog aria-label="Fix a spelling" on.close={on.close()}>
    <form key={game_id} on.submit={send(form)}>
      <h2>"Fix the spelling of {current}"</h2>
      <p class="muted">
        "This renames the board game, even in games that are logged later. If the new title is already in use, the two become one. Seasons that have ended keep their titles."
      </p>
      <Field label="The right title" name="title" value={current} required autofocus/>
      <footer>
        <button class="primary">"Fix it"</button>
        <button type="button" on.click={on.close()}>"Cancel"</button>
      </footer>
    </form>
  </dialog.Dialog>
}
