// What can be done to a game. The server says which of these the user is allowed.
import calls
import icons { Icon }
import router
import widgets/dialog
import widgets/menus
import widgets/toasts
import ../../share/names { Reason }
import ../../src/games { GameView }
import ../../src/reporting
import ../../src/verdicts
import ./fix_dialog { FixDialog }
import ./layout { Field }

type Question = objection | strike | spelling

pub view GameButtons(club_id: Str, game: GameView) {
  live decision = calls.deciding_on(game.basis)
  live title = game.title
  var asking: Question? = none

  action withdraw() {
    skip if running

    if await dialog.confirm("Withdraw {@title}?", accept: "Withdraw", is_destructive: true) {
      await Server.reporting.withdraw(club_id, game.id, @decision.seen)
      router.replace("/clubs/{club_id}/games")
    }
  }

  <div class="row">
    if game.allowed.has(:confirm) {
      <button
        class="primary"
        aria-label="Confirm {@title}"
        on.click={
          await Server.verdicts.confirm(club_id, game.id, @decision.seen)
          toasts.show("Confirmed. It counts now.", kind: :success)
        }
      >
        <Icon name={icons.check}/>"Confirm"
      </button>
    }
    if not game.allowed.is_empty() or game.title_to_fix is not none {
      <menus.Menu class="ghost icon" aria-label="More for {@title}">
        view label() { <Icon name={icons.ellipsis}/> }
        for allowed in game.allowed {
          match allowed {
            :object => <menus.MenuItem on.click={@asking = :objection}>
              if game.allowed.has(:drop) { "Object again" } else { "Object to it" }
            </menus.MenuItem>
            :drop => {
              <menus.MenuItem
                on.click={await Server.verdicts.object(club_id, game.id, @decision.seen, none)}
              >
                "Drop my objection"
              </menus.MenuItem>
            }
            :correct => <menus.MenuLink href="/clubs/{club_id}/games/{game.id}/correct">
              "Correct it"
            </menus.MenuLink>
            :withdraw => <menus.MenuItem on.click={withdraw()}>"Withdraw it"</menus.MenuItem>
            :strike => <menus.MenuItem on.click={@asking = :strike}>"Strike it out"</menus.MenuItem>
            :restore => {
              <menus.MenuItem
                on.click={await Server.verdicts.restore(club_id, game.id, @decision.seen)}
              >
                "Restore it"
              </menus.MenuItem>
            }
            :confirm => {}
          }
        }
        if game.title_to_fix is not none {
          <menus.MenuItem on.click={@asking = :spelling}>"Fix its spelling"</menus.MenuItem>
        }
      </menus.Menu>
    }
  </div>
  match @asking {
    some(:objection) => {
      <ReasonDialog
        title="What's wrong with this result?"
        detail="The whole club will see this. Whoever logged the game can correct it until it's confirmed, and a host can strike it out."
        button="Object"
        on.send={await Server.verdicts.object(club_id, game.id, @decision.seen, value)}
        on.close={@asking = none}
      />
    }
    some(:strike) => {
      <ReasonDialog
        title="Strike out {@title}?"
        detail="It won't count, but it stays in the list with your reason. You can restore it."
        button="Strike out"
        on.send={await Server.verdicts.strike(club_id, game.id, @decision.seen, value)}
        on.close={@asking = none}
      />
    }
    some(:spelling) => {
      if game.title_to_fix is some(current) {
        <FixDialog club_id={club_id} game_id={game.id} current={current} on.close={@asking = none}/>
      }
    }
    none => {}
  }
}

view ReasonDialog(title: Str, detail: Str, button: Str, on.send: Reason, on.close) {
  action send(reason: Reason) {
    skip if running

    await on.send(reason)
    await on.close()
  }

  <dialog.Dialog aria-label={title} on.close={on.close()}>
    <form on.submit={send(form)}>
      <h2>{title}</h2>
      <p class="muted">{detail}</p>
      <Field label="Reason" name="reason" required autofocus/>
      <footer>
        <button class="primary">{button}</button>
        <button type="button" on.click={on.close()}>"Cancel"</button>
      </footer>
    </form>
  </dialog.Dialog>
}
