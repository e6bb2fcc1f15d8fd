// The guests on the Members screen.
import avatar { Avatar }
import editing { Draft }
import widgets/dialog
import ../../src/clubs { ClubSummary }
import ../../src/guests { GuestView }
import ./figures
import ./layout { Field }

pub view GuestList(club: ClubSummary, guests: [GuestView]) {
  <section>
    <h2>"Guests"</h2>
    if guests.is_empty() {
      <p class="muted">
        "Someone with no account can play as a guest. Add them from a game's form."
      </p>
    }
    <ul class="list guests">
      for guest in guests { <GuestRow club={club} guest={guest}/> }
    </ul>
  </section>
}

view GuestRow(club: ClubSummary, guest: GuestView) {
  live label = figures.labeled(guest.name, true)
  var is_renaming = false

  <li>
    <Avatar name={guest.name}/>
    <div>
      {guest.name}
      <small>"Guest"</small>
    </div>
    if club.is_host {
      <button class="small ghost" aria-label="Rename {@label}" on.click={@is_renaming = true}>
        "Rename"
      </button>
    }
    if @is_renaming {
      <RenameDialog club_id={club.id} guest={guest} on.close={@is_renaming = false}/>
    }
  </li>
}

view RenameDialog(club_id: Str, guest: GuestView, on.close) {
  var draft = Draft.of(guest.name)

  <dialog.Dialog aria-label="Rename a guest" on.close={on.close()}>
    <form
      edits={edit @draft}
      key={guest.id}
      on.submit={
        await Server.guests.rename(club_id, guest.id, form)
        await on.close()
      }
    >
      <h2>"Rename a guest"</h2>
      <Field label="Guest's name" value={edit @draft} required autofocus/>
      <footer>
        <button class="primary">"Rename"</button>
        <button type="button" on.click={on.close()}>"Cancel"</button>
      </footer>
    </form>
  </dialog.Dialog>
}
