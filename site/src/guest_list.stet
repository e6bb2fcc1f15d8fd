// The guests on the Members screen.
import avatar { Avatar }
import editing { Draft }
import icons { Icon }
import locale
import widgets/dialog
import ../../src/clubs { ClubSummary }
import ../../src/guests { GuestView }
import ../../src/takeovers
import ./figures
import ./layout { Field }

pub view GuestList(club: ClubSummary, guests: [GuestView]) {
  <section>
    <h2>"Guests"</h2>
    if guests.is_empty() {
      <p class="muted">
        "Someone with no account can play as a guest. Add them from a game's form."
      </p>
    } else {
      <p class="muted">
        "Did you play as a guest before you joined? Ask to take them over, and their games in this season become yours once a host other than you approves."
      </p>
    }
    <ul class="list guests">
      for guest in guests { <GuestRow club={club} guest={guest}/> }
    </ul>
  </section>
}

view GuestRow(club: ClubSummary, guest: GuestView) {
  live label = figures.labeled(guest.name, true)
  var is_renaming = false

  <li>
    <Avatar name={guest.name}/>
    <div>
      {guest.name}
      <small>
        "Guest"
        if guest.takeover is some(takeover) {
          " · Taken over by {takeover.member_name}, approved by {takeover.host_name} on {locale.moment_date(takeover.at)}."
        }
        if guest.is_asked_for { " · You've asked to take them over. A host has to approve." }
      </small>
    </div>
    if guest.is_asked_for {
      <button
        class="small"
        aria-label="Withdraw your request for {@label}"
        on.click={await Server.takeovers.withdraw(club.id, guest.id)}
      >
        "Withdraw"
      </button>
    } else if guest.takeover is none {
      <button
        class="small"
        aria-label="Ask to take over {@label}"
        on.click={await Server.takeovers.ask(club.id, guest.id)}
      >
        "Ask to take over"
      </button>
    }
    if club.is_host {
      <button class="ghost icon" aria-label="Rename {@label}" on.click={@is_renaming = true}>
        <Icon name={icons.pencil}/>
      </button>
    }
    if @is_renaming {
      <RenameDialog club_id={club.id} guest={guest} on.close={@is_renaming = false}/>
    }
  </li>
}

view RenameDialog(club_id: Str, guest: GuestView, on.close) {
  var draft = Draft.of(guest.name)

  <dialog.Dialog aria-label="Rename a guest" on.close={on.close()}>
    <form
      edits={edit @draft}
      key={guest.id}
      on.submit={
        await Server.guests.rename(club_id, guest.id, form)
        await on.close()
      }
    >
      <h2>"Rename a guest"</h2>
      <Field label="Guest's name" value={edit @draft} required autofocus/>
      <footer>
        <button class="primary">"Rename"</button>
        <button type="button" on.click={on.close()}>"Cancel"</button>
      </footer>
    </form>
  </dialog.Dialog>
}
