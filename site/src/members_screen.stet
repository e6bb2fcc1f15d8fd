// A club's members and guests, its invitation link, and the names that can be changed.
import avatar { Avatar }
import browser
import calls
import editing { Draft }
import icons { Icon }
import router
import widgets/dialog
import widgets/menus
import widgets/toasts
import ../../src/clubs { ClubSummary }
import ../../src/guests
import ../../src/roster { Membership, Person }
import ./club_layout { ClubLayout }
import ./guest_list { GuestList }
import ./layout { Field }

view MembersScreen(club_id: Text) at "/clubs/{club_id}/members" in ClubLayout {
  live club = await Server.clubs.one(club_id)
  live people = await Server.roster.list(club_id)
  live club_guests = await Server.guests.list(club_id)

  <title>"Members of {@club.name}"</title>
  <h1>"Members"</h1>
  <div class="columns">
    <ul class="list wide members">
      for person in @people { <MemberRow club={@club} person={person}/> }
    </ul>
    <div class="stack">
      if @club.is_host { <InviteCard club_id={club_id}/> }
      <div class="card stack">
        <MyNameForm club={@club}/>
        if @club.is_host { <ClubNameForm club={@club}/> } else { <LeaveButton club={@club}/> }
      </div>
    </div>
  </div>
  <GuestList club={@club} guests={@club_guests}/>
}

view MemberRow(club: ClubSummary, person: Person) {
  <li>
    <Avatar name={person.name}/>
    <div>
      {person.name}
      <small>
        match person.role {
          :host => "Host"
          :player => "Player"
          :former => "Has left"
        }
      </small>
    </div>
    if person.id == club.my_id {
      <span class="badge">"You"</span>
    } else if club.is_host and person.role is not :former {
      <MemberMenu club_id={club.id} person={person}/>
    }
  </li>
}

view MemberMenu(club_id: Str, person: Person) {
  live decision = calls.deciding_on(Membership { id: person.id, role: person.role })

  action make_host() {
    skip if running

    detail = "They'll be able to do all that you can, which includes removing you."
    if await dialog.confirm("Make {person.name} a host?", detail: detail, accept: "Make host") {
      await Server.roster.set_host(club_id, @decision.seen, true)
    }
  }

  action remove() {
    skip if running

    detail = "Their games stay in the standings. The invitation link will be replaced."
    if await dialog.confirm(
      "Remove {person.name}?",
      detail: detail,
      accept: "Remove",
      is_destructive: true,
    ) {
      await Server.roster.remove(club_id, @decision.seen)
    }
  }

  <menus.Menu class="ghost icon" aria-label="Manage {person.name}">
    view label() { <Icon name={icons.ellipsis}/> }
    if person.role is :host {
      <menus.MenuItem on.click={await Server.roster.set_host(club_id, @decision.seen, false)}>
        "Make a player"
      </menus.MenuItem>
    } else {
      <menus.MenuItem on.click={make_host()}>"Make a host"</menus.MenuItem>
    }
    <menus.MenuItem on.click={remove()}>"Remove from the club"</menus.MenuItem>
  </menus.Menu>
}

pub view InviteCard(club_id: Str) {
  live code = Server.roster.invite_code(club_id)
  var origin = ""
  live link = if @code is some(code) { "{@origin}/join/{club_id}/{code}" } else { "" }

  task find_origin { @origin = browser.window.origin }

  action copy_link() {
    skip if running

    if await Clipboard.write(@link) {
      toasts.show("Link copied", kind: :success)
    } else {
      toasts.show(
        "Your browser wouldn't copy it. Select the link and copy it by hand.",
        kind: :error,
      )
    }
  }

  action renew() {
    skip if running

    if await dialog.confirm(
      "Replace the link?",
      detail: "The old one will stop working.",
      accept: "Replace",
    ) {
      await Server.roster.renew_invite(club_id)
    }
  }

  <div class="card stack">
    <h2>"Invite your friends"</h2>
    <p class="muted">"Anyone who has this link can join, so send it only to them."</p>
    <input aria-label="Invitation link" value={@link} readonly data-never-store=""/>
    <div class="row">
      <button class="primary" disabled={@code is none} on.click={copy_link()}>
        <Icon name={icons.link}/>"Copy link"
      </button>
      <button class="ghost" on.click={renew()}>"Replace link"</button>
    </div>
  </div>
}

view MyNameForm(club: ClubSummary) {
  var draft = Draft.of(club.my_name)

  <form
    class="one-field"
    edits={edit @draft}
    key={club.id}
    on.submit={await Server.roster.rename(club.id, form)}
  >
    <Field label="Your name in this club" value={edit @draft} required/>
    <button aria-label="Save your name">"Save"</button>
  </form>
}

view ClubNameForm(club: ClubSummary) {
  var draft = Draft.of(club.name)

  <form
    class="one-field"
    edits={edit @draft}
    key={club.id}
    on.submit={await Server.clubs.rename(club.id, form)}
  >
    <Field label="Club name" value={edit @draft} required/>
    <button aria-label="Save the club's name">"Save"</button>
  </form>
}

view LeaveButton(club: ClubSummary) {
  <button
    class="ghost danger"
    on.click={
      detail = "Your games stay in the standings. You'll need an invitation link to come back."
      if await dialog.confirm(
        "Leave {club.name}?",
        detail: detail,
        accept: "Leave",
        is_destructive: true,
      ) {
        await Server.roster.leave(club.id)
        router.replace("/")
      }
    }
  >
    "Leave the club"
  </button>
}
