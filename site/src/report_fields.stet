// The fields that the forms for logging a game and for correcting one share.
import calls
import editing { Draft }
import text_search
import time
import widgets/combobox { Combobox }
import ../../share/names { Title }
import ../../share/scoring { Minutes, Seat }
import ../../src/games { ShelfGame }
import ../../src/guests
import ../../src/roster
import ./finishing_order { FinishingOrder }
import ./guest_picker { GuestPicker, Progress }
import ./layout { Field }
import ./seating

// Adding a guest takes a while, and `order` may be out of date by then. So the screen seats them.
pub view ReportFields(
  club_id: Str,
  edit title: Draft<Title>,
  edit minutes: Draft<Minutes>,
  edit played_on: Draft<time.Date>,
  order: [Seat],
  edit guest_progress: Progress,
  on.reorder: List<Seat>,
  on.seat_guest: Text,
) {
  live people = Server.roster.list(club_id)
  live club_guests = Server.guests.list(club_id)
  live shelf = Server.games.shelf(club_id)
  live suggestions =
    (@shelf?.games else []).filter(game => text_search.contains(game.title, @title.text()))
  live seats = order.sorted_by(seat => seat.place)
  live stake = if @minutes.value() is some(minutes) and @shelf is some(shelf) {
    some(scoring.stake_for(minutes, shelf.cap))
  } else {
    none
  }

  fn pick(game: ShelfGame) {
    @title.set(game.title)
    if @minutes.text().is_blank() { @minutes.set(game.minutes) }
  }

  <div>
    <label>
      "Game"
      <Combobox
        aria-label="Game"
        text={@title.text()}
        options={@suggestions}
        no_options=""
        form-part={edit @title}
        on.input={editing.enter(edit @title, value)}
        on.pick={pick(value)}
      >
        view row(game) { {game.title} }
      </Combobox>
    </label>
  </div>
  <div class="two-fields">
    <Field label="Length in minutes" inputmode="numeric" value={edit @minutes} required/>
    <Field label="Played on" type="date" value={edit @played_on} required/>
  </div>
  if @stake is some(stake) {
    <p class="muted" role="status">
      "That stakes {stake.with_noun("point", "points")} against each opponent"
      if stake == @shelf?.cap { ", which is this season's cap." } else { "." }
    </p>
  }
  if @people is some(people) and @club_guests is some(club_guests) {
    if people.count(person => person.role is not :former) < 2 {
      <p class="alert warning">
        <span>
          "It takes two to play. "
          <a href="/clubs/{club_id}/members">"Invite your friends first."</a>
        </span>
      </p>
    }
    <FinishingOrder
      seats={@seats}
      people={people}
      guests={club_guests}
      stake={@stake}
      on.change={on.reorder(value)}
    >
      <GuestPicker
        club_id={club_id}
        guests={club_guests.filter(guest => guest.takeover is none)}
        seats={@seats}
        progress={edit @guest_progress}
        on.seat={await on.seat_guest(value)}
      />
    </FinishingOrder>
  }
}

pub fn with_guest(seats: [Seat], id: Str) -> List<Seat> {
  if seats.size >= scoring.max_players {
    fail calls.invalid("A game takes 2 to {scoring.max_players} players.")
  }

  seating.with_last(seats.sorted_by(seat => seat.place), id)
}
