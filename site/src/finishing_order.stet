// Where a reporter says who finished where, and sees the points that it comes to.
import icons { Icon }
import extra/sortable { Sortable }
import ../../share/scoring { max_players, Seat, Stake }
import ../../src/guests { GuestView }
import ../../src/roster { Person }
import ./figures { Points, Rank }
import ./seating

// `stake` is none until the game's length has been entered. `children` follows the members'
// buttons.
pub view FinishingOrder(
  seats: List<Seat>,
  people: [Person],
  guests: [GuestView],
  stake: Stake?,
  on.change: List<Seat>,
  children: view(),
) {
  <fieldset class="stack">
    <legend>"Finishing order"</legend>
    <p class="muted">"Tap everyone who played, starting with the winner. Drag a row to move it."</p>
    <div class="row">
      // A button stays once it has been used, so that the next doesn't move under a finger.
      for person in people if person.role is not :former {
        <button
          type="button"
          aria-label="Add {person.name}"
          disabled={seats.size >= max_players or seats.any(seat => seat.player_id == person.id)}
          on.click={on.change(seating.with_last(seats, person.id))}
        >
          <Icon name={icons.plus}/>{person.name}
        </button>
      }
    </div>
    children()
    if not seats.is_empty() {
      <Sortable
        items={seats}
        id={seat => copy seat.player_id}
        name={seat => name_of(people, guests, seat)}
        label="Finishing order"
        on.move={on.change(seating.with_move(seats, value))}
      >
        view row(seat) {
          <SeatRow
            seats={seats}
            seat={seat}
            name={name_of(people, guests, seat)}
            stake={stake}
            on.change={on.change(value)}
          />
        }
      </Sortable>
    }
  </fieldset>
}

fn name_of(people: [Person], guests: [GuestView], seat: Seat) -> Text {
  if guests.first_where(it => it.id == seat.player_id) is some(guest) {
    return figures.labeled(guest.name, true)
  }

  people.first_where(person => person.id == seat.player_id)?.name else "A new player"
}

view SeatRow(seats: List<Seat>, seat: Seat, name: Str, stake: Stake?, on.change: List<Seat>) {
  <div class="seat">
    <Rank of={scoring.rank(seats, seat.place)}/>
    <span class="name">{name}</span>
    if seats.find(seat) is some(at) and at > 0 {
      <button
        type="button"
        class="small ghost"
        aria-label="{name} tied with the player above"
        aria-pressed={seating.is_tied_with_previous(seats, at)}
        on.click={on.change(seating.with_tie_switched(seats, at))}
      >
        "Tie ↑"
      </button>
    }
    if stake is some(known) { <Points of={scoring.points(seats, known, seat.place)}/> }
    <button
      type="button"
      class="small ghost icon"
      aria-label="Remove {name}"
      on.click={on.change(seating.without(seats, seat.player_id))}
    >
      <Icon name={icons.x}/>
    </button>
  </div>
}
