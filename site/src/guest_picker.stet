// Where a reporter seats a guest, or adds a new one.
import calls
import icons { Icon }
import text_search
import unicode
import widgets/combobox { Combobox }
import ../../share/names { Name }
import ../../share/scoring { max_players, Seat }
import ../../src/guests { GuestView }
import ./figures

// Only the newest guests have a button, so that the form stays short. The field finds any of them.
const button_count = 8

// A combobox draws every option, so any further matches wait for more typing.
const option_count = 100

type Choice = known(GuestView) | new(Text)

// How far the reporter has got with a guest who has no seat yet.
pub type Progress = idle | typing | adding

// A form calls this before it saves, or the guest would be left out.
pub fn Progress.check_is_idle(self) {
  message = match self {
    :idle => return
    :typing => "That wasn't saved. Pick or add the guest that you've typed, or clear that field."
    :adding =>
      "That wasn't saved, because a guest was still being added. Try again once they're listed."
  }

  fail calls.invalid(message)
}

pub view GuestPicker(
  club_id: Str,
  guests: [GuestView],
  seats: [Seat],
  edit progress: Progress,
  on.seat: Text,
) {
  var typed = ""
  var refusal: Text? = none
  live seated_ids = seats.map(seat => copy seat.player_id)
  live is_full = seats.size >= max_players
  live newest_ids = guests.map(guest => copy guest.id).sorted().reversed()
  live options =
    choices(guests.filter(guest => not @seated_ids.has(guest.id)), unicode.trim(@typed))

  action add(text: Text) {
    skip if running for text

    name = Name.of(text) else {
      @refusal = names.name_message
      return
    }

    id = await Server.guests.add(club_id, name) catch e {
      @refusal = e.message
      return
    }

    // The table may have filled up meanwhile.
    await on.seat(id) catch e {
      @refusal = e.message
      return
    }

    if unicode.trim(@typed) == text { @typed = "" }
  }

  task report_progress {
    restart on add.running, @typed

    @progress = if add.running { :adding } else if names.is_blank(@typed) { :idle } else { :typing }
  }

  fn pick(choice: Choice) {
    @refusal = none
    match choice {
      :known(guest) => {
        @typed = ""
        on.seat(guest.id)
      }
      :new(name) => add(name)
    }
  }

  if not guests.is_empty() {
    <div class="row">
      for guest in guests if @newest_ids[..min(button_count, @newest_ids.size)].has(guest.id) {
        <button
          type="button"
          aria-label="Add {figures.labeled(guest.name, true)}"
          disabled={@is_full or @seated_ids.has(guest.id)}
          on.click={on.seat(guest.id)}
        >
          <Icon name={icons.plus}/>{figures.labeled(guest.name, true)}
        </button>
      }
    </div>
  }
  <div>
    <label>
      "Find or add a guest"
      <Combobox
        aria-label="Find or add a guest"
        text={@typed}
        options={@options}
        mode={:auto_highlight}
        disabled={if @is_full { @options } else { [] }}
        data-never-store=""
        on.input={
          @typed = value
          @refusal = none
        }
        on.pick={pick(value)}
        on.keydown.enter={event.prevent_default()}  // or it would log the game
      >
        view row(choice) {
          match choice {
            :known(guest) => "{figures.labeled(guest.name, true)}"
            :new(name) => "Add “{name}” as a new guest"
          }
        }
      </Combobox>
    </label>
    if @refusal is some(message) { <small class="danger" role="alert">{message}</small> }
  </div>
}

// Enter picks the first. The shortest match leads, so that "Flo" finds Flo before Ann Flo.
fn choices(guests: [GuestView], typed: Str) -> List<Choice> {
  var found = guests.filter(guest => text_search.contains(guest.name, typed))
  if not typed.is_empty() { found.sort_by(guest => guest.name.size) }
  found.truncate(option_count)

  var all = found.map(guest => Choice.known(guest))
  if not typed.is_empty() { all.push(:new(typed)) }
  all
}
