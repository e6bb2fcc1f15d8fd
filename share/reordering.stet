// The finishing order in the form for a correction: which one is shown, and when a Save is stopped.
import calls { CallError }
import ./scoring { Seat }

// A reporter's edit of a saved order. It's kept whole, with the order that it began from, so that
// even a form that's put back later can tell a takeover from another correction.
pub data Reordering { from: List<Seat>, to: List<Seat> }

// Whether a third order has been saved meanwhile, so that the reporter has to choose.
pub fn Reordering.clashes_with(self, saved: [Seat]) -> Bool { @from != saved and @to != saved }

// ## Which order is shown

// All that an open form knows about the order.
pub data FormOrder {
  saved: List<Seat>,
  takeovers: Map<Text, Text>,  // the member's id, for each guest who has been taken over
  drafted: Reordering?,        // none if the reporter hasn't edited the order
}

// The reporter's order if they've edited it, and otherwise the saved one.
pub fn FormOrder.shown(self) -> List<Seat> { @up_to_date()?.to else @saved }

// Whether the form shows the saved order too, and asks which to keep.
pub fn FormOrder.needs_choice(self) -> Bool {
  @up_to_date() is some(mine) and mine.clashes_with(@saved)
}

// A member is shown in their guest's seat at once. The draft keeps the guest until a Save has been
// stopped for the takeover, so that not even a reload skips that stop.
fn FormOrder.up_to_date(self) -> Reordering? { @drafted.map(it => it.after(@takeovers)) }

pub type OrderChange = reorder(List<Seat>) | keep_mine | use_theirs | note_takeovers

// What the draft should hold next. An edit that restores the saved order is no longer an edit.
pub fn FormOrder.drafted_after(self, change: OrderChange) -> Reordering? {
  match change {
    :reorder(to) => {
      from = if @drafted is some(earlier) and @shown() != @saved { earlier.from } else { @saved }
      edited = Reordering { from, to }
      if edited.after(@takeovers).to == @saved { none } else { some(edited) }
    }
    :keep_mine => Reordering { from: @saved, to: @shown() }
    :use_theirs => none
    :note_takeovers => @up_to_date()
  }
}

// ## When a Save is stopped
// Stet stops one Save of any form whose saved value has changed, and these are the other stops. A
// takeover should cost just one Save, whichever stop it meets, so the form makes the change
// `note_takeovers` as each Save begins, and again if the server's refusal `tells_of_change`.

// The page stops a Save if it has heard of a takeover that the draft hasn't noted.
pub fn FormOrder.stop_for_new_takeover(self) {
  if @up_to_date() != @drafted {
    fail calls.invalid(
      "That wasn't saved, because a guest has been taken over. Please check the finishing order and try again."
    )
  }
}

// The server stops one that still seats such a guest, with a notice that names the member. The page
// may not have heard, so this has the code of Stet's own stop, which then doesn't follow it.
pub fn stop_for_taken_guest(takeover_notice: Str?) {
  if takeover_notice is some(notice) { fail calls.invalid(notice).with_code(changed_elsewhere) }
}

// The server also stops every Save until the reporter has chosen between two orders.
pub fn stop_for_clash(sent: Reordering?, saved: [Seat]) {
  if sent is some(edited) and edited.clashes_with(saved) {
    fail calls.invalid("That wasn't saved. Choose which finishing order to keep.")
  }
}

pub fn tells_of_change(refusal: CallError) -> Bool { refusal.code == changed_elsewhere }

const changed_elsewhere = "changed_elsewhere"

// ## Applying takeovers

fn Reordering.after(self, takeovers: Map<Text, Text>) -> Reordering {
  claim only_changes_hands(@from, result.from, takeovers)
  claim only_changes_hands(@to, result.to, takeovers)

  Reordering { from: handed_over(@from, takeovers), to: handed_over(@to, takeovers) }
}

// Each seat keeps its place, and has its player or the member who took them over.
spec fn only_changes_hands(was: [Seat], now: [Seat], takeovers: Map<Text, Text>) -> Bool {
  now.size == was.size and every at, seat in was {
    now[at].place == seat.place
      and (now[at] == seat or takeovers.get(seat.player_id) == now[at].player_id)
  }
}

// Puts each member in their guest's seat, unless that would seat them twice.
fn handed_over(seats: [Seat], takeovers: Map<Text, Text>) -> List<Seat> {
  claim only_changes_hands(seats, result, takeovers)

  holder_ids = seats.map(seat => Text(takeovers.get(seat.player_id) else seat.player_id))
  List.filled_by(seats.size, at => if holder_ids.count(id => id == holder_ids[at]) == 1 {
    Seat { ..seats[at], player_id: holder_ids[at] }
  } else {
    copy seats[at]
  })
}
