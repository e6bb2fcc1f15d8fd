// A reporter's edit of a saved finishing order. It's kept whole, with the order that it began from,
// so that even a form that's put back later can tell a takeover from another correction.
import ./scoring { Seat }

pub data Reordering { from: List<Seat>, to: List<Seat> }

// Whether a third order has been saved meanwhile, so that the reporter has to choose.
pub fn Reordering.clashes_with(self, saved: [Seat]) -> Bool { @from != saved and @to != saved }

// `takeovers` gives the member's id for each guest who has been taken over.
pub fn Reordering.after(self, takeovers: Map<Text, Text>) -> Reordering {
  claim only_changes_hands(@from, result.from, takeovers)
  claim only_changes_hands(@to, result.to, takeovers)

  Reordering { from: handed_over(@from, takeovers), to: handed_over(@to, takeovers) }
}

// Each seat keeps its place, and has its player or the member who took them over.
spec fn only_changes_hands(was: [Seat], now: [Seat], takeovers: Map<Text, Text>) -> Bool {
  now.size == was.size and every at, seat in was {
    now[at].place == seat.place
      and (now[at] == seat or takeovers.get(seat.player_id) == now[at].player_id)
  }
}

// Puts each member in their guest's seat, unless that would seat them twice.
fn handed_over(seats: [Seat], takeovers: Map<Text, Text>) -> List<Seat> {
  claim only_changes_hands(seats, result, takeovers)

  holder_ids = seats.map(seat => Text(takeovers.get(seat.player_id) else seat.player_id))
  List.filled_by(seats.size, at => if holder_ids.count(id => id == holder_ids[at]) == 1 {
    Seat { ..seats[at], player_id: holder_ids[at] }
  } else {
    copy seats[at]
  })
}
