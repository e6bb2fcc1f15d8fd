// A reporter's edit of a saved finishing order. It's kept whole, with the order that it began from,
// so that even a form that's put back later can tell a takeover from another correction.
import ./scoring { Seat }

pub data Reordering { from: List<Seat>, to: List<Seat> }

// Whether a third order has been saved meanwhile, so that the reporter has to choose.
pub fn Reordering.clashes_with(self, saved: [Seat]) -> Bool { @from != saved and @to != saved }

// `takeovers` gives the member's id for each guest who has been taken over.
pub fn Reordering.after(self, takeovers: Map<Text, Text>) -> Reordering {
  Reordering { from: handed_over(@from, takeovers), to: handed_over(@to, takeovers) }
}

// Puts each member in their guest's seat, unless that would seat them twice.
fn handed_over(seats: [Seat], takeovers: Map<Text, Text>) -> List<Seat> {
  claim result.size == seats.size
  claim every at, seat in seats {
    result[at].place == seat.place
      and (result[at] == seat or takeovers.get(seat.player_id) == result[at].player_id)
  }

  holder_ids = seats.map(seat => Text(takeovers.get(seat.player_id) else seat.player_id))
  List.filled_by(seats.size, at => if holder_ids.count(id => id == holder_ids[at]) == 1 {
    Seat { ..seats[at], player_id: holder_ids[at] }
  } else {
    copy seats[at]
  })
}
