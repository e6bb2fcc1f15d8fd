// How one game is scored. The server uses this for the standings, and the page uses it to show a
// result before it's logged.

pub const max_players = 20
pub const minutes_per_point = 15

pub type Minutes = Int where 1 <= it <= 1440, "Enter a length from 1 to 1,440 minutes."

// The points that ride on each pair of players. A season's cap is the largest stake that it allows.
pub type Stake = Int where 1 <= it <= 96, "Enter a cap from 1 to 96 points."

// The lower place finished ahead, and equal places are a tie.
pub type Place = Int where 1 <= it <= max_players

// It has no `key`, or a form would merge two finishing orders seat by seat.
pub data Seat { player_id: Text, place: Place }

// One point for each quarter hour, to the nearest one.
pub fn uncapped_stake(minutes: Minutes) -> Stake {
  claim if minutes < 8 { result == 1 } else { -7 <= minutes - result * 15 <= 7 }

  max(1, (minutes + minutes_per_point / 2) / minutes_per_point)
}

pub fn stake_for(minutes: Minutes, cap: Stake) -> Stake {
  claim result <= cap
  claim result == if uncapped_stake(minutes) <= cap { uncapped_stake(minutes) } else { cap }

  min(uncapped_stake(minutes), cap)
}

// What a player wins from one opponent. It's negative if they lose.
pub fn exchange(stake: Stake, mine: Place, theirs: Place) -> Int {
  claim if mine == theirs { result == 0 }
  claim if mine < theirs { result == stake }
  claim if mine > theirs { result == -stake }

  if mine < theirs { stake } else if mine > theirs { -stake } else { 0 }
}

// What the player in this place wins from the whole table.
pub fn points(seats: [Seat], stake: Stake, place: Place) -> Int {
  claim result
    == stake * (seats.count(it => it.place > place) - seats.count(it => it.place < place))

  seats.sum(other => exchange(stake, place, other.place))
}

pub proof fn adds_up_to_zero(seats: [Seat], stake: Stake) {
  claim seats.sum(seat => points(seats, stake, seat.place)) == 0

  // In the grid of who wins what from whom, a player's row adds up to their points, and their
  // column to the opposite. Rows and columns have the same total, so that total is its own
  // opposite.
  prove every seat in seats {
    seats.sum(other => exchange(stake, other.place, seat.place))
      == -points(seats, stake, seat.place)
  }

  sum_by_rows_or_columns(
    seats,
    seats,
    (seat, other) => exchange(stake, seat.place, other.place),
    seat => points(seats, stake, seat.place),
    seat => -points(seats, stake, seat.place),
  )
}

pub proof fn finishing_higher_never_costs(
  seats: [Seat],
  stake: Stake,
  better: Place,
  worse: Place,
) {
  claim if better <= worse { points(seats, stake, better) >= points(seats, stake, worse) }
}

// However long a game runs, nobody wins or loses more than the cap for each opponent.
pub proof fn no_marathon_passes_the_cap(seats: [Seat], minutes: Minutes, cap: Stake, seat: Seat) {
  spec most = cap * (seats.size - 1)
  claim if seats.has(seat) {
    -most <= points(seats, stake_for(minutes, cap), seat.place) <= most
  }
}

// The place as people say it, so that whoever follows two joint winners is third.
pub fn rank(seats: [Seat], place: Place) -> Int {
  // From this rank to the last, there's just room for those who tied here or finished behind.
  claim seats.size - result + 1 == seats.count(other => other.place >= place)
  claim (result == 1) == is_unbeaten(seats, place)

  1 + seats.count(other => other.place < place)
}

pub spec fn is_unbeaten(seats: [Seat], place: Place) -> Bool {
  every other in seats { place <= other.place }
}

// Nobody is shown level with, or behind, someone they beat.
pub proof fn ranks_follow_the_finish(seats: [Seat], one: Seat, other: Seat) {
  claim if seats.has(one) {
    (rank(seats, one.place) < rank(seats, other.place)) == (one.place < other.place)
  }
}

// ## Wins

// Wins are counted in parts, so that no share has to be rounded. This is the least number that
// every size of table divides.
pub const parts_per_win = 232_792_560

claim every size in 1..=max_players { parts_per_win % size == 0 }

// Those who tie for first share one win.
pub fn win_parts(seats: [Seat], place: Place) -> Int {
  claim 0 <= result <= parts_per_win
  claim if not is_unbeaten(seats, place) { result == 0 }
  claim if is_unbeaten(seats, place) and seats.size <= max_players {
    result * seats.count(other => other.place == place) == parts_per_win
  }

  if rank(seats, place) > 1 { return 0 }
  parts_per_win / seats.count(other => other.place == place)
}

// What luck alone would give each player.
pub fn expected_parts(seats: [Seat]) -> Int {
  claim if seats.size <= max_players { result * seats.size == parts_per_win }

  parts_per_win / seats.size
}

// However many tie, a game gives exactly one win, and is expected to give exactly one.
pub proof fn gives_one_win(seats: [Seat]) {
  require 1 <= seats.size <= max_players
  claim seats.sum(seat => win_parts(seats, seat.place)) == parts_per_win
  claim seats.sum(_ => expected_parts(seats)) == parts_per_win

  winner = seats.min_by(seat => seat.place) else never
  sum_scaled(
    seats,
    win_parts(seats, winner.place),
    seat => Int(seat.place == winner.place),
    seat => win_parts(seats, seat.place),
  )
  prove seats.sum(seat => Int(seat.place == winner.place))
    == seats.count(seat => seat.place == winner.place)
}
