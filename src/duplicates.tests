// Compares the warning about duplicates with a plain model, on generated histories. There are few
// titles, days and results, so that games often match.
import calls { Edit, Seen }
import time
import server/backend { fake_user, Tx }
import ../share/scoring { Minutes, Seat }
import ./bare_club { acting_as }
import ./friends { correcting }
import ./games
import ./reporting { Basis, Report }
import ./state { State }
import ./verdicts

table Spelling | typed: Str             | board_game: Str {
  azul         | "Azul"                 | "azul"
  azul_shouted | " AZUL "               | "azul"
  lost_cities  | "Lost Cities"          | "lost cities"
  lost_spaced  | "Lost  Cities\u{200b}" | "lost cities"
}

type OneToThree = Int where 1 <= it <= 3

data Play { spelling: Spelling, is_late: Bool, minutes: Minutes, ann: OneToThree, bo: OneToThree }

fn Play.is_like(self, other: Play) -> Bool {
  @spelling.board_game == other.spelling.board_game
    and @is_late == other.is_late
    and (@ann < @bo, @ann == @bo) == (other.ann < other.bo, other.ann == other.bo)
}

fn Play.report(self) -> Report {
  Report {
    title: @spelling.typed,
    played_on: time.Date.parse(if @is_late { "2027-03-02" } else { "2027-03-01" }) else never,
    minutes: @minutes,
    seats: [Seat { player_id: "ann", place: @ann }, Seat { player_id: "bo", place: @bo }],
  }
}

type Fate = waiting | counted | struck | restored | withdrawn

// Each game is logged as `first_try`, and then corrected to `play`.
data Turn { first_try: Play, play: Play, fate: Fate, ends_season: Bool }

type History = List<Turn> where it.size <= 10

fn Turn.carry_out(self, edit db: State, edit ann: Tx, edit bo: Tx, club_id: Text) -> Text {
  id = reporting.log(edit db, edit bo, club_id, @first_try.report())
  _ = reporting.correct(
    edit db,
    edit bo,
    club_id,
    id,
    correcting(@first_try.report(), @play.report()),
  )

  seen = Seen.of(Basis { report: @play.report() })
  as_struck = Seen.of(Basis { ..seen.value, strike: "Wrong" })
  match @fate {
    :waiting => {}
    :counted => verdicts.confirm(edit db, edit ann, club_id, id, seen)
    :struck | :restored => verdicts.strike(edit db, edit ann, club_id, id, seen, "Wrong")
    :withdrawn => reporting.withdraw(edit db, edit bo, club_id, id, seen)
  }

  if @fate is :restored { verdicts.restore(edit db, edit ann, club_id, id, as_struck) }
  if @ends_season { bare_club.end_season(edit db, edit ann, club_id) }
  id
}

test "a waiting game is marked just when its club has another like it" (history: History) {
  var db = State(), ann = acting_as("ann"), bo = acting_as("bo")

  // The second club has the same games, which mustn't match the first's.
  for _ in 0..2 {
    club_id = bare_club.start(edit db, edit ann, ["bo"])
    ids = history.map(turn => turn.carry_out(edit db, edit ann, edit bo, club_id))
    for at, turn in history {
      if turn.fate is :withdrawn { continue }
      alike =
        history.count(it => it.fate is not (:struck | :withdrawn) and it.play.is_like(turn.play))
      card = games.one(fake_user("ann"), db, club_id, ids[at])
      expect card.may_be_duplicate == (turn.fate is :waiting | :restored and alike > 1)
    }
  }
}
