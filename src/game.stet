// One play of a board game, as it's saved.
import sha256
import time
import ../share/names { Reason, Title }
import ../share/scoring { max_players, Minutes, Seat }

// What the reporter says happened, which is what someone else confirms.
pub data Report { title: Title, played_on: time.Date, minutes: Minutes, seats: List<Seat> }

pub fn Report.is_seated(self, player_id: Str) -> Bool {
  // The rules and the mutations both call this, so only this claim would notice a mistake in it.
  claim result == any seat in @seats { seat.player_id == player_id }

  @seats.any(seat => seat.player_id == player_id)
}

pub fn Report.seats_each_once(self) -> Bool {
  claim result == every id: Text { @seats.count(seat => seat.player_id == id) <= 1 }

  @seats.all(seat => @seats.count(other => other.player_id == seat.player_id) == 1)
}

// This differs from the earlier report in nothing but who has the guest's seat.
pub spec fn Report.is_handed_over(self, earlier: Report, guest_id: Str, member_id: Str) -> Bool {
  @title == earlier.title
    and @played_on == earlier.played_on
    and @minutes == earlier.minutes
    and @seats.size == earlier.seats.size
    and every at, seat in earlier.seats {
      @seats[at].place == seat.place
        and @seats[at].player_id
          == if seat.player_id == guest_id { member_id } else { seat.player_id }
    }
}

// The same result, with the member in the guest's seat.
pub fn Report.handed_over(self, guest_id: Str, member_id: Str) -> Report {
  claim result.is_handed_over(self, guest_id, member_id)
  claim if @seats_each_once() and not @is_seated(member_id) { result.seats_each_once() }

  seats = @seats.map(seat => if seat.player_id == guest_id {
    Seat { ..seat, player_id: member_id }
  } else {
    copy seat
  })

  Report { ..self, seats }
}

// Reports that may be of one play have the same key, if they spell its title alike. People seldom
// agree on its length, so that's left out. It's a hash because it goes in an index, where it isn't
// private.
pub fn Report.play_key(self, spelling: Str) -> [u8; 32] {
  ranks = @seats.map(seat => "{seat.player_id}={scoring.rank(@seats, seat.place)}").sorted()
  sha256.sha256("{@played_on} {ranks.join(",")} {names.reading_key(spelling)}")
}

pub data Remark { author_id: Text, reason: Reason }

// It's marked if it was made before its game's last correction.
pub data Objection { author_id: Text, reason: Reason, is_marked: Bool = false }

// A game's points aren't saved, but are worked out from its report and its season's cap.
pub data Game {
  season: Int,
  reporter_id: Text,
  report: Report,
  confirmer_id: Text? = none,
  objections: List<Objection> = [],
  strike: Remark? = none,
}
  where 2 <= @report.seats.size <= max_players
    and @report.seats_each_once()
    and @report.is_seated(@reporter_id)

pub type Status = waiting | counted | struck

pub fn Game.status(self) -> Status {
  claim (result is :counted) == (@confirmer_id is not none and @strike is none)

  if @strike is not none { :struck } else if @confirmer_id is none { :waiting } else { :counted }
}

// Whether it seats this player, but others logged it and confirmed it.
pub fn Game.was_settled_without(self, player_id: Str) -> Bool {
  @report.is_seated(player_id)
    and @reporter_id != player_id
    and @confirmer_id is some(confirmer_id)
    and confirmer_id != player_id
}

pub spec fn Game.is_handed_over(self, earlier: Game, guest_id: Str, member_id: Str) -> Bool {
  @report.is_handed_over(earlier.report, guest_id, member_id)
    and @season == earlier.season
    and @reporter_id == earlier.reporter_id
    and @confirmer_id == earlier.confirmer_id
    and @objections == earlier.objections
    and @strike == earlier.strike
}

// Striking a game out settles any dispute about it.
pub fn Game.is_disputed(self) -> Bool { not @objections.is_empty() and @strike is none }

pub fn Game.objection_by(self, author_id: Str) -> Objection? {
  @objections.first_where(objection => objection.author_id == author_id)
}

// Replaces the author's objection, or drops it if there's no reason.
pub fn with_objection(objections: [Objection], author_id: Str, reason: Reason?) -> List<Objection> {
  claim result.count(it => it.author_id == author_id) == Int(reason is not none)
  claim result.all(it => not it.is_marked or objections.has(it))
  claim result.all(it => it.author_id == author_id or objections.has(it))
  claim objections.all(it => it.author_id == author_id or result.has(it))

  var kept = objections.filter(it => it.author_id != author_id)
  if reason is some(given) { kept.push(Objection { author_id, reason: given }) }
  kept
}

// What one member's verdict on a game rests on, which includes each remark that it could erase.
// Other people's objections are left out, or rewording one could hold off any verdict.
pub data Basis { report: Report, strike: Reason? = none, own_objection: Objection? = none }
