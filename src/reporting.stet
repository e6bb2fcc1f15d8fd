// What a game's reporter does.
import calls { Edit, Seen }
import time
import server/backend { Tx }
import ../share/names { Title }
import ../share/reordering { Reordering }
import ../share/scoring { max_players, Minutes, Seat }
import ./access { Viewer }
import ./game { Game, Objection }
import ./state { State }

pub type Report = game.Report
pub type Basis = game.Basis

// What the form for a correction holds. Its `seats` follow the saved ones, and an edited order is
// kept apart from them, so that the form never merges the two.
pub data Correction {
  title: Title,
  played_on: time.Date,
  minutes: Minutes,
  seats: List<Seat>,
  reordering: Reordering? = none,
}

pub fn Correction.new(report: Report) -> Correction {
  Report { title, played_on, minutes, seats } = report
  Correction { title, played_on, minutes, seats }
}

fn Correction.report(self) -> Report {
  Report {
    title: @title,
    played_on: @played_on,
    minutes: @minutes,
    seats: @reordering?.to else @seats,
  }
}

// Adds a game to the open season, and returns its id.
export mutation log(edit db: State, edit tx: Tx, club_id: Text, report: Report) -> Text {
  viewer = access.member(db, tx.user_id, club_id)
  season = access.club(db, viewer).open_season
  names.check_title(report.title)
  check_date(
    report.played_on,
    season,
    access.season_to_change(db, viewer, season).started_at,
    tx.now,
  )
  check_table(report, tx.user_id)
  check_players(db, viewer, report, none)

  id = tx.new_id()
  db.add_game(club_id, id, Game { season, reporter_id: tx.user_id, report })
  id
}

export mutation correct(
  edit db: State,
  edit tx: Tx,
  club_id: Text,
  id: Text,
  change: Edit<Correction>,
) -> Correction {
  viewer = access.member(db, tx.user_id, club_id)
  saved = game_to_correct(db, viewer, id)
  report = corrected(db, viewer, saved, change, tx.now)

  // Saving the form as it was mustn't mark anyone's objection.
  if report == saved.report { return Correction(report) }

  objections = saved.objections.map(objection => Objection { ..objection, is_marked: true })
  db.save_game(club_id, id, Game { ..saved, report, objections })

  // The proofs of the rules about games need this.
  prove (old db).saved_game(club_id, id) is some(was)
    and db.saved_game(club_id, id) is some(now)
    and now.report != was.report
    and now.season == was.season
    and now.reporter_id == was.reporter_id
    and now.confirmer_id is none
    and now.strike == was.strike
    and now.objections == was.objections.map(it => Objection { ..it, is_marked: true })
    and has_fit_players(now.report, db, viewer)

  Correction(report)
}

// The claim spares the proofs of the rules from working through the permissions.
fn game_to_correct(db: State, viewer: Viewer, id: Str) -> Game {
  claim if succeeds {
    db.saved_game(viewer.club_id(), id) == result
      and db.is_open(viewer.club_id(), result.season)
      and result.reporter_id == viewer.id
      and result.confirmer_id is none
  }

  access.game_to_change(db, viewer, id, :correct)
}

// Returns the form's report. If that has changed, it's checked as a new game's is.
fn corrected(
  db: State,
  viewer: Viewer,
  saved: Game,
  change: Edit<Correction>,
  now: Moment,
) -> Report {
  claim if succeeds and result != saved.report { has_fit_players(result, db, viewer) }
  claim if succeeds and result.title != saved.report.title { not names.is_blank(result.title) }
  claim if succeeds and change.stand_in().now.reordering is some(edited) {
    result.seats == edited.to and not edited.clashes_with(saved.report.seats)
  }

  // A takeover changes the saved report too, and `over` would refuse that without naming the
  // member.
  reordering.stop_for_taken_guest(takeover_notice(db, viewer, change.stand_in().now.report()))
  correction = change.over(Correction(saved.report))
  reordering.stop_for_clash(correction.reordering, saved.report.seats)

  report = correction.report()
  if report == saved.report { return report }

  names.check_if_changed(report.title, saved.report.title, names.check_title)
  check_date(
    report.played_on,
    saved.season,
    access.season(db, viewer, saved.season).started_at,
    now,
  )
  check_table(report, viewer.id)
  check_players(db, viewer, report, saved.report)
  report
}

export mutation withdraw(edit db: State, edit tx: Tx, club_id: Text, id: Text, seen: Seen<Basis>) {
  viewer = access.member(db, tx.user_id, club_id)
  saved = access.game_to_change(db, viewer, id, :withdraw)
  seen.check_unchanged(viewer.basis(saved))
  db.games.remove((club_id, id))
}

fn check_table(report: Report, reporter_id: Str) {
  if not (2 <= report.seats.size <= max_players) {
    fail calls.invalid("A game takes 2 to {max_players} players.")
  }

  if not report.seats_each_once() { fail calls.invalid("Nobody can be at the table twice.") }
  if not report.is_seated(reporter_id) {
    fail calls.invalid("You can only log a game that you played in.")
  }
}

// Each player is a member or a guest who hasn't been taken over, and a second one isn't a guest.
spec fn has_fit_players(report: Report, db: State, reporter: Viewer) -> Bool {
  club_id = reporter.club_id()
  (every seat in report.seats {
    db.roster.row((club_id, seat.player_id)) is not none
      or (db.saved_guest(club_id, seat.player_id) is some(guest) and guest.takeover is none)
  })
    and any seat in report.seats {
      seat.player_id != reporter.id and not db.has_guest(club_id, seat.player_id)
    }
}

// Someone who has left can keep the seat that they had in the `earlier` report, but can't get one.
fn check_players(db: State, viewer: Viewer, report: Report, earlier: Report?) {
  claim if succeeds { has_fit_players(report, db, viewer) }

  if takeover_notice(db, viewer, report) is some(notice) { fail calls.invalid(notice) }
  if report.seats.all(
    seat => seat.player_id == viewer.id or access.is_guest(db, viewer, seat.player_id)
  ) {
    fail calls.invalid("Guests can't confirm a game, so it needs another member at the table.")
  }

  for seat in report.seats {
    if access.is_guest(db, viewer, seat.player_id) { continue }
    player = access.person(db, viewer, seat.player_id)
    if player.role is :former and earlier?.is_seated(seat.player_id) != true {
      fail calls.invalid("{player.name} has left the club.")
    }
  }
}

// A guest who has been taken over can't be seated again. If one is, this says who took them over.
fn takeover_notice(db: State, viewer: Viewer, report: Report) -> Text? {
  claim if succeeds and result is none {
    every seat in report.seats {
      not db.has_guest(viewer.club_id(), seat.player_id)
        or (db.saved_guest(viewer.club_id(), seat.player_id) is some(guest)
          and guest.takeover is none)
    }
  }

  for seat in report.seats {
    if not access.is_guest(db, viewer, seat.player_id) { continue }
    guest = access.guest(db, viewer, seat.player_id)
    if access.takeover_notice(db, viewer, guest) is some(notice) { return notice }
  }

  none
}

// The server doesn't know where a club meets, so a date passes if it's right anywhere. The world's
// clocks run from 12 hours behind UTC to 14 ahead.
fn check_date(day: time.Date, season: Int, season_start: Moment, now: Moment) {
  if day > time.date(now + 14h) {
    fail calls.invalid("That day hasn't come yet.", field: "played_on")
  }

  if day.year < 2000 {
    fail calls.invalid("That's too long ago. Check the year.", field: "played_on")
  }

  if season > 1 and day < time.date(season_start - 12h) {
    fail calls.invalid("That's before this season began.", field: "played_on")
  }
}
