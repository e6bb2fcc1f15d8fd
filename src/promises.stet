// What some mutations promise. Nothing calls these functions. The claims aren't on the mutations
// themselves, since the proof of `State.rules` would then go by those, and not by their code.
import calls { Edit, Seen }
import server/backend { Tx }
import ../share/names { Name, Title }
import ./fixes { Renaming }
import ./game { Basis }
import ./ledger { Ledger }
import ./new_results
import ./reporting { Correction }
import ./roster { Membership }
import ./seasons { Outlook }
import ./standings
import ./state { Season, State }
import ./takeovers { Proposal }
import ./verdicts

pub fn correct(edit db: State, edit tx: Tx, club_id: Text, id: Text, change: Edit<Correction>) {
  // An edited order is saved whole, and only replaces the one that it began from.
  claim if succeeds and change.stand_in().now.reordering is some(edited) {
    db.saved_game(club_id, id)?.report.seats == edited.to
      and (old db).saved_game(club_id, id) is some(was)
      and (was.report.seats == edited.from or was.report.seats == edited.to)
  }

  _ = reporting.correct(edit db, edit tx, club_id, id, change)
}

pub fn confirm(edit db: State, edit tx: Tx, club_id: Text, id: Text, seen: Seen<Basis>) {
  // A server that refused everyone would keep all the rules, so this says exactly when it accepts.
  claim succeeds
    == ((old db).saved_game(club_id, id) is some(was)
      and (old db).has_member(club_id, tx.user_id)
      and (old db).is_open(club_id, was.season)
      and was.report.is_seated(tx.user_id)
      and was.reporter_id != tx.user_id
      and was.confirmer_id is none
      and was.strike is none
      and was.report == seen.value.report
      and seen.value.strike is none
      and seen.value.own_objection == was.objections.first_where(it => it.author_id == tx.user_id))
  claim if succeeds {
    db.saved_game(club_id, id) is some(now)
      and now.status() is :counted
      and now.report == seen.value.report
  }

  verdicts.confirm(edit db, edit tx, club_id, id, seen)
}

pub fn mark_seen(edit db: State, edit tx: Tx, club_id: Text, ids: Seen<List<Text>>) {
  // Confirmations and points come from these tables alone.
  claim identical(db.games, (old db).games)
    and identical(db.seasons, (old db).seasons)
    and identical(db.clubs, (old db).clubs)
    and identical(db.roster, (old db).roster)
  claim if succeeds {
    every id: Text {
      db.has_seen(club_id, tx.user_id, id)
        == ((old db).has_seen(club_id, tx.user_id, id) or ids.value.has(id))
    }
  }

  new_results.mark_seen(edit db, edit tx, club_id, ids)
}

pub fn end_season(
  edit db: State,
  edit tx: Tx,
  club_id: Text,
  seen: Seen<Outlook>,
  next_name: Name,
) {
  // The champions that it saves are just the members with the most points from the season's games.
  claim if succeeds {
    db.saved_season(club_id, seen.value.number) is some(ended)
      and ended.ended_at is not none
      and any final: Ledger {
        final.is_from(old db, club_id, seen.value.number)
          and ended.cap == final.season.cap
          and ended.cap_changes == final.season.cap_changes
          and every id: Text {
            ended.champion_ids.has(id) == standings.has_most_points(final, id)
          }
      }
  }

  seasons.end(edit db, edit tx, club_id, seen, next_name)
}

pub fn join(edit db: State, edit tx: Tx, club_id: Text, code: Text, name: Name) {
  claim if succeeds { (old db).saved_club(club_id)?.invite_code == code }

  roster.join(edit db, edit tx, club_id, code, name)
}

// The other person can't change any of this, unless they leave or stop the caller being a host.
spec fn may_manage(db: State, user_id: Str, club_id: Str, seen: Membership) -> Bool {
  db.saved_member(club_id, user_id)?.role == :host
    and seen.id != user_id
    and db.has_member(club_id, seen.id)
    and db.saved_member(club_id, seen.id)?.role == seen.role
}

pub fn remove(edit db: State, edit tx: Tx, club_id: Text, seen: Seen<Membership>) {
  claim succeeds == may_manage(old db, tx.user_id, club_id, seen.value)
  claim if succeeds { not db.has_member(club_id, seen.value.id) }

  roster.remove(edit db, edit tx, club_id, seen)
}

pub fn set_host(edit db: State, edit tx: Tx, club_id: Text, seen: Seen<Membership>, is_host: Bool) {
  claim succeeds == may_manage(old db, tx.user_id, club_id, seen.value)
  claim if succeeds {
    db.saved_member(club_id, seen.value.id) is some(member)
      and member.role == if is_host { :host } else { :player }
  }

  roster.set_host(edit db, edit tx, club_id, seen, is_host)
}

// Asking moves nothing.
pub fn ask(edit db: State, edit tx: Tx, club_id: Text, guest_id: Text) {
  claim identical(db.games, (old db).games) and identical(db.guests, (old db).guests)
  claim if succeeds {
    every id: Text {
      not (db.is_seated_now(club_id, id, guest_id) and db.is_seated_now(club_id, id, tx.user_id))
    }
  }

  takeovers.ask(edit db, edit tx, club_id, guest_id)
}

pub fn approve(edit db: State, edit tx: Tx, club_id: Text, seen: Seen<Proposal>) {
  spec guest_id = seen.value.guest_id
  spec member_id = seen.value.member_id

  // The host saw the guest's counted games and points as they are.
  claim if succeeds { seen.value.is_from(old db, club_id) }

  // Each of the guest's games in the open season is handed over, and none of them had the member.
  // Every other game is as it was.
  claim if succeeds {
    every id: Text {
      if (old db).is_seated_now(club_id, id, guest_id) {
        (old db).saved_game(club_id, id) is some(was)
          and not was.report.is_seated(member_id)
          and db.saved_game(club_id, id) is some(now)
          and now.is_handed_over(was, guest_id, member_id)
      } else {
        db.games.row((club_id, id)) == (old db).games.row((club_id, id))
      }
    }
  }

  claim identical(db.seasons, (old db).seasons)
  claim if succeeds {
    db.saved_guest(club_id, guest_id)?.takeover?.member_id == member_id and every asker_id: Text {
      db.takeover_requests.row((club_id, asker_id, guest_id)) is none
    }
  }

  takeovers.approve(edit db, edit tx, club_id, seen)
}

// Points, wins, ranks, objections and new results all come from what this leaves as it was. So do
// other clubs, and the seasons that have ended.
spec fn differs_only_in_fixes(db: State, earlier: State, club_id: Str) -> Bool {
  db.differs_only_in_seasons(earlier) and every key: (Text, Int) {
    if key.0 == club_id and earlier.is_open(key.0, key.1) {
      earlier.saved_season(key.0, key.1) is some(was)
        and db.saved_season(key.0, key.1) is some(now)
        and now == Season { ..was, fixes: now.fixes }
    } else {
      db.seasons.row(key) == earlier.seasons.row(key)
    }
  }
}

pub fn fix(edit db: State, edit tx: Tx, club_id: Text, id: Text, title: Edit<Title>) {
  claim differs_only_in_fixes(db, old db, club_id)
  claim if succeeds { (old db).saved_member(club_id, tx.user_id)?.role == :host }

  // It renames just the title that the request names.
  claim if succeeds {
    db.saved_club(club_id) is some(club)
      and db.saved_season(club_id, club.open_season) is some(season)
      and season.fixes.last() is some(added)
      and added.from == title.stand_in().was
      and added.to == title.stand_in().now
  }

  _ = fixes.add(edit db, edit tx, club_id, id, title)
}

pub fn undo_fix(edit db: State, edit tx: Tx, club_id: Text, seen: Seen<Renaming>) {
  claim differs_only_in_fixes(db, old db, club_id)
  claim if succeeds { (old db).saved_member(club_id, tx.user_id)?.role == :host }

  // It takes away just the latest fix, which is the one that the host was shown.
  claim if succeeds {
    db.saved_club(club_id) is some(club)
      and (old db).saved_season(club_id, club.open_season) is some(was)
      and db.saved_season(club_id, club.open_season) is some(now)
      and was.fixes.last() is some(latest)
      and seen.value == Renaming { number: was.fixes.size, from: latest.from, to: latest.to }
      and now.fixes == was.fixes[..was.fixes.size - 1]
  }

  fixes.undo(edit db, edit tx, club_id, seen)
}
