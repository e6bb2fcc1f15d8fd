// The tests behind `State.rules` and `State.invariants`. Each compares the State from before a
// change with the one after it, and `user_id` is whoever made the change.
import server/private_rows { Private }
import ../share/names
import ./game { Game, Objection, Report }
import ./state { Fix, Role, Season, State, Takeover }

// A rule has to look inside every club's rows. A claim in main.stet keeps other code from doing so.
fn opened<T: Copy + Owned>(club_id: Str, row: Private<T>?) -> T? {
  stored = try row
  stored.read(private_rows.read_as(club_id))
}

fn role_in(db: State, club_id: Str, user_id: Str) -> Role {
  opened(club_id, db.roster.get((club_id, user_id)))?.role else :former
}

// ## Clubs

// Whoever adds a club is its host from the start.
fn acts_as_host(before: State, after: State, club_id: Str, user_id: Str) -> Bool {
  role_in(before, club_id, user_id) is :host
    or (not before.clubs.has(club_id) and role_in(after, club_id, user_id) is :host)
}

pub fn only_hosts_change_clubs(before: State, after: State, user_id: Str) -> Bool {
  after.clubs.all_changes(
    before.clubs,
    (club_id, _, _) => acts_as_host(before, after, club_id, user_id),
  )
}

// Anyone may join, leave or change their own name, but only a club's founder makes themselves host.
pub fn only_hosts_give_roles(before: State, after: State, user_id: Str) -> Bool {
  after.roster.all_changes(before.roster, ((club_id, member_id), _, _) => {
    if role_in(before, club_id, user_id) is :host { return true }
    member_id == user_id
      and (role_in(after, club_id, user_id) is not :host or not before.clubs.has(club_id))
  })
}

// Not even a host puts someone else in a club, brings them back to it, or renames them.
pub fn people_speak_for_themselves(before: State, after: State, user_id: Str) -> Bool {
  after.roster.all_changes(before.roster, ((club_id, member_id), was, now) => {
    if member_id == user_id { return true }
    member = opened(club_id, now) else return true
    earlier = opened(club_id, was) else return false
    member.name == earlier.name and (earlier.role is not :former or member.role is :former)
  })
}

// Whoever takes a host's role away is still a host afterward.
pub fn a_host_is_left(before: State, after: State, user_id: Str) -> Bool {
  after.roster.all_changes(before.roster, ((club_id, _), was, _) => {
    opened(club_id, was)?.role != :host or role_in(after, club_id, user_id) is :host
  })
}

// Games and titles name people by id, so an old table couldn't be drawn without their rows.
pub fn members_are_remembered(before: State, after: State) -> Bool {
  after.roster.all_changes(before.roster, (_, _, now) => now is not none)
}

// ## Guests

pub fn only_hosts_change_guests(before: State, after: State, user_id: Str) -> Bool {
  after.guests.all_changes(before.guests, ((club_id, _), was, now) => {
    role = role_in(before, club_id, user_id)
    now is not none and (role is :host or (role is :player and was is none))
  })
}

pub fn people_make_their_own_requests(before: State, after: State, user_id: Str) -> Bool {
  after.takeover_requests.all_changes(
    before.takeover_requests,
    ((club_id, member_id, _), _, now) => {
      if now is none {
        return member_id == user_id or role_in(before, club_id, user_id) is :host
      }

      member_id == user_id and role_in(after, club_id, user_id) is not :former
    },
  )
}

pub fn requests_lapse(before: State, after: State) -> Bool {
  after.roster.all_changes(before.roster, ((club_id, member_id), _, now) => {
    opened(club_id, now)?.role != :former
      or after.takeover_requests.count_under((club_id, member_id)) == 0
  })
}

fn takeover_of(db: State, club_id: Str, guest_id: Str) -> Takeover? {
  opened(club_id, db.guests.get((club_id, guest_id)))?.takeover
}

pub fn takeovers_are_asked_and_approved(
  before: State,
  after: State,
  user_id: Str,
  now: Moment,
) -> Bool {
  after.guests.all_changes(before.guests, ((club_id, guest_id), _, _) => {
    recorded = takeover_of(after, club_id, guest_id)
    if takeover_of(before, club_id, guest_id) is some(earlier) { return recorded == earlier }
    takeover = recorded else return true
    before.takeover_requests.has((club_id, takeover.member_id, guest_id))
      and role_in(before, club_id, takeover.member_id) is not :former
      and role_in(before, club_id, user_id) is :host
      and user_id != takeover.member_id
      and takeover.host_id == user_id
      and takeover.at == now
  })
}

// The rules about corrections leave such a change to `takeovers_only_hand_seats_over`.
fn is_takeover(before: State, after: State) -> Bool {
  after.guests.total_change(
    before.guests,
    row => Int(row.read(private_rows.read_as(row.owner))?.takeover is not none),
  ) > 0
}

// Who has this player's seats after the change.
fn successor(before: State, after: State, club_id: Str, player_id: Str) -> Text {
  if takeover_of(before, club_id, player_id) is not none { return player_id }
  takeover_of(after, club_id, player_id)?.member_id else player_id
}

pub fn takeovers_only_hand_seats_over(before: State, after: State) -> Bool {
  if not is_takeover(before, after) { return true }
  after.games.all_changes(before.games, ((club_id, _), was, now) => {
    earlier = opened(club_id, was) else return false
    game = opened(club_id, now) else return false
    has_only_changed_hands(before, after, club_id, earlier, game)
  })
}

fn has_only_changed_hands(
  before: State,
  after: State,
  club_id: Str,
  earlier: Game,
  game: Game,
) -> Bool {
  // The proof of the rule goes by this claim, and the test at run time by the code below.
  claim every guest_id: Text {
    every member_id: Text {
      if is_the_only_takeover(before, after, club_id, guest_id, member_id) {
        result == game.is_handed_over(earlier, guest_id, member_id)
      }
    }
  }

  Game { season, reporter_id, report, confirmer_id, objections, strike } = game
  Report { title, played_on, minutes, seats } = report
  season == earlier.season
    and reporter_id == earlier.reporter_id
    and confirmer_id == earlier.confirmer_id
    and objections == earlier.objections
    and strike == earlier.strike
    and title == earlier.report.title
    and played_on == earlier.report.played_on
    and minutes == earlier.report.minutes
    and seats.size == earlier.report.seats.size
    and every at, seat in earlier.report.seats {
      seats[at].place == seat.place
        and seats[at].player_id == successor(before, after, club_id, seat.player_id)
    }
}

pub spec fn is_the_only_takeover(
  before: State,
  after: State,
  club_id: Str,
  guest_id: Str,
  member_id: Str,
) -> Bool {
  every id: Text {
    successor(before, after, club_id, id) == if id == guest_id { member_id } else { id }
  }
}

// ## Seasons

pub fn only_hosts_change_seasons(before: State, after: State, user_id: Str) -> Bool {
  after.seasons.all_changes(
    before.seasons,
    ((club_id, _), _, _) => acts_as_host(before, after, club_id, user_id),
  )
}

pub fn guests_are_never_champions(before: State, after: State) -> Bool {
  after.seasons.all_changes(before.seasons, ((club_id, _), was, now) => {
    season = opened(club_id, now) else return true
    opened(club_id, was)?.champion_ids == season.champion_ids
      or season.champion_ids.all(id => not after.guests.has((club_id, id)))
  })
}

pub fn cap_changes_are_recorded(before: State, after: State, user_id: Str) -> Bool {
  after.seasons.all_changes(before.seasons, ((club_id, number), was, now) => {
    season = opened(club_id, now) else return opened(club_id, was) is none
    earlier = opened(club_id, was) else return carries_cap_over(before, club_id, number, season)
    if season.cap == earlier.cap { return season.cap_changes == earlier.cap_changes }
    last = season.cap_changes.last() else return false
    season.cap_changes[..season.cap_changes.size - 1] == earlier.cap_changes
      and last.host_id == user_id
      and last.from == earlier.cap
      and last.to == season.cap
  })
}

// A club's first season may have any cap.
fn carries_cap_over(before: State, club_id: Str, number: Int, next: Season) -> Bool {
  if not next.cap_changes.is_empty() { return false }
  number <= 1 or opened(club_id, before.seasons.get((club_id, number - 1)))?.cap == next.cap
}

// `only_hosts_change_seasons` says who may change them, and `ended_seasons_are_final` until when.
pub fn fixes_are_recorded(before: State, after: State, user_id: Str, at: Moment) -> Bool {
  after.seasons.all_changes(before.seasons, ((club_id, number), was, now) => {
    season = opened(club_id, now) else return true
    earlier = opened(club_id, was) else return carries_fixes_over(before, club_id, number, season)
    if season.fixes == earlier.fixes or is_one_longer(earlier.fixes, season.fixes) { return true }
    last = season.fixes.last() else return false
    is_one_longer(season.fixes, earlier.fixes) and last.host_id == user_id and last.at == at
  })
}

fn is_one_longer(longer: [Fix], shorter: [Fix]) -> Bool {
  longer.size == shorter.size + 1 and longer[..shorter.size] == shorter
}

fn carries_fixes_over(before: State, club_id: Str, number: Int, next: Season) -> Bool {
  (number <= 1 and next.fixes.is_empty())
    or opened(club_id, before.seasons.get((club_id, number - 1)))?.fixes == next.fixes
}

pub fn ended_seasons_are_final(before: State, after: State) -> Bool {
  after.seasons.all_changes(
    before.seasons,
    ((club_id, _), was, _) => opened(club_id, was)?.ended_at is none,
  )
    and after.games.all_changes(before.games, ((club_id, _), was, now) => {
      may_change(before, club_id, was)
        and may_change(before, club_id, now)
        and may_change(after, club_id, was)
        and may_change(after, club_id, now)
    })
}

// Whether the game, if there is one, is in a season that exists and hasn't ended.
fn may_change(db: State, club_id: Str, row: Private<Game>?) -> Bool {
  game = opened(club_id, row) else return true
  is_open(db, club_id, game.season)
}

// This runs for each game that a takeover changes, so it mustn't copy the season and its fixes.
fn is_open(db: State, club_id: Str, number: Int) -> Bool {
  db.seasons.read((club_id, number), stored => {
    stored.read(private_rows.read_as(club_id)) is some(season) and season.ended_at is none
  }) == true
}

// ## Games

pub fn only_members_change_games(before: State, after: State, user_id: Str) -> Bool {
  after.games.all_changes(
    before.games,
    ((club_id, _), _, _) => role_in(before, club_id, user_id) is not :former,
  )
}

pub fn players_log_games(before: State, after: State, user_id: Str) -> Bool {
  after.games.all_changes(before.games, ((club_id, _), was, now) => {
    game = opened(club_id, now) else return now is none
    if opened(club_id, was) is some(earlier) { return game.reporter_id == earlier.reporter_id }
    game.reporter_id == user_id and game.report.is_seated(user_id)
  })
}

// Those who have left still have a row, since a correction may keep them at the table.
pub fn players_are_from_the_club(before: State, after: State) -> Bool {
  if is_takeover(before, after) { return true }
  after.games.all_changes(before.games, ((club_id, _), was, now) => {
    game = opened(club_id, now) else return true
    opened(club_id, was)?.report == game.report
      or game.report.seats.all(seat => may_be_seated(after, club_id, seat.player_id))
  })
}

fn may_be_seated(db: State, club_id: Str, id: Str) -> Bool {
  db.roster.has((club_id, id))
    or (db.guests.has((club_id, id)) and takeover_of(db, club_id, id) is none)
}

pub fn games_seat_a_second_member(before: State, after: State) -> Bool {
  if is_takeover(before, after) { return true }
  after.games.all_changes(before.games, ((club_id, _), was, now) => {
    game = opened(club_id, now) else return true
    opened(club_id, was)?.report == game.report
      or game.report.seats.any(
        seat => seat.player_id != game.reporter_id
          and not after.guests.has((club_id, seat.player_id))
      )
  })
}

// This also keeps a confirmation from being taken back, replaced, or logged along with its game.
pub fn only_opponents_confirm(before: State, after: State, user_id: Str) -> Bool {
  after.games.all_changes(before.games, ((club_id, _), was, now) => {
    game = opened(club_id, now) else return true
    earlier = opened(club_id, was) else return game.confirmer_id is none
    game.confirmer_id == earlier.confirmer_id
      or (earlier.confirmer_id is none
        and game.confirmer_id == user_id
        and earlier.report.is_seated(user_id)
        and earlier.reporter_id != user_id)
  })
}

// A report can't change as it's confirmed either, so what counts is just what the confirmer saw.
pub fn only_reporters_correct(before: State, after: State, user_id: Str) -> Bool {
  if is_takeover(before, after) { return true }
  after.games.all_changes(before.games, ((club_id, _), was, now) => {
    earlier = opened(club_id, was) else return true
    game = opened(club_id, now)
    game?.report == earlier.report
      or (earlier.reporter_id == user_id
        and earlier.confirmer_id is none
        and game?.confirmer_id is none)
  })
}

pub fn only_hosts_strike(before: State, after: State, user_id: Str) -> Bool {
  after.games.all_changes(before.games, ((club_id, _), was, now) => {
    strike = opened(club_id, now)?.strike
    strike == opened(club_id, was)?.strike
      or (role_in(before, club_id, user_id) is :host
        and (strike is none or strike?.author_id == user_id))
  })
}

// ## Objections

// A correction marks them all, and changes nothing else about them.
pub fn objections_are_their_authors(before: State, after: State, user_id: Str) -> Bool {
  if is_takeover(before, after) { return true }
  after.games.all_changes(before.games, ((club_id, _), was, now) => {
    game = opened(club_id, now) else return true
    earlier = opened(club_id, was) else return game.objections.is_empty()
    if game.report != earlier.report {
      return game.objections == earlier.objections.map(it => Objection { ..it, is_marked: true })
    }

    game.objections.all(it => it.author_id == user_id or earlier.objections.has(it))
      and earlier.objections.all(it => it.author_id == user_id or game.objections.has(it))
  })
}

pub fn only_corrections_mark_objections(before: State, after: State) -> Bool {
  after.games.all_changes(before.games, ((club_id, _), was, now) => {
    game = opened(club_id, now) else return true
    earlier = opened(club_id, was) else return true
    game.report != earlier.report
      or game.objections.all(it => not it.is_marked or earlier.objections.has(it))
  })
}

pub fn only_opponents_object(before: State, after: State, user_id: Str) -> Bool {
  after.games.all_changes(before.games, ((club_id, _), was, now) => {
    game = opened(club_id, now) else return true

    // `objections_are_their_authors` says that logging or correcting a game adds none.
    earlier = opened(club_id, was) else return true
    if game.report != earlier.report or game.objections == earlier.objections { return true }
    own = game.objections.count(it => it.author_id == user_id)
    own == 0 or (own == 1 and earlier.report.is_seated(user_id) and earlier.reporter_id != user_id)
  })
}

// ## New results

pub fn people_mark_their_own_results(before: State, after: State, user_id: Str) -> Bool {
  after.seen_results.all_changes(
    before.seen_results,
    ((_, member_id, _), _, now) => member_id == user_id and now is not none,
  )
}

// ## Names, titles and reasons

// An earlier version may have saved a blank one, and that can stay.
fn is_kept_or_visible(text: Str?, earlier: Str?) -> Bool {
  text == earlier or not names.is_blank(text else return true)
}

pub fn new_names_are_visible(before: State, after: State) -> Bool {
  after.names.all_changes(before.names, (_, was, now) => is_kept_or_visible(now, was))
    and after.clubs.all_changes(before.clubs, (club_id, was, now) => {
      is_kept_or_visible(opened(club_id, now)?.name, opened(club_id, was)?.name)
    })
    and after.roster.all_changes(before.roster, ((club_id, id), was, now) => {
      name = opened(club_id, now)?.name

      // A club's founder enters it under their account's name.
      is_kept_or_visible(name, opened(club_id, was)?.name)
        or (not before.clubs.has(club_id) and name == before.names.get(id))
    })
    and after.guests.all_changes(before.guests, ((club_id, _), was, now) => {
      is_kept_or_visible(opened(club_id, now)?.name, opened(club_id, was)?.name)
    })
    and after.seasons.all_changes(before.seasons, ((club_id, _), was, now) => {
      is_kept_or_visible(opened(club_id, now)?.name, opened(club_id, was)?.name)
    })
}

// `fixes_are_recorded` says that a fix is only added at the end, to a season that exists.
pub fn new_titles_are_visible(before: State, after: State) -> Bool {
  after.games.all_changes(before.games, ((club_id, _), was, now) => {
    is_kept_or_visible(opened(club_id, now)?.report.title, opened(club_id, was)?.report.title)
  })
    and after.seasons.all_changes(before.seasons, ((club_id, _), was, now) => {
      season = opened(club_id, now) else return true
      earlier = opened(club_id, was) else return true
      season.fixes.size <= earlier.fixes.size or is_kept_or_visible(season.fixes.last()?.to, none)
    })
}

pub fn new_reasons_are_visible(before: State, after: State) -> Bool {
  after.games.all_changes(before.games, ((club_id, _), was, now) => {
    game = opened(club_id, now) else return true
    earlier = opened(club_id, was)
    is_kept_or_visible(game.strike?.reason, earlier?.strike?.reason) and game.objections.all(it => {
      not names.is_blank(it.reason)
        or (earlier is some(kept)
          and kept.objections.any(
            other => other.author_id == it.author_id and other.reason == it.reason
          ))
    })
  })
}

// ## Invariants

// A row with another owner couldn't be opened, so the rules above would take it to be missing.
pub fn rows_are_their_clubs(before: State, after: State) -> Bool {
  after.clubs.all_changes(before.clubs, (club_id, _, now) => is_owned_by(club_id, now))
    and after.roster.all_changes(before.roster, (key, _, now) => is_owned_by(key.0, now))
    and after.guests.all_changes(before.guests, (key, _, now) => is_owned_by(key.0, now))
    and after.takeover_requests.all_changes(
      before.takeover_requests,
      (key, _, now) => is_owned_by(key.0, now),
    )
    and after.seasons.all_changes(before.seasons, (key, _, now) => is_owned_by(key.0, now))
    and after.games.all_changes(before.games, (key, _, now) => is_owned_by(key.0, now))
    and after.seen_results.all_changes(
      before.seen_results,
      (key, _, now) => is_owned_by(key.0, now),
    )
}

fn is_owned_by<T>(club_id: Str, row: Private<T>?) -> Bool { row is none or row?.owner == club_id }

// Only members change games, so this is why a guest never logs, confirms or objects.
pub fn guests_are_not_members(before: State, after: State) -> Bool {
  after.guests.all_changes(before.guests, (key, _, _) => not after.roster.has(key))
    and after.roster.all_changes(before.roster, (key, _, _) => not after.guests.has(key))
}

// A change to a club can break this too, for the season that it did name or the one that it does.
pub fn one_season_is_open(before: State, after: State) -> Bool {
  after.seasons.all_changes(
    before.seasons,
    ((club_id, number), _, _) => is_open_if_named(after, club_id, number),
  )
    and after.clubs.all_changes(before.clubs, (club_id, was, now) => {
      is_open_if_named(after, club_id, opened(club_id, was)?.open_season)
        and is_open_if_named(after, club_id, opened(club_id, now)?.open_season)
    })
}

// Whether the season is open if its club names it as the open one, and only then.
fn is_open_if_named(db: State, club_id: Str, season: Int?) -> Bool {
  number = season else return true
  is_open(db, club_id, number) == (opened(club_id, db.clubs.get(club_id))?.open_season == number)
}
