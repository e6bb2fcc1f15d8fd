// A club's seasons, and the cap that its host sets for each.
import calls { Edit, Seen }
import server/backend { Tx, User }
import ../share/names { Name }
import ../share/scoring { Stake }
import ./access { Viewer }
import ./ledger { Ledger }
import ./standings { Standings }
import ./state { CapChange, Club, Season, State }

pub data Settings { name: Name, cap: Stake }
pub data CapNote { host_name: Text, at: Moment, from: Stake, to: Stake }

pub data SeasonSummary {
  key number: Int,
  settings: Settings,
  ended_at: Moment?,
  champions: List<Text>,
  cap_notes: List<CapNote>,
}

fn Settings.new(season: Season) -> Settings { Settings { name: season.name, cap: season.cap } }

// The newest comes first, and is the open one.
export query list(user: User, db: State, club_id: Text) -> List<SeasonSummary> {
  viewer = access.member(db, user.id, club_id)
  newest = access.club(db, viewer).open_season
  List.filled_by(newest, i => summarize(db, viewer, newest - i))
}

fn summarize(db: State, viewer: Viewer, number: Int) -> SeasonSummary {
  season = access.season(db, viewer, number)
  SeasonSummary {
    number,
    settings: Settings(season),
    ended_at: season.ended_at,
    champions: season.champion_ids.map(id => Text(access.person(db, viewer, id).name)),
    cap_notes: season.cap_changes.map(change => CapNote {
      host_name: access.person(db, viewer, change.host_id).name,
      at: change.at,
      from: change.from,
      to: change.to,
    }),
  }
}

// Points are never saved, so a new cap applies to the whole season at once.
export mutation update(
  edit db: State,
  edit tx: Tx,
  club_id: Text,
  number: Int,
  change: Edit<Settings>,
) -> Settings {
  var season = access.season_to_change(db, access.host(db, tx.user_id, club_id), number)
  Settings { name, cap } = change.over(Settings(season))
  names.check_if_changed(name, season.name, it => names.check_name(it))
  if cap != season.cap {
    season.cap_changes.push(CapChange {
      host_id: tx.user_id,
      at: tx.now,
      from: season.cap,
      to: cap,
    })
  }

  season.name = name
  season.cap = cap
  db.save_season(club_id, number, season)
  Settings(season)
}

// ## Ending a season

// What ending the open season now would mean.
pub data Outlook { number: Int, leaders: List<Text>, waiting_count: Int }

fn Outlook.new(ledger: Ledger) -> Outlook {
  Outlook {
    number: ledger.number,
    leaders: Standings(ledger).leader_names(),
    waiting_count: ledger.entries.count(entry => entry.game.status() is :waiting),
  }
}

export query outlook(user: User, db: State, club_id: Text) -> Outlook {
  Outlook(Ledger(db, access.member(db, user.id, club_id), none))
}

// This is refused if it would crown someone other than whom the host was shown.
export mutation end(
  edit db: State,
  edit tx: Tx,
  club_id: Text,
  seen: Seen<Outlook>,
  next_name: Name,
) {
  host = access.host(db, tx.user_id, club_id)
  number = seen.value.number
  season = access.season_to_change(db, host, number)
  champion_ids = champions_as_seen(db, host, seen)
  names.check_name(next_name, field: "next_name")

  next = Season { name: next_name, cap: season.cap, started_at: tx.now, fixes: season.fixes }
  club = Club { ..access.club(db, host), open_season: number + 1 }
  db.save_season(club_id, number, Season { ..season, ended_at: tx.now, champion_ids })
  db.add_season(club_id, number + 1, next)
  db.save_club(club_id, club)

  // The proofs of the rules about seasons need this.
  prove has_moved_on(db, old db, club_id, number)
}

// The season has gained only its end and its champions, and the next has its cap and its fixes.
spec fn has_moved_on(db: State, earlier: State, club_id: Str, number: Int) -> Bool {
  earlier.saved_season(club_id, number) is some(was)
    and db.saved_season(club_id, number) is some(ended)
    and db.saved_season(club_id, number + 1) is some(next)
    and ended == Season { ..was, ended_at: ended.ended_at, champion_ids: ended.champion_ids }
    and ended.champion_ids.all(id => not db.has_guest(club_id, id))
    and next
      == Season { name: next.name, cap: was.cap, started_at: next.started_at, fixes: was.fixes }
    and not names.is_blank(next.name)
}

fn champions_as_seen(db: State, host: Viewer, seen: Seen<Outlook>) -> List<Text> {
  claim if succeeds { are_champions(result, db, host.club_id(), seen.value.number) }
  claim if succeeds {
    every id in result { not db.has_guest(host.club_id(), id) }
  }

  ledger = Ledger(db, host, seen.value.number)
  seen.check_unchanged(Outlook(ledger))
  standings.champion_ids(ledger)
}

spec fn are_champions(ids: [Text], db: State, club_id: Str, number: Int) -> Bool {
  opaque

  any final: Ledger {
    final.is_from(db, club_id, number)
      and every id: Text { ids.has(id) == standings.has_most_points(final, id) }
  }
}
