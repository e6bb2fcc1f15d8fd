// A club's seasons, and the cap that its host sets for each.
import calls { Edit }
import server/backend { Tx, User }
import server/private_rows { Private }
import ../share/names { Name }
import ../share/scoring { Stake }
import ./access { Viewer }
import ./state { CapChange, Season, State }

pub data Settings { name: Name, cap: Stake }
pub data CapNote { host_name: Text, at: Moment, from: Stake, to: Stake }

pub data SeasonSummary {
  key number: Int,
  settings: Settings,
  started_at: Moment,
  ended_at: Moment?,
  cap_notes: List<CapNote>,
}

fn Settings.new(season: Season) -> Settings { Settings { name: season.name, cap: season.cap } }

// The newest comes first, and is the open one.
export query list(user: User, db: State, club_id: Text) -> List<SeasonSummary> {
  viewer = access.member(db, user.id, club_id)
  newest = access.club(db, viewer).open_season
  List.filled_by(newest, i => summarize(db, viewer, newest - i))
}

fn summarize(db: State, viewer: Viewer, number: Int) -> SeasonSummary {
  season = access.season(db, viewer, number)
  SeasonSummary {
    number,
    settings: Settings(season),
    started_at: season.started_at,
    ended_at: season.ended_at,
    cap_notes: season.cap_changes.map(change => CapNote {
      host_name: access.person(db, viewer, change.host_id).name,
      at: change.at,
      from: change.from,
      to: change.to,
    }),
  }
}

// Points are never saved, so a new cap applies to the whole season at once.
export mutation update(
  edit db: State,
  edit tx: Tx,
  club_id: Text,
  number: Int,
  change: Edit<Settings>,
) -> Settings {
  var season = access.season_to_change(db, access.host(db, tx.user_id, club_id), number)
  Settings { name, cap } = change.over(Settings(season))
  if cap != season.cap {
    season.cap_changes.push(CapChange {
      host_id: tx.user_id,
      at: tx.now,
      from: season.cap,
      to: cap,
    })
  }

  season.name = name
  season.cap = cap
  db.seasons.put((club_id, number), Private(club_id, season))
  Settings(season)
}
