// A club is one group of friends, with its own members, seasons and games.
import calls { Edit }
import server/backend { Tx, User }
import ../share/names { Name, VisibleName }
import ./access
import ./games
import ./ledger { Ledger }
import ./new_results
import ./standings { Standings }
import ./state { Club, Member, Season, State }

pub data ClubSummary { key id: Text, name: Name, my_id: Text, my_name: Name, is_host: Bool }

pub data ClubNews {
  club: ClubSummary,
  season_name: Text,
  leaders: List<Text>,
  to_do_count: Int,
  new_result_count: Int,
}

export query mine(user: User, db: State) -> List<ClubNews> {
  access.memberships(db, user.id).map(viewer => {
    ledger = Ledger(db, viewer, none)
    ClubNews {
      club: summarize(db, viewer),
      season_name: ledger.season.name,
      leaders: Standings(ledger).leader_names(),
      to_do_count: games.waiting_on(ledger, viewer).size,
      new_result_count: new_results.count(db, ledger, viewer),
    }
  })
}

export query one(user: User, db: State, club_id: Text) -> ClubSummary {
  summarize(db, access.member(db, user.id, club_id))
}

fn summarize(db: State, viewer: access.Viewer) -> ClubSummary {
  ClubSummary {
    id: viewer.club_id(),
    name: access.club(db, viewer).name,
    my_id: viewer.id,
    my_name: access.person(db, viewer, viewer.id).name,
    is_host: viewer.is_host(),
  }
}

// Until its host says otherwise, a club counts up to two hours of each game.
const first_cap = 8
const first_season_name: VisibleName = "Season 1"

fn first_season(started_at: Moment) -> Season {
  claim not names.is_blank(result.name)

  Season { name: first_season_name, cap: first_cap, started_at }
}

// Makes the caller the host of a new club, and returns its id.
export mutation start(edit db: State, edit tx: Tx, name: Name) -> Text {
  names.check_name(name)
  id = tx.new_id()
  host_name = db.names.get(tx.user_id) else panic("joining saves a name")
  invite_code = tx.new_id()
  db.add_club(id, Club { name, invite_code })
  db.save_member(id, tx.user_id, Member { name: host_name, role: :host }, invite_code)
  db.add_season(id, 1, first_season(tx.now))
  id
}

export mutation rename(edit db: State, edit tx: Tx, club_id: Text, name: Edit<Name>) -> Name {
  var club = access.club(db, access.host(db, tx.user_id, club_id))
  new_name = name.over(club.name)
  names.check_if_changed(new_name, club.name, it => names.check_name(it))
  club.name = new_name
  db.save_club(club_id, club)
  club.name
}
