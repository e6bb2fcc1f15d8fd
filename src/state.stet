// What the server saves, and the rules that every change has to follow. Rows are held in memory,
// and each change is synced to a log on disk before the reply is sent.
import server/members
import server/private_rows { Private }
import server/saved_state
import server/store
import ../share/names { Name, Title }
import ../share/scoring { Stake }
import ./game { Game }
import ./rules

// A club's seasons are numbered from 1, and the last of them is the open one.
pub data Club { name: Name, invite_code: Text, open_season: Int = 1 }

pub data CapChange { host_id: Text, at: Moment, from: Stake, to: Stake }

// A host has given the title `to` to the board game that was called `from`.
pub data Fix { host_id: Text, at: Moment, from: Title, to: Title }

// Each season starts with the last one's fixes, so one that has ended keeps its own titles.
pub data Season {
  name: Name,
  cap: Stake,
  started_at: Moment,
  ended_at: Moment? = none,
  champion_ids: List<Text> = [],  // once it has ended
  cap_changes: List<CapChange> = [],
  fixes: List<Fix> = [],  // oldest first
}

// Someone who has left stays as `former`, so that their games still have a name to show.
pub type Role = host | player | former

pub data Member { name: Name, role: Role }

pub data MemberIndexes { user: store.Index<Text> }

pub MemberIndexes is store.Indexes<(Text, Text), Private<Member>> {
  fn add_keys(edit self, key: (Text, Text), _member: Private<Member>) { @user.add(key.1) }
}

// Who took a guest over, which host approved it, and when.
pub data Takeover { member_id: Text, host_id: Text, at: Moment }

// Someone with no account. Their row outlasts a takeover, since ended seasons still seat them.
pub data Guest { name: Name, takeover: Takeover? = none }

// A member has asked to take over a guest. The row's key says all that there is to say.
pub data TakeoverRequest {}

// `play` leaves out the games that are struck out.
pub data GameIndexes { season: store.Index<(Text, Int)>, play: store.Index<(Text, [u8; 32])> }

pub GameIndexes is store.Indexes<(Text, Text), Private<Game>> {
  fn add_keys(edit self, key: (Text, Text), stored: Private<Game>) {
    number = copy stored.read_for_index(@season).season
    @season.add((key.0, number))

    game = stored.read_for_index(@play)
    if game.status() is not :struck { @play.add((key.0, game.report.play_key(game.report.title))) }
  }
}

// A member has marked a result as seen. The row's key says all that there is to say.
pub data SeenMark {}

// Each private row's owner is its club, and access.stet opens it only for that club's members.
pub type State {
  // By user id. This is the name that's suggested when they start or join a club.
  pub names: store.Table<Text, Name> = store.Table(),

  // By id.
  pub clubs: store.Table<Text, Private<Club>> = store.Table(),

  // By club and user. Other modules can only edit it through `save_member`.
  pub readonly roster: store.Table<(Text, Text), Private<Member>, store.InMemory, MemberIndexes> =
    store.Table(),

  // By club and id. A seat names a guest by that id, as it does a member by theirs.
  pub guests: store.Table<(Text, Text), Private<Guest>> = store.Table(),

  // By club, member and guest.
  pub takeover_requests: store.Table<(Text, Text, Text), Private<TakeoverRequest>> = store.Table(),

  // By club and number.
  pub seasons: store.Table<(Text, Int), Private<Season>> = store.Table(),

  // By club and id.
  pub games: store.Table<(Text, Text), Private<Game>, store.InMemory, GameIndexes> = store.Table(),

  // By club, member and game.
  pub seen_results: store.Table<(Text, Text, Text), Private<SeenMark>> = store.Table(),
}

pub State is store.Tables

pub fn State.new() -> State { State {} }

// ## Saving rows
// These make the club each row's owner. An `add` panics if there's already such a row, and a `save`
// replaces it.

pub fn State.add_club(edit self, club_id: Str, take club: Club) {
  @clubs.insert(club_id, Private(club_id, club))
}

pub fn State.save_club(edit self, club_id: Str, take club: Club) {
  @clubs.put(club_id, Private(club_id, club))
}

pub fn State.add_guest(edit self, club_id: Str, id: Str, take guest: Guest) {
  @guests.insert((club_id, id), Private(club_id, guest))
}

pub fn State.save_guest(edit self, club_id: Str, id: Str, take guest: Guest) {
  @guests.put((club_id, id), Private(club_id, guest))
}

pub fn State.add_season(edit self, club_id: Str, number: Int, take season: Season) {
  @seasons.insert((club_id, number), Private(club_id, season))
}

pub fn State.save_season(edit self, club_id: Str, number: Int, take season: Season) {
  @seasons.put((club_id, number), Private(club_id, season))
}

pub fn State.add_game(edit self, club_id: Str, id: Str, take game: Game) {
  @games.insert((club_id, id), Private(club_id, game))
}

pub fn State.save_game(edit self, club_id: Str, id: Str, take game: Game) {
  @games.put((club_id, id), Private(club_id, game))
}

// `State.rules` can't see what code someone sent, so the rule about invitations is here. Every
// caller has to prove it, including any that's added later.
pub fn State.save_member(edit self, club_id: Str, id: Str, member: Member, code: Str?) {
  proved require member.role is :former
    or @has_member(club_id, id)
    or (@saved_club(club_id) is some(club) and code == club.invite_code)

  @roster.put((club_id, id), Private(club_id, member))
  if member.role is :former { _ = @takeover_requests.remove_range(:under((club_id, id))) }
}

// ## What a claim sees of a club's rows
// No code can call these.

pub spec fn State.saved_club(self, club_id: Str) -> Club? {
  (try @clubs.row(club_id)).read(private_rows.read_as(club_id))
}

pub spec fn State.saved_member(self, club_id: Str, id: Str) -> Member? {
  (try @roster.row((club_id, id))).read(private_rows.read_as(club_id))
}

pub spec fn State.saved_guest(self, club_id: Str, id: Str) -> Guest? {
  (try @guests.row((club_id, id))).read(private_rows.read_as(club_id))
}

pub spec fn State.saved_season(self, club_id: Str, number: Int) -> Season? {
  (try @seasons.row((club_id, number))).read(private_rows.read_as(club_id))
}

pub spec fn State.saved_game(self, club_id: Str, id: Str) -> Game? {
  (try @games.row((club_id, id))).read(private_rows.read_as(club_id))
}

pub spec fn State.has_member(self, club_id: Str, id: Str) -> Bool {
  @saved_member(club_id, id) is some(member) and member.role is not :former
}

pub spec fn State.has_guest(self, club_id: Str, id: Str) -> Bool {
  @guests.row((club_id, id)) is not none
}

// Whether this game is in the club's open season, and seats this player.
pub spec fn State.is_seated_now(self, club_id: Str, game_id: Str, player_id: Str) -> Bool {
  @saved_game(club_id, game_id) is some(game)
    and @saved_club(club_id)?.open_season == game.season
    and game.report.is_seated(player_id)
}

pub spec fn State.differs_only_in_games(self, earlier: State) -> Bool {
  identical(self, State { ..earlier, games: @games })
}

pub spec fn State.differs_only_in_seasons(self, earlier: State) -> Bool {
  identical(self, State { ..earlier, seasons: @seasons })
}

pub spec fn State.has_seen(self, club_id: Str, member_id: Str, game_id: Str) -> Bool {
  @seen_results.row((club_id, member_id, game_id))?.owner == club_id
}

// Each club's `open_season` exists and hasn't ended, and no other season is open.
pub spec fn State.has_one_open_season_each(self) -> Bool {
  every club_id: Text {
    every number: Int {
      @is_open(club_id, number) == (@saved_club(club_id)?.open_season == number)
    }
  }
}

pub spec fn State.is_open(self, club_id: Str, number: Int) -> Bool {
  @saved_season(club_id, number) is some(season) and season.ended_at is none
}

pub proof fn a_new_server_has_one_open_season_each() { claim State {}.has_one_open_season_each() }

// ## The store and its rules

pub const database = saved_state.Database<State>.new()

// Users sign in with an email address that they've shown is theirs. Their session is in a cookie.
pub const store_options: saved_state.Options = saved_state.Options {
  members: members.Options { token_transport: :cookie, names: :confirmed_emails },
}

pub State is saved_state.Stored {
  keeps_members = true
  keeps_jobs = true

  // This runs after every change, and nothing is saved if a rule is broken. Each `proved require`
  // has `stet prove` show that no mutation can break that rule, including any that's added later.
  fn rules(before: State, after: State, edit tx: saved_state.Tx) {
    // A new table won't compile until it's listed here, as a reminder to give it a rule.
    State {
      names,
      clubs: _,
      roster: _,
      guests: _,
      takeover_requests: _,
      seasons: _,
      games: _,
      seen_results: _,
    } = after

    user_id = copy tx.user_id

    // ## Accounts and clubs

    kept_accounts = tx.keeps_rule(
      "nobody names someone else's account",
      names.all_changes(before.names, (id, _, _) => id == user_id),
    )
    proved require kept_accounts

    kept_clubs = tx.keeps_rule(
      "only a host changes a club",
      rules.only_hosts_change_clubs(before, after, user_id),
    )
    proved require kept_clubs

    kept_roles = tx.keeps_rule(
      "only a host gives a role, or removes someone else",
      rules.only_hosts_give_roles(before, after, user_id),
    )
    proved require kept_roles

    kept_consent = tx.keeps_rule(
      "nobody enrolls or renames someone else",
      rules.people_speak_for_themselves(before, after, user_id),
    )
    proved require kept_consent

    kept_a_host =
      tx.keeps_rule("a club always has a host", rules.a_host_is_left(before, after, user_id))
    proved require kept_a_host

    kept_roster =
      tx.keeps_rule("a member's row is never removed", rules.members_are_remembered(before, after))
    proved require kept_roster

    // ## Guests

    kept_guests = tx.keeps_rule(
      "a member adds a guest, only a host renames one, and nobody removes one",
      rules.only_hosts_change_guests(before, after, user_id),
    )
    proved require kept_guests

    kept_requests = tx.keeps_rule(
      "only I ask to take over a guest, and only I or a host end my request",
      rules.people_make_their_own_requests(before, after, user_id),
    )
    proved require kept_requests

    kept_lapses =
      tx.keeps_rule("a request lapses when its member leaves", rules.requests_lapse(before, after))
    proved require kept_lapses

    kept_takeovers = tx.keeps_rule(
      "a guest is taken over once, by a member who asked, with another's approval as host",
      rules.takeovers_are_asked_and_approved(before, after, user_id, tx.now),
    )
    proved require kept_takeovers

    kept_handovers = tx.keeps_rule(
      "a takeover changes nothing in a game but who has the guest's seat",
      rules.takeovers_only_hand_seats_over(before, after),
    )
    proved require kept_handovers

    // ## Seasons

    kept_seasons = tx.keeps_rule(
      "only a host sets the cap or ends a season",
      rules.only_hosts_change_seasons(before, after, user_id),
    )
    proved require kept_seasons

    kept_champions =
      tx.keeps_rule("a guest is never a champion", rules.guests_are_never_champions(before, after))
    proved require kept_champions

    kept_cap_record = tx.keeps_rule(
      "every change of the cap is recorded",
      rules.cap_changes_are_recorded(before, after, user_id),
    )
    proved require kept_cap_record

    kept_fixes = tx.keeps_rule(
      "a fix is recorded in its host's name, and only the latest is undone",
      rules.fixes_are_recorded(before, after, user_id, tx.now),
    )
    proved require kept_fixes

    kept_history = tx.keeps_rule(
      "a season that has ended never changes",
      rules.ended_seasons_are_final(before, after),
    )
    proved require kept_history

    // `invariants` guards that a club has one open season, and here it's proved of every mutation.
    if not tx.skips_proof {
      proved require if before.has_one_open_season_each() { after.has_one_open_season_each() }
    }

    // ## Games

    kept_members = tx.keeps_rule(
      "only a club's members change its games",
      rules.only_members_change_games(before, after, user_id),
    )
    proved require kept_members

    kept_reporters = tx.keeps_rule(
      "a game is logged by someone who played, in their own name",
      rules.players_log_games(before, after, user_id),
    )
    proved require kept_reporters

    kept_players = tx.keeps_rule(
      "a game's players are from its club",
      rules.players_are_from_the_club(before, after),
    )
    proved require kept_players

    kept_witnesses = tx.keeps_rule(
      "a game's players aren't all guests, apart from its reporter",
      rules.games_seat_a_second_member(before, after),
    )
    proved require kept_witnesses

    kept_confirmers = tx.keeps_rule(
      "only someone who played, other than the reporter, confirms a game",
      rules.only_opponents_confirm(before, after, user_id),
    )
    proved require kept_confirmers

    kept_reports = tx.keeps_rule(
      "only its reporter corrects or withdraws a game, until it's confirmed",
      rules.only_reporters_correct(before, after, user_id),
    )
    proved require kept_reports

    kept_strikes = tx.keeps_rule(
      "only a host strikes a game out, in their own name, or restores it",
      rules.only_hosts_strike(before, after, user_id),
    )
    proved require kept_strikes

    // ## Objections

    kept_objections = tx.keeps_rule(
      "nobody writes or erases someone else's objection",
      rules.objections_are_their_authors(before, after, user_id),
    )
    proved require kept_objections

    kept_marks = tx.keeps_rule(
      "only a correction marks an objection",
      rules.only_corrections_mark_objections(before, after),
    )
    proved require kept_marks

    kept_objectors = tx.keeps_rule(
      "only someone who played, other than the reporter, objects, and only once",
      rules.only_opponents_object(before, after, user_id),
    )
    proved require kept_objectors

    // ## New results

    kept_seen_results = tx.keeps_rule(
      "nobody marks a result as seen for someone else, or unmarks one",
      rules.people_mark_their_own_results(before, after, user_id),
    )
    proved require kept_seen_results

    // ## Names, titles and reasons

    kept_new_names =
      tx.keeps_rule("a new name isn't blank", rules.new_names_are_visible(before, after))
    proved require kept_new_names

    kept_new_titles =
      tx.keeps_rule("a new title isn't blank", rules.new_titles_are_visible(before, after))
    proved require kept_new_titles

    kept_new_reasons =
      tx.keeps_rule("a new reason isn't blank", rules.new_reasons_are_visible(before, after))
    proved require kept_new_reasons
  }

  // This also runs after every change, and on all the rows that another build has saved.
  fn invariants(before: State, after: State, edit checks: saved_state.Checks) {
    kept_owners =
      checks.keeps_rule("a row's owner is its club", rules.rows_are_their_clubs(before, after))
    proved require kept_owners

    checks.guard_rule("a club has exactly one open season", rules.one_season_is_open(before, after))
    checks.guard_rule("no guest has a member's id", rules.guests_are_not_members(before, after))
  }
}
