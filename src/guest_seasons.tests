// Compares guests and takeovers with a plain model, on generated histories. There are few people,
// so that requests and tables often clash.
import calls { Seen }
import time
import server/backend { fake_user, Tx }
import ../share/scoring { Seat }
import ./bare_club { acting_as, noon }
import ./guests
import ./reporting { Basis, Report }
import ./roster
import ./seasons
import ./standings
import ./state { State }
import ./takeovers { Proposal }
import ./verdicts

// Ann hosts the club, and logs every game. Bo and Cy are its players.
type Member = ann | bo | cy
type Opponent = bo | cy
type Guest = flo | gus
type Fate = counted | waiting | struck
type Guests = List<Guest> where it.size <= 2

// The guests finish first, then the opponent, and then Ann. Every game stakes one point.
type Step =
  | play(Guests, Opponent, Fate)
  | ask(Member, Guest)
  | withdraw(Member, Guest)
  | approve(Member, Guest)
  | ask_and_approve(Opponent, Guest)
  | rejoin(Opponent)
  | end_season

type History = List<Step> where it.size <= 16

data Played { season: Int, order: List<Text>, is_counted: Bool }

data Model {
  season: Int = 1,
  games: List<Played> = [],
  requests: List<(Text, Text)> = [],
  taken: List<Text> = [],
}

fn Model.points(self, season: Int, name: Str) -> Int? {
  own = @games.filter(game => game.season == season and game.is_counted and game.order.has(name))
  if own.is_empty() { return none }
  own.sum(game => game.order.size - 1 - 2 * (game.order.find(name) else never))
}

fn Model.have_met(self, member: Str, guest: Str) -> Bool {
  @games.any(game => game.season == @season and game.order.has(member) and game.order.has(guest))
}

// The real club, beside its model.
data Trial { db: State, club_id: Text, host: Tx, ids: Map<Text, Text>, model: Model = Model {} }

fn Trial.new() -> Trial {
  var db = State()
  var host = acting_as("ann")
  var ids = Map.of(Member.all, it => (Text(it.name), Text(it.name)))
  club_id = bare_club.start(edit db, edit host, Opponent.all.map(it => it.name))
  for guest in Guest.all {
    ids[guest.name] = guests.add(edit db, edit host, club_id, guest.name)
  }

  Trial { db, club_id, host, ids }
}

fn Trial.id(self, name: Str) -> Text { @ids.get(name) else never }

fn Trial.play(edit self, seated: [Guest], opponent: Str, fate: Fate) {
  order = Set.of(seated.map(guest => Text(guest.name))).into_list() + [Text(opponent), "ann"]
  seats = List.filled_by(order.size, at => Seat { player_id: @id(order[at]), place: at + 1 })
  report = Report { title: "Nim", played_on: time.date(noon()), minutes: 15, seats }
  if order.any(name => @model.taken.has(name)) {
    expect reporting.log(edit @db, edit @host, @club_id, report) fails _
    return
  }

  var tx = acting_as(opponent)
  (id, seen) = (reporting.log(edit @db, edit @host, @club_id, report), Seen.of(Basis { report }))
  if fate is not :waiting { verdicts.confirm(edit @db, edit tx, @club_id, id, seen) }
  if fate is :struck {
    verdicts.strike(edit @db, edit @host, @club_id, id, seen, "Wrong")
  }

  @model.games.push(Played { season: @model.season, order, is_counted: fate is :counted })
}

fn Trial.ask(edit self, member: Text, guest: Text) {
  var tx = acting_as(member)
  (guest_id, is_refused) = (@id(guest), @model.taken.has(guest) or @model.have_met(member, guest))
  expect (takeovers.ask(edit @db, edit tx, @club_id, guest_id) fails _) == is_refused
  if not is_refused and not @model.requests.has((member, guest)) {
    @model.requests.push((member, guest))
  }
}

fn Trial.withdraw(edit self, member: Text, guest: Text) {
  var tx = acting_as(member)
  (guest_id, is_refused) = (@id(guest), not @model.requests.has((member, guest)))
  expect (takeovers.withdraw(edit @db, edit tx, @club_id, guest_id) fails _) == is_refused
  @model.requests.retain(request => request != (member, guest))
}

fn Trial.approve(edit self, member: Text, guest: Text) {
  season = @model.season
  seen = Seen.of(Proposal {
    member_id: member,
    guest_id: @id(guest),
    season,
    games: @model.games.count(it => it.season == season and it.is_counted and it.order.has(guest)),
    points: @model.points(season, guest) else 0,
  })

  is_refused =
    member == "ann" or not @model.requests.has((member, guest)) or @model.have_met(member, guest)
  expect (takeovers.approve(edit @db, edit @host, @club_id, seen) fails _) == is_refused
  if is_refused { return }
  for edit game in @model.games {
    if game.season == season and game.order.find(guest) is some(at) { game.order[at] = member }
  }

  @model.requests.retain(request => request.1 != guest)
  @model.taken.push(guest)
}

fn Trial.follow(edit self, step: Step) {
  match step {
    :play(seated, opponent, fate) => @play(seated, opponent.name, fate)
    :ask(member, guest) => @ask(member.name, guest.name)
    :withdraw(member, guest) => @withdraw(member.name, guest.name)
    :approve(member, guest) => @approve(member.name, guest.name)
    :ask_and_approve(member, guest) => {
      @ask(member.name, guest.name)
      @approve(member.name, guest.name)
    }
    :rejoin(member) => {
      var tx = acting_as(member.name)
      roster.leave(edit @db, edit tx, @club_id)
      bare_club.join(edit @db, @club_id, member.name)
      @model.requests.retain(request => request.0 != member.name)
    }
    :end_season => {
      bare_club.end_season(edit @db, edit @host, @club_id)
      @model.season += 1
    }
  }
}

fn Trial.compare(self) {
  ann = fake_user("ann")
  requests =
    takeovers.requests(ann, @db, @club_id).map(it => (copy it.member_name, copy it.guest_name))
  expect requests.sorted() == @model.requests.sorted()
  for season in seasons.list(ann, @db, @club_id) {
    rows = standings.of_season(ann, @db, @club_id, season.number).rows
    for name, id in @ids {
      expect rows.first_where(row => row.id == id)?.tally.points
        == @model.points(season.number, name)
    }

    if season.ended_at is none { continue }
    members = Member.all.map(it => Text(it.name))
    most = members.filter_map(name => @model.points(season.number, name)).max()
    expect season.champions
      == members.filter(name => most is not none and @model.points(season.number, name) == most)
  }
}

test "requests, takeovers, totals and champions agree with a plain model" (history: History) {
  var trial = Trial()
  for step in history {
    trial.follow(step)
    trial.compare()
  }
}
