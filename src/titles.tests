// Compares fixes with a plain model, on generated histories. There are few spellings, so that fixes
// often chain, join and clash.
import calls { Edit, Seen }
import time
import server/backend { fake_user, Tx }
import ../share/scoring { Seat }
import ./bare_club { acting_as, noon }
import ./fixes
import ./games
import ./players
import ./reporting { Basis, Report }
import ./state { State }
import ./verdicts

// Only the warning about duplicates goes by how a title reads.
table Spelling | typed: Str     | board_game: Str | reading: Str {
  azul         | "Azul"         | "azul"          | "azul"
  azul_shouted | "AZUL"         | "azul"          | "azul"
  brass        | "Brass"        | "brass"         | "brass"
  lost_cities  | "Lost Cities"  | "lost cities"   | "lost cities"
  lost_spaced  | "Lost  Cities" | "lost  cities"  | "lost cities"
}

type Fate = counted | waiting | struck

// A fix is made from the card of one of the games so far.
type Step = log(Spelling, Fate) | fix(card: u8, to: Spelling) | undo | end_season

type History = List<Step> where it.size <= 16

// Where each spelling has been sent, in the order of `Spelling.all`.
data Signposts { to: List<Spelling> = Spelling.all.map(it => it) }

fn Signposts.follow(self, spelling: Spelling) -> Spelling { @to[Int(spelling)] }

data Played { id: Text, season: Int, spelling: Spelling, fate: Fate }

// `undone_to` has the signposts from before each fix, and `ended` those that each season ended
// with.
data Model {
  games: List<Played> = [],
  now: Signposts = Signposts {},
  undone_to: List<Signposts> = [],
  ended: List<Signposts> = [],
}

fn Model.open_season(self) -> Int { @ended.size + 1 }
fn Model.signposts(self, season: Int) -> Signposts { @ended.get(season - 1) else @now }

// The real club, beside its model. Ann hosts it, and wins a point from Bo in every game.
data Trial { db: State, club_id: Text, ann: Tx, bo: Tx, model: Model = Model {} }

fn Trial.new() -> Trial {
  var db = State(), ann = acting_as("ann"), bo = acting_as("bo")
  club_id = bare_club.start(edit db, edit ann, ["bo"])
  Trial { db, club_id, ann, bo }
}

fn Trial.log(edit self, spelling: Spelling, fate: Fate) {
  seats: List<Seat> = [Seat { player_id: "ann", place: 1 }, Seat { player_id: "bo", place: 2 }]
  report = Report { title: spelling.typed, played_on: time.date(noon()), minutes: 15, seats }
  (id, seen) = (reporting.log(edit @db, edit @ann, @club_id, report), Seen.of(Basis { report }))
  if fate is :counted { verdicts.confirm(edit @db, edit @bo, @club_id, id, seen) }
  if fate is :struck {
    verdicts.strike(edit @db, edit @ann, @club_id, id, seen, "Wrong")
  }

  @model.games.push(Played { id, season: @model.open_season(), spelling, fate })
}

fn Trial.fix(edit self, game: Played, to: Spelling) {
  (from, sent_to) = (@model.now.follow(game.spelling), @model.now.follow(to))
  change = Edit<Title>.of(from.typed, to.typed)
  if sent_to.board_game != to.board_game {
    expect fixes.add(edit @db, edit @ann, @club_id, game.id, change) fails calls.CallError(e)
      and e.message.contains("“{sent_to.typed}”")
    return
  }

  _ = fixes.add(edit @db, edit @ann, @club_id, game.id, change)
  @model.undone_to.push(@model.now)
  for edit title in @model.now.to {
    if title.board_game == from.board_game or title.board_game == to.board_game { title = to }
  }
}

fn Trial.follow(edit self, step: Step) {
  match step {
    :log(spelling, fate) => @log(spelling, fate)
    :fix(card, to) => @fix(copy @model.games[Int(card) % @model.games.size], to)
    :undo => if @model.undone_to.pop() is some(earlier) {
      latest = fixes.list(fake_user("ann"), @db, @club_id, 1).fixes[0].renaming
      fixes.undo(edit @db, edit @ann, @club_id, Seen.of(latest))
      @model.now = earlier
    }
    :end_season => {
      bare_club.end_season(edit @db, edit @ann, @club_id)
      @model.ended.push(@model.now)
    }
  }
}

fn Trial.compare_card(self, game: Played) {
  signposts = @model.signposts(game.season)
  title = signposts.follow(game.spelling)
  card = games.one(fake_user("ann"), @db, @club_id, game.id)
  expect card.title == title.typed and card.title_to_fix == @model.now.follow(game.spelling).typed
  expect card.logged_as
    == if title == game.spelling { none } else { some(Text(game.spelling.typed)) }

  alike = @model.games.count(
    it => it.fate is not :struck and signposts.follow(it.spelling).reading == title.reading
  )
  expect card.may_be_duplicate == (game.fate is :waiting and alike > 1)
}

fn Trial.compare_record(self, season: Int) {
  won = @model.games
    .filter(game => game.season == season and game.fate is :counted)
    .map(game => @model.signposts(season).follow(game.spelling).board_game)
  record = players.profile(fake_user("bo"), @db, @club_id, "ann", season).record else {
    expect won.is_empty()
    return
  }

  expect record.standing.tally.points == won.size
  for it in record.titles {
    expect it.tally.points == won.count(board_game => board_game == it.title.lower_ascii())
  }

  expect record.titles.sum(it => it.tally.points) == won.size
}

fn Trial.compare_suggestions(self) {
  recent = @model.games.filter(game => game.season >= @model.open_season() - 1)
  expected = Set.of(recent.map(game => Text(@model.now.follow(game.spelling).board_game)))
  shelf = games.shelf(fake_user("bo"), @db, @club_id)
  expect shelf.games.map(it => it.title.lower_ascii()).sorted() == expected.into_list().sorted()
}

test "cards, records, suggestions and duplicates agree with a plain model" (history: History) {
  var trial = Trial()
  trial.log(:lost_cities, :waiting)
  for step in history {
    trial.follow(step)
    for game in trial.model.games { trial.compare_card(game) }
    for season in 1..=trial.model.open_season() { trial.compare_record(season) }
    trial.compare_suggestions()
  }
}
