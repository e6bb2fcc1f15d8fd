// Compares the figures that aren't proved with a plain model, on generated seasons. There are few
// players, titles and days, so that totals often tie.
import time
import ../share/scoring { Minutes }
import ./game { Objection, Remark }
import ./ledger { Ledger }
import ./standings { Standing, Standings }
import ./state { Guest, Member, Season }
import ./titles { Titles }

table Spelling | typed: Str | board_game: Str {
  azul         | "Azul"     | "azul"
  azul_shouted | " AZUL "   | "azul"
  brass        | "brass"    | "brass"
  catan        | "Catan"    | "catan"
}

type OneToThree = Int where 1 <= it <= 3
type Extras = List<OneToThree> where it.size <= 2
type Fate = counted | disputed | waiting | struck

// Ann and Bo always play, and the extras are Cy and Di.
data Play {
  spelling: Spelling,
  day: OneToThree,
  minutes: Minutes,
  ann: OneToThree,
  bo: OneToThree,
  extras: Extras,
  fate: Fate,
}

type Plays = List<Play> where it.size <= 12

const everyone: List<Text> = ["ann", "bo", "cy", "di"]

fn Play.places(self) -> List<OneToThree> { [@ann, @bo] + @extras }
fn Play.date(self) -> time.Date { time.Date.parse("2027-02-0{@day}") else never }

fn Play.game(self) -> Game {
  places = @places()
  seats = List.filled_by(places.size, at => Seat { player_id: everyone[at], place: places[at] })
  remark = Remark { author_id: "bo", reason: "Wrong" }
  Game {
    season: 1,
    reporter_id: "ann",
    report: Report { title: @spelling.typed, played_on: @date(), minutes: @minutes, seats },
    confirmer_id: if @fate is :waiting { none } else { some("bo") },
    objections: if @fate is :disputed {
      [Objection { author_id: "bo", reason: "Wrong" }]
    } else {
      []
    },
    strike: if @fate is :struck { some(remark) } else { none },
  }
}

fn ledger_of(plays: [Play], cap: Stake, guest_ids: [Text] = []) -> Ledger {
  in_order = plays.sorted_by(play => play.day)
  Ledger {
    number: 1,
    season: Season { name: "Spring", cap, started_at: Moment.epoch() },
    roster: Map.of(
      everyone.filter(id => not guest_ids.has(id)),
      id => (copy id, Member { name: id, role: :player }),
    ),
    guests: Map.of(guest_ids, id => (copy id, Guest { name: id })),
    titles: Titles([]),
    open_titles: Titles([]),
    entries: List.filled_by(plays.size, at => Entry {
      id: "{at}",
      title: in_order[at].spelling.typed,
      game: in_order[at].game(),
    }),
  }
}

fn Play.winnings(self, cap: Stake, id: Str) -> Int {
  mine = copy @places().get(everyone.find(id) else never) else return 0
  stake = ((2 * @minutes + 15) / 30).clamp(1, cap)
  @places().sum(theirs => stake * (theirs - mine).clamp(-1, 1))
}

test "best and worst games, and the race by night, agree with a plain model" (
  plays: Plays,
  cap: Stake,
) {
  table = Standings(ledger_of(plays, cap))
  counted = plays.filter(play => play.fate is :counted | :disputed)
  expect table.days == Set.of(counted.map(play => play.date())).into_list().sorted()
  expect table.minutes == counted.sum(play => Int(play.minutes))
  expect table.disputed_count == plays.count(play => play.fate is :disputed)
  for row in table.rows {
    expect row.running_totals == table.days.map(day => {
      counted.filter(play => play.date() <= day).sum(play => play.winnings(cap, row.id))
    })

    var best: (Text, Int) = ("", 0), worst: (Text, Int) = ("", 0)
    for title in ["azul", "brass", "catan"] {
      total = counted
        .filter(play => play.spelling.board_game == title)
        .sum(play => play.winnings(cap, row.id))
      if total > best.1 { best = (title, total) }
      if total < worst.1 { worst = (title, total) }
    }

    expect summary(row.best) == best and summary(row.worst) == worst
  }
}

test "guests have the figures that members would, but no rank, title or line in the race" (
  plays: Plays,
  cap: Stake,
) {
  guest_ids = everyone[each(2, 3)..]
  (plain, ledger) = (Standings(ledger_of(plays, cap)).rows, ledger_of(plays, cap, guest_ids))
  members = plain.filter(row => not guest_ids.has(row.id))
  ranked = members.map(row => Standing {
    ..row,
    rank: 1 + members.count(it => it.tally.points > row.tally.points),
  })

  unranked = plain
    .filter(row => guest_ids.has(row.id))
    .map(row => Standing { ..row, rank: none, running_totals: [] })
  expect Standings(ledger).rows == ranked + unranked
  expect standings.champion_ids(ledger)
    == ranked.filter(row => row.rank == 1).map(row => copy row.id)
}

fn summary(named: TitleTally?) -> (Text, Int) {
  it = named else return ("", 0)
  (it.title.lower_ascii(), it.tally.points)
}
