// One game, and what each player won from each of the others.
import fields
import extra/data_table
import ../../share/scoring
import ../../src/games { Finisher, GameView }
import ./club_layout { ClubLayout }
import ./figures { Points }
import ./game_card { GameCard }

view GameScreen(club_id: Text, id: Text) at "/clubs/{club_id}/games/{id}" in ClubLayout {
  live game = await Server.games.one(club_id, id)

  <title>{@game.title}</title>
  <header><hgroup><h1>{@game.title}</h1><p>{outlook(@game)}</p></hgroup></header>
  <div class="columns">
    <GameCard club_id={club_id} game={@game}/>
    <div class="wide card stack">
      <h2>"Who won what from whom"</h2>
      <Exchanges game={@game}/>
      <p class="muted">
        "Each pair staked {@game.stake.with_noun("point", "points")}. Players who tie exchange nothing, and the totals add up to zero."
      </p>
    </div>
  </div>
}

fn outlook(game: GameView) -> Text {
  match game.status {
    :counted => "This game counts in the standings."
    :struck => "This game was struck out, so it doesn't count."
    :waiting if game.is_season_open =>
      "This game will count once a player other than {game.reporter} confirms it."
    :waiting => "Its season ended before this game was confirmed, so it doesn't count."
  }
}

data Row { id: Text, name: Text, place: scoring.Place, total: Int }

Row is fields.Fields

view Exchanges(game: GameView) {
  live rows = game.finishers.map(it => Row {
    id: it.id,
    name: figures.labeled(it.name, it.is_guest),
    place: it.place,
    total: it.points,
  })

  live table = data_table.table(@rows, row => row.id, columns(game.finishers))

  <data_table.Table table={@table} label="Who won what from whom" cards={false} class="pin-first">
    view cell(row, field) {
      if field == "name" {
        {row.name}
      } else if field == "total" {
        <Points of={row.total}/>
      } else if field != row.id
          and game.finishers.first_where(it => it.id == field) is some(opponent) {
        {figures.signed(scoring.exchange(game.stake, row.place, opponent.place))}
      } else {
        <span class="muted">"·"</span>
      }
    }
  </data_table.Table>
  if @table.page_count > 1 { <data_table.Footer table={@table}/> }
}

// An opponent's column is named by their id.
fn columns(players: [Finisher]) -> List<data_table.Column> {
  var all: List<data_table.Column> = [data_table.column("name", "Player", sortable: false)]
  for player in players {
    name = figures.labeled(player.name, player.is_guest)
    all.push(data_table.column(player.id, "vs {name}", numeric: true, has_data: false))
  }

  all.push(data_table.column("total", "Total", sortable: false))
  all
}
