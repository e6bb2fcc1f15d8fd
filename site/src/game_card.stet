// One game, with its finishing order, its points and what has been said about it.
import locale
import ../../share/scoring
import ../../src/games { GameView, ObjectionNote }
import ./figures { PlayerName, Points, Rank }
import ./game_buttons { GameButtons }

pub view GameCards(club_id: Str, shown: [GameView]) {
  <div class="cards">
    for game in shown { <GameCard club_id={club_id} game={game}/> }
  </div>
}

pub view GameCard(club_id: Str, game: GameView) {
  <article class="card game {game.status.name}">
    <header>
      <div>
        <h3><a href="/clubs/{club_id}/games/{game.id}">{game.title}</a></h3>
        if game.logged_as is some(typed) {
          <p class="muted logged-as">"Logged as “{typed}”"</p>
        }
        <p class="muted facts">{facts(game)}</p>
      </div>
      match game.status {
        :waiting if game.is_season_open => <span class="badge warning">"Waiting"</span>
        :waiting => <span class="badge">"Never confirmed"</span>
        :struck => <span class="badge danger">"Struck out"</span>
        :counted => {}
      }
    </header>
    <ol class="finishers">
      for player in game.finishers {
        <li>
          <Rank
            of={player.rank}
            may_have_medal={game.finishers.any(it => it.place > player.place)}
          />
          <span class="name"><PlayerName name={player.name} is_guest={player.is_guest}/></span>
          <Points of={player.points}/>
        </li>
      }
    </ol>
    <Remarks game={game}/>
    <footer>
      <p class="muted signatures">
        "Logged by {game.reporter}"
        if game.confirmer is some(confirmer) { ", confirmed by {confirmer}" }
      </p>
      <GameButtons club_id={club_id} game={game}/>
    </footer>
  </article>
}

fn facts(game: GameView) -> Text {
  report = game.report
  stake = if game.stake < scoring.uncapped_stake(report.minutes) { "capped at" } else { "stake" }
  "{locale.date(report.played_on)} · {figures.length(report.minutes)} · {stake} {game.stake}"
}

view Remarks(game: GameView) {
  if game.may_be_duplicate {
    <p class="remark">
      "Another game on this day has the same title and result. Was it logged twice?"
    </p>
  }
  for objection in game.objections key objection.author {
    <p class="remark"><strong>"{lead_in(objection)}: "</strong>{objection.reason}</p>
  }
  if game.strike is some(strike) {
    <p class="remark"><strong>"{strike.author} struck it out: "</strong>{strike.reason}</p>
  }
}

pub fn lead_in(objection: ObjectionNote) -> Text {
  if objection.is_marked {
    return "{objection.author} objected before the last correction"
  }

  "{objection.author} objects"
}
