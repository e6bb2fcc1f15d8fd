// A club's first screen: who leads, the full table, and what's waiting for this member.
import ../../src/games
import ../../src/standings
import ../../src/takeovers
import ./club_layout { ClubLayout }
import ./game_card { GameCards }
import ./podium { Podium }
import ./race_chart { RaceChart }
import ./season_picker { SeasonPicker }
import ./standings_table { StandingsTable }
import ./takeover_requests { TakeoverRequests }

view StandingsScreen(club_id: Text, edit season: Int? = none) at "/clubs/{club_id}" in ClubLayout {
  live shown = await Server.standings.of_season(club_id, @season)
  live to_do = await Server.games.to_do(club_id)
  live requests = await Server.takeovers.requests(club_id)

  <title>"{@shown.season_name} standings"</title>
  <Podium season={@shown}/>
  if @shown.is_open and not @requests.is_empty() {
    <TakeoverRequests club_id={club_id} requests={@requests}/>
  }
  if @shown.is_open and not @to_do.games.is_empty() {
    <section>
      <h2>"Waiting for you"</h2>
      <GameCards club_id={club_id} shown={@to_do.games}/>
      if @to_do.more_count > 0 {
        <p>
          <a href="/clubs/{club_id}/games?show=waiting">
            "{@to_do.more_count.with_noun("more game is", "more games are")} waiting for you"
          </a>
        </p>
      }
    </section>
  }
  <section>
    <header>
      <h2>"Standings"</h2>
      <SeasonPicker club_id={club_id} season={edit @season}/>
      if @shown.is_open {
        <a class="button primary" href="/clubs/{club_id}/log">"Log a game"</a>
      }
    </header>
    if @shown.is_open and @to_do.new_result_count > 0 {
      <p class="alert warning">
        <a href="/clubs/{club_id}/games?show=new">
          "You have {@to_do.new_result_count.with_noun("new result", "new results")}"
        </a>
      </p>
    }
    if @shown.rows.is_empty() {
      <p class="empty">
        "No game has counted in this season. One counts once it has been logged, and confirmed by another of its players."
      </p>
    } else {
      <StandingsTable club_id={club_id} season={@shown}/>
      <p class="muted narrow-only swipe-hint">
        <small>"Swipe the table sideways for more, or tap a name."</small>
      </p>
    }
    if @shown.is_open and @shown.disputed_count > 0 {
      <p class="alert warning">
        <a href="/clubs/{club_id}/games?show=disputed">
          "{@shown.disputed_count.with_noun("game is", "games are")} disputed"
        </a>
      </p>
    }
  </section>
  if not @shown.rows.is_empty() {
    <section><h2>"The race"</h2><RaceChart season={@shown}/></section>
  }
  <HowItWorks cap={@shown.cap}/>
}

view HowItWorks(cap: Int) {
  <section>
    <h2>"How it's scored"</h2>
    <div class="columns muted">
      <p>
        <strong>"Points. "</strong>
        "You stake a point per quarter hour against each opponent, up to the cap of {cap}. You win it from those you beat, and lose it to those ahead. A tie exchanges nothing."
      </p>
      <p>
        <strong>"Expected wins. "</strong>
        "By luck alone you'd win half of your two-player games, and a fifth of those with five. Players who tie for first share the win."
      </p>
      <p>
        <strong>"Best and worst. "</strong>
        "These are the board games at which you've won and lost the most points this season."
      </p>
    </div>
  </section>
}
