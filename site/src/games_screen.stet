// A season's games, newest first.
import calls
import extra/data_table/pagination { Pagination }
import widgets/tabs
import ../../src/games { Filter, GameView }
import ../../src/new_results
import ./club_layout { ClubLayout }
import ./game_card { GameCards }
import ./season_picker { SeasonPicker }

table label_of(filter: Filter) -> Str {
  :everything => "All"
  :mine       => "Mine"
  :new        => "New"
  :waiting    => "Unconfirmed"
  :disputed   => "Disputed"
}

view GamesScreen(
  club_id: Text,
  edit season: Int? = none,
  edit show: Filter = :everything,
  edit search: Text = "",
  edit page: Int = 1,
) at "/clubs/{club_id}/games" in ClubLayout {
  live found = await Server.games.list(club_id, @season, @show, @search, @page)

  <title>"Games"</title>
  <header>
    <h1>"Games"</h1>
    <a class="button" href="/clubs/{club_id}/fixes">"Spelling fixes"</a>
    <SeasonPicker club_id={club_id} season={edit @season}/>
  </header>
  <div class="row">
    <tabs.Tabs
      id="games"
      aria-label="Which games"
      items={Filter.all}
      selected={@show}
      on.select={
        @show = value
        @page = 1
      }
    >
      view label(filter) { {label_of(filter)} }
    </tabs.Tabs>
    <input
      class="end search"
      type="search"
      aria-label="Search by title"
      placeholder="Search by title"
      value={edit @search}
      on.input={@page = 1}
    />
  </div>
  <tabs.Panel id="games" class="stack">
    if @found.games.is_empty() { <p class="empty">"There are no games to show here."</p> }
    <GameCards club_id={club_id} shown={@found.games}/>
    if @show is :new and not @found.games.is_empty() {
      <MarkSeenButton club_id={club_id} shown={@found.games}/>
    }
    if @found.page_count > 1 {
      <Pagination page={@found.page} page_count={@found.page_count} on.change={@page = value}/>
    }
  </tabs.Panel>
}

view MarkSeenButton(club_id: Str, shown: [GameView]) {
  // A result may have arrived out of sight, so a press after that is stopped once.
  live decision = calls.deciding_on(shown.map(game => copy game.id))

  <div class="row">
    <button class="primary" on.click={await Server.new_results.mark_seen(club_id, @decision.seen)}>
      "Mark {shown.size.with_noun("result", "results")} as seen"
    </button>
  </div>
}
