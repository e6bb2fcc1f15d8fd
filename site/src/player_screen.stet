// One player's season: their best and worst games, and how they do against each opponent.
import fields
import locale
import extra/data_table { column }
import ../../src/players { Outcome, Record, Rivalry }
import ../../src/standings { Standing, TitleTally }
import ./club_layout { ClubLayout }
import ./figures { PlayerName, Points, Surplus }
import ./season_picker { SeasonPicker }

view PlayerScreen(
  club_id: Text,
  id: Text,
  edit season: Int? = none,
) at "/clubs/{club_id}/players/{id}" in ClubLayout {
  live profile = await Server.players.profile(club_id, id, @season)
  live name = figures.labeled(@profile.name, @profile.is_guest)

  <title>{@name}</title>
  <header>
    <hgroup><h1>{@name}</h1><p>{@profile.season_name}</p></hgroup>
    <SeasonPicker club_id={club_id} season={edit @season}/>
  </header>
  if @profile.record is some(record) {
    <Totals standing={record.standing}/>
    <Highlights club_id={club_id} record={record}/>
    <div class="columns" style.--column-width="22rem">
      <section><h2>"Game by game"</h2><TitlesTable titles={record.titles}/></section>
      <section><h2>"Head to head"</h2><RivalsTable rivalries={record.rivalries}/></section>
    </div>
  } else {
    <p class="empty">"{@name} has no counted games in this season."</p>
  }
}

view Totals(standing: Standing) {
  tally = standing.tally

  <dl class="stats">
    <div>
      <dt>"Rank"</dt>
      <dd>
        if standing.rank is some(rank) { "{rank}" } else { "Unranked" }
      </dd>
    </div>
    <div>
      <dt>"Points"</dt>
      <dd><Points of={tally.points}/></dd>
      <dd>"from {tally.games.with_noun("game", "games")}"</dd>
    </div>
    <div>
      <dt>"Wins"</dt>
      <dd>{figures.wins(tally.win_parts)}</dd>
      <dd>"{figures.wins(tally.expected_parts)} expected"</dd>
    </div>
    <div>
      <dt>"Wins vs expected"</dt><dd><Surplus parts={tally.win_parts - tally.expected_parts}/></dd>
    </div>
  </dl>
}

view Highlights(club_id: Str, record: Record) {
  <div class="highlights">
    <TitleHighlight label="Best game" title={record.standing.best} class="good"/>
    <TitleHighlight label="Worst game" title={record.standing.worst} class="bad"/>
    <PlayHighlight label="Biggest win" club_id={club_id} outcome={record.biggest_win} class="good"/>
    <PlayHighlight
      label="Biggest loss"
      club_id={club_id}
      outcome={record.biggest_loss}
      class="bad"
    />
  </div>
}

view TitleHighlight(label: Str, title: TitleTally?, ...div) {
  known = title else return
  <div ...>
    <small>{label}</small>
    <h2>{known.title}</h2>
    <p><Points of={known.tally.points}/>" from {known.tally.games.with_noun("play", "plays")}"</p>
  </div>
}

view PlayHighlight(label: Str, club_id: Str, outcome: Outcome?, ...div) {
  known = outcome else return
  <div ...>
    <small>{label}</small>
    <h2>{known.title}</h2>
    <p>
      <Points of={known.points}/>
      " on "
      <a href="/clubs/{club_id}/games/{known.game_id}">
        {locale.date(known.played_on, :month_and_day)}
      </a>
    </p>
  </div>
}

data TitleRow { title: Text, games: Int, surplus: Int, points: Int }

TitleRow is fields.Fields

fn TitleRow.new(title: TitleTally) -> TitleRow {
  tally = title.tally
  TitleRow {
    title: title.title,
    games: tally.games,
    surplus: tally.win_parts - tally.expected_parts,
    points: tally.points,
  }
}

view TitlesTable(titles: List<TitleTally>) {
  live columns = [
    column("title", "Game", cell_class: "wrap"),
    column("points", "Points"),
    column("games", "Played"),
    column("surplus", "vs expected"),
  ]
  live table = data_table.table(titles.map(it => TitleRow(it)), row => row.title, @columns)

  <data_table.Table table={@table} label="Game by game" cards={false} class="titles">
    view cell(row, field) {
      match field {
        "surplus" => <Surplus parts={row.surplus}/>
        "points" => <Points of={row.points}/>
        else => "{@table.cell_text(row, field)}"
      }
    }
  </data_table.Table>
  if @table.page_count > 1 { <data_table.Footer table={@table}/> }
}

view RivalsTable(rivalries: List<Rivalry>) {
  live columns = [
    column("name", "Against"), column("ahead", "Won"), column("tied", "Tied"),
    column("behind", "Lost"), column("points", "Points"),
  ]
  live table = data_table.table(rivalries, row => row.id, @columns)

  <data_table.Table table={@table} label="Head to head" cards={false} class="rivals">
    view cell(row, field) {
      match field {
        "name" => <PlayerName name={row.name} is_guest={row.is_guest}/>
        "points" => <Points of={row.points}/>
        else => "{@table.cell_text(row, field)}"
      }
    }
  </data_table.Table>
  if @table.page_count > 1 { <data_table.Footer table={@table}/> }
}
