// The standings, which can be sorted by any figure.
import avatar { Avatar }
import fields
import extra/data_table { column }
import ../../src/standings { Standing, Standings, TitleTally }
import ./figures { GuestBadge, Points, Rank, Surplus }
import ./standing_rows

data Row {
  id: Text,
  name: Text,
  is_guest: Bool,
  points: Int,
  games: Int,
  wins: Int,
  expected: Int,
  surplus: Int,
}

Row is fields.Fields

fn Row.new(standing: Standing) -> Row {
  tally = standing.tally
  Row {
    id: standing.id,
    name: standing.name,
    is_guest: standing_rows.is_guest(standing),
    points: tally.points,
    games: tally.games,
    wins: tally.win_parts,
    expected: tally.expected_parts,
    surplus: tally.win_parts - tally.expected_parts,
  }
}

pub view StandingsTable(club_id: Str, season: Standings) {
  live columns = [
    column("name", "Player"),
    column("points", "Points"),
    column("surplus", "vs expected"),  // A phone only has room for the columns up to here.
    column("wins", "Wins"),
    column("expected", "Expected"),
    column("games", "Played"),
    column("best", "Best game", cell_class: "wrap", has_data: false),
    column("worst", "Worst game", cell_class: "wrap", has_data: false),
  ]
  live table = data_table.table(season.rows.map(it => Row(it)), row => row.id, @columns)

  // The guests stay below the members, whichever column the table is sorted by.
  live in_order = @table.matching_rows().sorted_by(row => row.is_guest)

  <data_table.Table table={@table} label="Standings" cards={false} class="standings pin-first">
    view body() {
      for at, record in @in_order[@table.offset..][..@table.page.size] key record.id {
        shown = data_table.Row { id: record.id, label: record.name, record }
        <data_table.TableRow table={@table} index={at} row={shown}>
          view cell(row, field) {
            standing = season.rows.first_where(it => it.id == row.id) else return
            match field {
              "name" => {
                <span class="player">
                  if standing.rank is some(rank) {
                    <Rank of={rank}/>
                  } else {
                    <span class="rank"></span>
                  }
                  <Avatar name={standing.name} class="wide-only" aria-hidden="true"/>
                  <span class="who">
                    <a href="/clubs/{club_id}/players/{row.id}?season={season.number}">
                      {standing.name}
                    </a>
                    if row.is_guest { <GuestBadge/> }
                  </span>
                </span>
              }
              "points" => <Points of={row.points}/>
              "wins" => "{figures.wins(row.wins)}"
              "expected" => "{figures.wins(row.expected)}"
              "surplus" => <Surplus parts={row.surplus}/>
              "best" => <TitleCell title={standing.best}/>
              "worst" => <TitleCell title={standing.worst}/>
              else => "{@table.cell_text(row, field)}"
            }
          }
        </data_table.TableRow>
      }
    }
  </data_table.Table>
  if @table.page_count > 1 { <data_table.Footer table={@table}/> }
}

view TitleCell(title: TitleTally?) {
  if title is some(known) {
    <span>"{known.title} " <small class="muted">{figures.signed(known.tally.points)}</small></span>
  } else {
    <span class="muted">"—"</span>
  }
}
