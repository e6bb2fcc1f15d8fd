// The banner over the standings, with the season's name and its top three.
import avatar { Avatar }
import icons { Icon }
import ../../share/scoring { minutes_per_point }
import ../../src/standings { Standings }
import ./figures

pub view Podium(season: Standings) {
  <div class="felt banner">
    <div class="story">
      <p class="eyebrow">
        {season.season_name} if not season.is_open { " · final" }
      </p>
      <h1>{headline(season)}</h1>
      <p class="season-facts">
        "{season.game_count.with_noun("game", "games")} · {figures.length(season.minutes)} at the table · "
        "stakes capped at {season.cap} ({figures.length(season.cap * minutes_per_point)})"
      </p>
    </div>
    if not season.rows.is_empty() {
      <ol class="podium">
        for row in season.rows[..min(3, season.rows.size)] {
          <li>
            if row.rank == 1 { <Icon name={icons.crown}/> }
            <Avatar name={row.name} aria-hidden="true"/>
            <strong>{row.name}</strong>
            <span class="step step-{row.rank}">{figures.signed(row.tally.points)}</span>
          </li>
        }
      </ol>
    }
  </div>
}

fn headline(season: Standings) -> Text {
  [first, second, ..] = season.rows else {
    return if season.is_open { "The title is up for grabs" } else { "Nobody took the title" }
  }

  leaders = figures.names(season.rows.filter(row => row.rank == 1).map(row => copy row.name))
  lead = first.tally.points - second.tally.points
  match (season.is_open, lead > 0) {
    (true, true) => "{leaders} leads by {lead.with_noun("point", "points")}"
    (true, false) => "{leaders} share the lead"
    (false, true) => "{leaders} is the champion"
    (false, false) => "{leaders} share the title"
  }
}
