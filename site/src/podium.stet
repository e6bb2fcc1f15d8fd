// The banner over the standings, with the season's name and its top three members.
import avatar { Avatar }
import icons { Icon }
import ../../share/scoring { minutes_per_point }
import ../../src/standings { Standing, Standings }
import ./figures
import ./standing_rows

pub view Podium(season: Standings) {
  members = standing_rows.members(season)

  <div class="felt banner">
    <div class="story">
      <p class="eyebrow">
        {season.season_name} if not season.is_open { " · final" }
      </p>
      <h1>{headline(members, season.is_open)}</h1>
      <p class="season-facts">
        "{season.game_count.with_noun("game", "games")} · {figures.length(season.minutes)} at the table · "
        "stakes capped at {season.cap} ({figures.length(season.cap * minutes_per_point)})"
      </p>
    </div>
    if not members.is_empty() {
      <ol class="podium">
        for row in members[..min(3, members.size)] {
          rank = row.rank else continue
          <li>
            if rank == 1 { <Icon name={icons.crown}/> }
            <Avatar name={row.name} aria-hidden="true"/>
            <strong>{row.name}</strong>
            <span class="step step-{rank}">{figures.signed(row.tally.points)}</span>
          </li>
        }
      </ol>
    }
  </div>
}

fn headline(members: [Standing], is_open: Bool) -> Text {
  [first, second, ..] = members else {
    return if is_open { "The title is up for grabs" } else { "Nobody took the title" }
  }

  leaders = figures.names(members.filter(row => row.rank == 1).map(row => copy row.name))
  lead = first.tally.points - second.tally.points
  match (is_open, lead > 0) {
    (true, true) => "{leaders} leads by {lead.with_noun("point", "points")}"
    (true, false) => "{leaders} share the lead"
    (false, true) => "{leaders} is the champion"
    (false, false) => "{leaders} share the title"
  }
}
