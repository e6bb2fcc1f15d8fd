// Each member's total, night by night.
import locale
import ../../src/standings { Standing, Standings }
import ./figures
import ./standing_rows

// race_chart.css has this many colors. Any further lines are dashed.
const color_count = 8

pub view RaceChart(season: Standings) {
  var picked_id: Text? = none
  live members = standing_rows.members(season)
  live reach = reach_of(@members)

  <figure>
    <div class="scale muted">
      <span>{figures.signed(@reach)}</span><span>"0"</span><span>{figures.signed(-@reach)}</span>
    </div>

    // One unit across is a night, and one unit up is a point.
    <svg
      viewBox="0 {-@reach} {season.days.size} {2 * @reach}"
      preserveAspectRatio="none"
      role="img"
      aria-label="Each member's points after each game night"
    >
      <line x1="0" y1="0" x2="{season.days.size}" y2="0"/>
      for i, row in @members {
        <polyline
          points={corners(row)}
          class="color-{i % color_count + 1}"
          class.dashed={i >= color_count}
          class.faded={@picked_id is not none and @picked_id != row.id}
        />
      }
    </svg>
    <div class="days muted">
      <span>"Start"</span>
      if season.days.last() is some(day) {
        <span>
          "After {season.days.size.with_noun("night", "nights")}, {locale.date(day, :month_and_day)}"
        </span>
      }
    </div>
    <figcaption class="row">
      for i, row in @members {
        <button
          class="small ghost"
          aria-label="Highlight {row.name}"
          aria-pressed={@picked_id == row.id}
          on.click={@picked_id = if @picked_id == row.id { none } else { some(row.id) }}
        >
          <span class="swatch color-{i % color_count + 1}" class.dashed={i >= color_count}></span>
          {row.name}
        </button>
      }
    </figcaption>
  </figure>
}

// How far the chart goes above and below zero, which is a multiple of ten.
fn reach_of(rows: [Standing]) -> Int {
  furthest = rows.flat_map(row => row.running_totals.map(total => total.abs())).max() else 0
  max(1, furthest.ceil_div(10)) * 10
}

fn corners(row: Standing) -> Text {
  var text = "0,0"
  for night, total in row.running_totals { text.add(" {night + 1},{-total}") }
  text
}
