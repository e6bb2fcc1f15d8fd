// The open season with its cap, and the champions of those that have ended.
import calls
import editing { Draft }
import icons { Icon }
import locale
import widgets/dialog
import widgets/toasts
import ../../share/scoring { minutes_per_point }
import ../../src/clubs
import ../../src/seasons { Outlook, SeasonSummary }
import ./club_layout { ClubLayout }
import ./figures
import ./layout { Field }

view SeasonsScreen(club_id: Text) at "/clubs/{club_id}/seasons" in ClubLayout {
  live club = await Server.clubs.one(club_id)
  live all = await Server.seasons.list(club_id)
  live outlook = await Server.seasons.outlook(club_id)

  <title>"Seasons"</title>
  <h1>"Seasons"</h1>

  open = @all.first() else return

  <div class="columns">
    <div class="card stack">
      <div class="row"><h2>{open.settings.name}</h2><span class="badge success">"Open"</span></div>
      if @club.is_host {
        <SettingsForm club_id={club_id} season={open}/>
      } else {
        <p>{cap_meaning(open.settings.cap)}</p>
      }
      <CapNotes season={open}/>
      if @club.is_host {
        <EndButton key={@outlook.number} club_id={club_id} outlook={@outlook}/>
      }
    </div>
    <div class="card stack">
      <h2>"Hall of champions"</h2>
      if @all.size == 1 {
        <p class="empty">"The first champion will be crowned when a host ends this season."</p>
      }
      <ul class="list champions">
        for season in @all[1..] { <ChampionRow club_id={club_id} season={season}/> }
      </ul>
    </div>
  </div>
}

fn cap_meaning(cap: Int) -> Text {
  "With a cap of {cap}, no game counts for more than {figures.length(cap * minutes_per_point)}, however long it runs."
}

view SettingsForm(club_id: Str, season: SeasonSummary) {
  var draft = Draft.of(season.settings)

  <form
    edits={edit @draft}
    key={season.number}
    on.submit={
      await Server.seasons.update(club_id, season.number, form)
      toasts.show("Saved", kind: :success)
    }
  >
    <Field label="Season name" value={edit @draft.name} required/>
    <Field
      label="Cap, in points per opponent"
      inputmode="numeric"
      value={edit @draft.cap}
      required
    />
    if @draft.cap.value() is some(cap) { <p>{cap_meaning(cap)}</p> }
    <p class="muted">
      "A new cap rescores the whole season, and every member can see that you changed it."
    </p>
    <footer><button class="primary">"Save"</button></footer>
  </form>
}

view CapNotes(season: SeasonSummary) {
  for i, note in season.cap_notes key i {
    <small class="muted">
      "{note.host_name} changed the cap from {note.from} to {note.to} on {locale.moment_date(note.at)}."
    </small>
  }
}

view EndButton(club_id: Str, outlook: Outlook) {
  live decision = calls.deciding_on(outlook)
  var is_asking = false

  <hr/>
  <div>
    <button on.click={@is_asking = true}><Icon name={icons.crown}/>"End the season"</button>
  </div>
  if @is_asking {
    <dialog.Dialog aria-label="End the season?" on.close={@is_asking = false}>
      // allow(unchecked-edit): the name is only a suggestion, for a season that doesn't exist yet.
      <form on.submit={await Server.seasons.end(club_id, @decision.seen, form)}>
        <h2>
          if outlook.leaders.is_empty() {
            "End it with no champion?"
          } else {
            "Crown {figures.names(outlook.leaders)}?"
          }
        </h2>
        <p class="muted">
          "This can't be undone. The results become final, and everyone starts again from zero."
        </p>
        if outlook.waiting_count > 0 {
          <p class="alert warning">
            "{outlook.waiting_count.with_noun("unconfirmed game", "unconfirmed games")} will never count."
          </p>
        }
        <Field
          label="Next season's name"
          name="next_name"
          value="Season {outlook.number + 1}"
          required
        />
        <footer>
          <button class="primary">"End it and start the next"</button>
          <button type="button" on.click={@is_asking = false}>"Cancel"</button>
        </footer>
      </form>
    </dialog.Dialog>
  }
}

view ChampionRow(club_id: Str, season: SeasonSummary) {
  <li>
    <span class="trophy"><Icon name={icons.trophy}/></span>
    <div>
      <h3>
        if season.champions.is_empty() { "No champion" } else { {figures.names(season.champions)} }
      </h3>
      if season.ended_at is some(at) {
        <small>"{season.settings.name}, ended {locale.moment_date(at)}"</small>
      }
      <CapNotes season={season}/>
    </div>
    <a
      href="/clubs/{club_id}?season={season.number}"
      aria-label="Final table of {season.settings.name}"
    >
      "Final table"
    </a>
  </li>
}
