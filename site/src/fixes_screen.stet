// The fixes that a club's hosts have made to its board games' spellings, newest first.
import calls
import locale
import extra/data_table/pagination { Pagination }
import widgets/dialog
import ../../src/fixes { FixNote }
import ./club_layout { ClubLayout }

view FixesScreen(club_id: Text, edit page: Int = 1) at "/clubs/{club_id}/fixes" in ClubLayout {
  live found = await Server.fixes.list(club_id, @page)

  <title>"Spelling fixes"</title>
  <header>
    <hgroup>
      <h1>"Spelling fixes"</h1>
      <p>
        "A host can fix a board game's spelling from the menu on a game's card, and undo the latest fix here."
      </p>
    </hgroup>
  </header>
  if @found.fixes.is_empty() { <p class="empty">"No spelling has been fixed."</p> }
  <ul class="list fixes">
    // A fix that takes an undone one's number gets a new row, which ends any question about the
    // old.
    for fix in @found.fixes key "{fix.renaming.number} {fix.at}" {
      <FixRow club_id={club_id} fix={fix}/>
    }
  </ul>
  if @found.page_count > 1 {
    <Pagination page={@found.page} page_count={@found.page_count} on.change={@page = value}/>
  }
}

view FixRow(club_id: Str, fix: FixNote) {
  live decision = calls.deciding_on(fix.renaming)
  live summary = "“{fix.renaming.from}” to “{fix.renaming.to}”"

  action undo() {
    skip if running

    if await dialog.confirm(
      "Undo the fix of {@summary}?",
      detail: "Titles go back to what they were before it. Seasons that have ended keep theirs.",
      accept: "Undo it",
    ) {
      await Server.fixes.undo(club_id, @decision.seen)
    }
  }

  <li>
    <div>{@summary}<small>"{fix.host_name}, {locale.date_time(fix.at)}"</small></div>
    if fix.may_undo { <button class="small" on.click={undo()}>"Undo"</button> }
  </li>
}
