// The frame around one club's screens.
import icons { Icon }
import router
import ../../src/clubs
import ./layout { AccountMenu, Layout }

pub view ClubLayout(club_id: Text, children: view()) at "/clubs/{club_id}" in Layout {
  live club = await Server.clubs.one(club_id)
  live section = Text(router.segments().get(2) else "")

  task live { await Server.follow_changes() }

  <div class="shell">
    <header>
      <a class="brand" href="/clubs/{club_id}">
        <Icon name={icons.dices}/><span>{@club.name}</span>
      </a>
      <nav>
        <a href="/clubs/{club_id}" aria-current={if @section is "" | "players" { "page" }}>
          <Icon name={icons.trophy}/>"Standings"
        </a>
        <a href="/clubs/{club_id}/games" aria-current={if @section is "games" | "fixes" { "page" }}>
          <Icon name={icons.scroll_text}/>"Games"
        </a>
        <a href="/clubs/{club_id}/log" aria-current={if @section == "log" { "page" }}>
          <Icon name={icons.circle_plus}/>"Log a game"
        </a>
        <a href="/clubs/{club_id}/seasons" aria-current={if @section == "seasons" { "page" }}>
          <Icon name={icons.crown}/>"Seasons"
        </a>
        <a href="/clubs/{club_id}/members" aria-current={if @section == "members" { "page" }}>
          <Icon name={icons.users}/>"Members"
        </a>
      </nav>
      <AccountMenu name={@club.my_name}/>
    </header>
    <main class="flow">children()</main>
  </div>
}
