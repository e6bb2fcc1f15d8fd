// The first screen has the user's clubs, and a form to start another.
import router
import ../../src/clubs { ClubNews }
import ./figures
import ./layout { Field, HomeLayout }

view ClubsScreen() at "/" in HomeLayout {
  live my_clubs = await Server.clubs.mine()

  <title>"Your clubs"</title>
  <h1>"Your clubs"</h1>
  if @my_clubs.is_empty() {
    <p class="empty">
      "You aren't in a club yet. Start one below, or ask your host for an invitation link."
    </p>
  }
  for news in @my_clubs key news.club.id { <ClubCard news={news}/> }
  <section>
    <h2>"Start a club"</h2>
    <p class="muted">"You'll be its host, so you invite the players and set the cap."</p>
    <form
      on.submit={
        id = await Server.clubs.start(form)
        router.push("/clubs/{id}/members")
      }
    >
      <Field label="Club name" name="name" placeholder="Thursday Night Meeples" required/>
      <footer><button class="primary">"Start the club"</button></footer>
    </form>
  </section>
}

view ClubCard(news: ClubNews) {
  <a class="felt club-card" href="/clubs/{news.club.id}">
    <div class="row">
      <h2>{news.club.name}</h2>
      if news.club.is_host { <span class="badge">"Host"</span> }
      if news.to_do_count > 0 {
        <span class="badge warning">"{news.to_do_count} waiting for you"</span>
      }
      if news.new_result_count > 0 {
        <span class="badge warning">
          {news.new_result_count.with_noun("new result", "new results")}
        </span>
      }
    </div>
    <p>
      "{news.season_name} · "
      if news.leaders.is_empty() {
        "no results yet"
      } else {
        "led by {figures.names(news.leaders)}"
      }
    </p>
  </a>
}
