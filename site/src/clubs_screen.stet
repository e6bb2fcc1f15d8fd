// The first screen has the user's clubs, and a form to start another.
import router
import ../../src/clubs { ClubSummary }
import ./layout { Field, HomeLayout }

view ClubsScreen() at "/" in HomeLayout {
  live my_clubs = await Server.clubs.mine()

  <title>"Your clubs"</title>
  <h1>"Your clubs"</h1>
  if @my_clubs.is_empty() {
    <p class="empty">
      "You aren't in a club yet. Start one below, or ask your host for an invitation link."
    </p>
  }
  for club in @my_clubs { <ClubCard club={club}/> }
  <section>
    <h2>"Start a club"</h2>
    <p class="muted">"You'll be its host, so you invite the players and set the cap."</p>
    <form
      on.submit={
        id = await Server.clubs.start(form)
        router.push("/clubs/{id}/members")
      }
    >
      <Field label="Club name" name="name" placeholder="Thursday Night Meeples" required/>
      <footer><button class="primary">"Start the club"</button></footer>
    </form>
  </section>
}

view ClubCard(club: ClubSummary) {
  <a class="card club-card" href="/clubs/{club.id}/members">
    <h2>{club.name}</h2>
    if club.is_host { <span class="badge">"Host"</span> }
  </a>
}
