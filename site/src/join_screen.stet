// What an invitation link opens. A visitor signs in or creates an account first, at this address.
import router
import ../../src/account
import ../../src/roster
import ./layout { Field, HomeLayout }

view JoinScreen(club_id: Text, code: Text) at "/join/{club_id}/{code}" in HomeLayout {
  live invitation = await Server.roster.invitation(club_id, code)
  live my_name = await Server.account.my_name()

  <title>"Join {@invitation.club_name}"</title>
  if @invitation.is_member {
    <h1>"You're in {@invitation.club_name}"</h1>
    <p><a class="button primary" href="/clubs/{club_id}">"Go to the club"</a></p>
  } else {
    <h1>"There's a seat for you at {@invitation.club_name}"</h1>
    // allow(unchecked-edit): the name is only a suggestion, and joining replaces nothing.
    <form
      class="card"
      on.submit={
        await Server.roster.join(club_id, code, form)
        router.replace("/clubs/{club_id}")
      }
    >
      <Field label="Your name in this club" name="name" value={@my_name} required/>
      <footer><button class="primary">"Join the club"</button></footer>
    </form>
  }
}
