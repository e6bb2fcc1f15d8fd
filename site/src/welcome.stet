// What a visitor sees: what the app is for, and the form to sign in.
import icons { Icon }
import router
import ./sign_in { SignInForm }

pub view Welcome() {
  <main class="welcome">
    <div class="felt stack">
      <Icon name={icons.dices}/>
      <h1>"Game Night Champion"</h1>
      <p>"One standings table for every game on your shelf."</p>
      <ol>
        <li><strong>"Log the game. "</strong>"Say how long it took, and who finished where."</li>
        <li><strong>"Get it confirmed. "</strong>"Someone else at the table has to agree."</li>
        <li>
          <strong>"Settle up. "</strong>
          "Win a point per quarter hour from each player you beat, and pay it to each one ahead."
        </li>
      </ol>
    </div>
    <div class="stack">
      if router.segments().first() == "join" {
        <p class="alert primary sign-in">
          "You've been invited to a club. Sign in or create an account to take your seat."
        </p>
      }
      <SignInForm/>
    </div>
  </main>
}
