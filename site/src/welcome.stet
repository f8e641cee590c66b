// What a visitor sees in place of any screen that needs an account.
import icons { Icon }
import ./sign_in { SignInForm }

pub view Welcome() {
  <main class="welcome">
    <div class="stack">
      <p class="name"><Icon name={icons.sprout}/>"Many Hands"</p>
      <h1>"Which of our work rests on one person?"</h1>
      <p class="muted">
        "Cooking, child care and business work all count. Report your hours, say what you'd like to learn, and see together what would be left uncovered if someone went away."
      </p>
      <div class="picture" aria-hidden="true">
        <div><i></i><i></i><i></i><i></i><i></i></div>
        <div><i></i><i></i><i></i></div>
        <div><i></i><i></i></div>
      </div>
    </div>
    <SignInForm/>
  </main>
}
