// What a visitor sees in place of any screen that needs an account.
import icons { Icon }
import ./sign_in { SignInForm }

pub view Welcome() {
  <main class="welcome">
    <div class="stack">
      <Icon name={icons.scissors_line_dashed} class="mark"/>
      <h1>"Where the Sprint Ends"</h1>
      <p>
        "Say how many days you can give. Rank the work. See exactly where the sprint ends, and which specialty ran out."
      </p>
    </div>
    <SignInForm/>
  </main>
}
