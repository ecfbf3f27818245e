// Signing in, which loads the page afresh at the same address.
import calls { PasswordText }
import icons { Icon }
import ../../src/account
import ./layout { Field }

pub view Welcome() {
  <div class="welcome">
    <div class="pitch">
      <Icon name={icons.scale}/>
      <h1>"Who Gave Ground"</h1>
      <p>
        "Every offer and counteroffer, valued as a whole. See when a partner's concession is canceled by another change."
      </p>
    </div>
    <SignInForm/>
  </div>
}

// This stays true until the open screen has been brought up to date.
pub var is_under_way = false

fn sign_in(email: Text, password: PasswordText) {
  @is_under_way = true
  on_exit(() => { @is_under_way = false })
  await Server.account.sign_in(email, password)
}

view SignInForm() {
  <form class="card sign-in" on.submit={await sign_in(form)}>
    <Field label="Email" name="email" type="email" required autocomplete="username"/>
    <Field
      label="Password"
      name="password"
      type="password"
      required
      autocomplete="current-password"
    />
    <button class="primary">"Sign in"</button>
    // This loads a new page, so that SignInAgain doesn't stay over it.
    <a href="/forgot-password" rel="external">"Forgot your password?"</a>
    <small class="muted">"No account yet? Ask your admin for an invitation."</small>
  </form>
}

// For a session that ends while a screen is open. The same member signs in with no reload.
pub view SignInAgain() {
  // Escape does nothing, since there's no screen to go back to.
  <dialog aria-label="Sign in again" class="sign-in-again" on.cancel={}>
    <SignInForm/>

    // This follows the form so that it doesn't get the focus, where a typed space would press it.
    <div class="row">
      <p>"Your session has ended."</p>
      <button class="end" on.click={Nav.reload()}>"Continue as a visitor"</button>
    </div>
  </dialog>
}
