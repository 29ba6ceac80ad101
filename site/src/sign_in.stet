// Signing in, which loads the page afresh at the same address.
import ../../src/account
import ./layout { Field }

pub view SignInForm() {
  <div class="card stack sign-in">
    <WiperSketch/>
    <hgroup>
      <h1>"Wiper Drawing Deviations"</h1>
      <p>
        "The review board for off-size parts. If you have no account, ask an admin to invite you."
      </p>
    </hgroup>
    <form on.submit={await Server.account.sign_in(form)}>
      <Field label="Email" name="email" type="email" required autocomplete="username"/>
      <Field
        label="Password"
        name="password"
        type="password"
        required
        autocomplete="current-password"
      />
      <button class="primary">"Sign in"</button>
      // This loads a new page, so that SignInAgain doesn't stay over it.
      <a href="/forgot-password" rel="external">"Forgot your password?"</a>
    </form>
  </div>
}

// A blade's sweep, with the gap to the windshield's edge marked.
view WiperSketch() {
  <svg class="sketch" viewBox="0 0 340 150" aria-hidden="true">
    <path class="glass" d="M48 16 Q170 -4 292 16 L332 126 Q170 146 8 126 Z"/>
    <path class="sweep" d="M68 103 A109 109 0 0 1 272 103 L212 125 A45 45 0 0 0 128 125 Z"/>
    <path class="arm" d="M170 140 L205 106 L216 79"/>
    <path class="blade" d="M197 104 L235 53"/>
    <circle cx="170" cy="140" r="6"/>
    <path class="gap" d="M170 6 V31 M162 6 H178 M162 31 H178"/>
  </svg>
}

// For a session that ends while a screen is open. The same member signs in with no reload.
pub view SignInAgain() {
  // Escape does nothing, since there's no screen to go back to.
  <dialog aria-label="Sign in again" class="sign-in-again" on.cancel={}>
    <SignInForm/>

    // This follows the form so that it doesn't get the focus, where a typed space would press it.
    <div class="row">
      <p>"Your session has ended."</p>
      <button class="end" on.click={Nav.reload()}>"Continue as a visitor"</button>
    </div>
  </dialog>
}
