// What a visitor sees at any address.
import ./layout { Brand }
import ./sign_in { SignInForm }

pub view Welcome() {
  <main class="welcome">
    <div class="stack">
      <Brand/>
      <h1>"Bring your addresses. We'll carry them."</h1>
      <p>
        "Tell us which block you'd like routed. We spell out its first and last address so that a typo stands out, and our engineer checks it before any traffic moves."
      </p>
      <div class="bunting" aria-hidden="true">
        for i, part in ["203", "0", "113", "0", "/24"] key i { <span>{part}</span> }
      </div>
    </div>
    <SignInForm/>
  </main>
}
