// What a visitor sees at any address that needs an account.
import ../../share/figures { Figures }
import ./money { Comparison }
import ./sign_in { SignInForm }

pub view Welcome() {
  <main class="welcome">
    <div class="stack">
      <h1>"Postage Saved Together"</h1>
      <p class="pitch">
        "Mail costs less when enough of it goes to one postal area. We combine your letters with other customers' to get there, and share out what that saves."
      </p>
      <figure class="envelope">
        <figcaption>
          <b>"For example, "</b>
          "bulk starts at 200 pieces, and costs 50¢ in place of 70¢. You have 120 for one area, and someone else has 80."
        </figcaption>
        <Comparison figures={Figures { pieces: 120, alone: 84, together: 60 }}/>
      </figure>
      <p class="muted">
        "You never pay more than you would alone, and no other customer can open your jobs."
      </p>
    </div>
    <SignInForm/>
  </main>
}
