// What a visitor sees in place of any screen that needs an account.
import icons { Icon }
import ./boxes { LayoutPicture }
import ./sign_in { SignInForm }

pub view Welcome() {
  <main class="welcome">
    <div class="pitch">
      <p class="eyebrow"><Icon name={icons.paw_print}/>"Double blind scent trials"</p>
      <h1>"Is it the nose, or is it you?"</h1>
      <p>
        "A handler who knows where the scent is can cue their dog without meaning to. Here only a helper knows, and sometimes there's nothing to find. Afterward, the class sees which dogs followed the scent and which followed a habit."
      </p>
      <LayoutPicture boxes={6} layout={:scent_in(4)}/>
    </div>
    <SignInForm/>
  </main>
}
