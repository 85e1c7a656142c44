// What a visitor sees in place of any screen that needs an account.
import router
import ./layout { TopBar }
import ./practice { ShowHotel }
import ./sign_in { SignInForm }

pub view Welcome() {
  <TopBar><a class="button ghost small" href="/rules">"How to play"</a></TopBar>
  <main class="welcome">
    <div class="pitch">
      <h1>"The hotel is endless. Everyone will just have to move."</h1>
      <p>
        "A number game for friends. Make room for your guest by moving everyone else's, and hope that you haven't just delivered a rival to their secret suite."
      </p>
    </div>
    <div class="stack entrance">
      if router.segments() is ["hotels", _] {
        <p class="alert primary">
          "Sign in or create an account, and you'll go straight to this hotel."
        </p>
      }
      <SignInForm/>
    </div>
    <ShowHotel/>
  </main>
}
