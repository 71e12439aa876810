// What a visitor sees, who may be a neighbor with nothing but a link.
import icons { Icon }
import ../../share/permission { Use }
import ./answers { UseIcon }
import ./sign_in { SignInForm }

pub view Welcome() {
  <main class="welcome">
    <div class="card stack dark suite pitch">
      <p class="row"><Icon name={icons.clapperboard}/><strong>"Releases Along the Cut"</strong></p>
      <h1>"You're in a music video. You decide where it's shown."</h1>
      <p class="muted">
        "Sign in to see where you appear, and say yes or no to each use. You can change your mind later."
      </p>
      for use in Use.all {
        <div class="use">
          <UseIcon use={use}/>
          <div class="lines">
            <strong>{use.title}</strong><small class="muted">{use.meaning}</small>
          </div>
        </div>
      }
    </div>
    <SignInForm/>
  </main>
}
