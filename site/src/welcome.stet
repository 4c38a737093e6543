// What a visitor sees.
import messages { translate }
import ./sign_in { SignInForm }

pub view Welcome() {
  <img class="hillside" src="/hillside.svg" alt="" width="320" height="170"/>
  <hgroup>
    <h1>{translate("Where My Paintings Hang")}</h1>
    <p>{translate("What the venue says, what we saw for ourselves, and where to go next.")}</p>
  </hgroup>
  <SignInForm/>
}
