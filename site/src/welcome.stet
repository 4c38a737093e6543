// What a visitor sees.
import messages { translate }
import ./layout { VisitorColumn }
import ./sign_in { SignInForm }

// This is drawn when Shell itself has been refused, so it brings a frame of its own.
pub view Welcome() {
  <VisitorColumn>
    <img class="hillside" src="/hillside.svg" alt="" width="320" height="170"/>
    <hgroup>
      <h1>{translate("Where My Paintings Hang")}</h1>
      <p>{translate("What the venue says, what we saw for ourselves, and where to go next.")}</p>
    </hgroup>
    <SignInForm/>
  </VisitorColumn>
}
