// The frames around the screens.
import avatar { Avatar }
import icons { Icon }
import locale
import messages { translate }
import router
import widgets/dialog
import widgets/menus
import widgets/toasts
import ../../src/account
import ../../src/roles { Role }
import ./languages { Language, LanguageLinks }
import ./sign_in { SignInAgain }

// Goes around every screen.
pub view Layout(children: view()) {
  <title>{translate("Where My Paintings Hang")}</title>
  if Server.session_ended { <SignInAgain/> }

  // An invisible screen keeps its typing and its scroll position.
  <div class.signed-out={Server.session_ended}>children()</div>

  // The last title wins, and the screen's may be private.
  if Server.session_ended { <title>{translate("Sign in again")}</title> }
}

// Goes around the screens that need no account.
pub view Doorway(children: view()) in Layout { <VisitorColumn>children()</VisitorColumn> }

pub view VisitorColumn(children: view()) {
  <main class="flow doorway">
    children()
    <LanguageLinks/>
  </main>
}

// Goes around the screens that need an account.
pub view Shell(children: view()) in Layout {
  live me = await Server.account.me()

  task live { await Server.follow_changes() }

  <div class="shell">
    <header>
      <a class="brand" href="/">
        <Icon name={icons.palette}/>{translate("Where My Paintings Hang")}
      </a>
      if @me.role is not :contact { <MemberNav role={@me.role}/> }
      <AccountMenu name={@me.name}/>
    </header>
    <main class="flow">children()</main>
  </div>
  <dialog.ConfirmDialog/>
  <toasts.ToastList/>
}

view MemberNav(role: Role) {
  <nav>
    <NavLink section="mine"><Icon name={icons.brush}/>{translate("My paintings")}</NavLink>
    <NavLink section="next"><Icon name={icons.footprints}/>{translate("Next visit")}</NavLink>
    <NavLink section="venues"><Icon name={icons.store}/>{translate("Venues")}</NavLink>
    <NavLink section="paintings"><Icon name={icons.images}/>{translate("All paintings")}</NavLink>
    if role is :coordinator {
      <NavLink section="people"><Icon name={icons.users}/>{translate("People")}</NavLink>
    }
  </nav>
}

view NavLink(section: Str, children: view()) {
  <a href="/{section}" aria-current={if router.segments().first() == section { "page" }}>
    children()
  </a>
}

view AccountMenu(name: Str) {
  <div class="row end">
    <menus.Menu class="ghost" aria-label={translate("Account menu")}>
      view label() {
        <Avatar name={name}/>
        <span class="wide-only">{name}</span>
      }
      <menus.MenuLink href="/account">{translate("Your account")}</menus.MenuLink>
      for language in Language.all if language.name != locale.language() {
        <menus.MenuLink href={language.link()} lang={language.name}>
          {language.label}
        </menus.MenuLink>
      }
      <menus.MenuItem on.click={Server.sign_out("/")}>{translate("Sign out")}</menus.MenuItem>
    </menus.Menu>
  </div>
}
