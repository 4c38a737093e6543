import test_tabs { css, open_tab }
import server/scenarios { anonymous, checkpoint }
import ./account
import ./main { play }
import ./people { Position }
import ./helpers/users { invited, mailed_code, sign_in_by_form, signed_in }

test "a mailed link replaces a forgotten password, and works once" with scenarios, test_tabs {
  play(() => {
    (old_session, tab, since) = (invited("ann"), open_tab("/"), checkpoint())
    tab.click("Forgot your password?")
    tab.type("Email", "ann@example.com")
    tab.click("Send a link")
    code = mailed_code("ann", since)

    tab.visit("/reset#{code}")
    tab.type("Password", "another-password")
    tab.click("Set password")
    tab.click("Sign in with it")
    sign_in_by_form(tab, "ann", "another-password")
    expect tab.is_visible("Account menu")
    expect old_session.send(Server.account.me()) fails e and e.kind is :signed_out
    expect anonymous().send(Server.reset.set_password(code, "a-third-password")) fails _
  })
}

// The code in a new link for Ann.
fn new_code(is_invitation: Bool) -> Text {
  if not is_invitation { _ = invited("Ann") }
  since = checkpoint()
  if is_invitation {
    signed_in("admin").send(Server.people.invite("Ann", "ann@example.com", Position {}))
  } else {
    anonymous().send(Server.reset.send_link("ann@example.com"))
  }

  mailed_code("ann", since)
}

test "a link works after a change of language, and still just once" with scenarios, test_tabs {
  play(() => {
    code = new_code(is_invitation: each(true, false))
    tab = open_tab("/reset#{code}")
    for language in ["Français", "Kreyòl"] { tab.click(language) }
    tab.type("Modpas", "another-password")
    tab.click(css("form button"))
    expect tab.is_visible("Modpas ou anrejistre.")

    tab.visit("/reset#{code}")
    tab.type("Modpas", "a-third-password")
    tab.click(css("form button"))
    expect tab.has_text(css("form"), "Lyen sa a sèvi deja, oswa li ekspire")
    tab.visit("/?lang=en")
    sign_in_by_form(tab, "ann", "another-password")
    expect tab.is_visible("Account menu")
  })
}

type Detour = choose(language: Literal) | choose_and_go_back | reload

const detours: List<Detour> = [
  :choose("Kreyòl"), :choose("Français"), :choose("English"), :choose_and_go_back, :reload,
]

test "no two detours on the way to a password spoil its link" with scenarios, test_tabs {
  set_time_limit(2m)
  route = [each(detours), each(detours)]
  play(() => {
    tab = open_tab("/reset#{new_code(is_invitation: true)}")
    for detour in route {
      match detour {
        :choose(language) => tab.click(language)
        :choose_and_go_back => {
          tab.click(tab.texts(css(".languages :not([aria-current=true])"))[0])
          tab.back()
        }
        :reload => tab.reload()
      }
    }

    tab.type(css("[name=password]"), "a-password")
    tab.click(css("form button"))
    expect tab.count(css("form")) == 0 and signed_in("ann").send(Server.account.me()).name == "Ann"

    // Nor is it asked for again in another language.
    tab.click("Français")
    expect tab.is_visible("Votre mot de passe est enregistré.")
  })
}
