// The example in README.md, step by step. Keep the two alike.
import test_tabs { css, open_tab }
import server/scenarios { checkpoint }
import ./main { play }
import ./helpers/days { days_ago }
import ./helpers/users { mailed_code, sign_in_by_form }

test "the README's example goes as it says" with scenarios, test_tabs {
  play(() => {
    (tab, since) = (open_tab("/"), checkpoint())
    sign_in_by_form(tab, "admin", "a-password")

    for press in ["Venues", "Add a venue"] { tab.click(press) }
    tab.type("Name", "Hotel Florita")
    tab.type("Town or district", "Jacmel")
    tab.click("Save")

    for press in ["People", "Invite someone"] { tab.click(press) }
    tab.type("Their name", "Hal")
    tab.type("Their email", "hal@example.com")
    tab.type("Their role", "Venue contact")
    tab.type("Their venue", "Hotel Florita, Jacmel")
    tab.click("Send the invitation")

    for press in ["My paintings", "Add a painting"] { tab.click(press) }
    tab.type("Title", "Market")
    for press in ["Save", "Leave it at a venue"] { tab.click(press) }
    tab.type("Venue", "Hotel Florita, Jacmel")
    tab.type("Day you left it", "{days_ago(10)}")
    tab.click("Save")
    expect tab.is_visible("10 days unseen")

    hal = open_tab("/reset#{mailed_code("hal", since)}", browser: "private")
    hal.type("Password", "hals-password")
    for press in ["Set password", "Sign in with it"] { hal.click(press) }
    sign_in_by_form(hal, "hal", "hals-password")
    for press in ["On the wall", "Send the answers"] { hal.click(press) }
    tab.reload()
    expect tab.is_visible("Said to be on the wall") and tab.is_visible("10 days unseen")

    for press in ["Next visit", "Record a visit", "Not found", "Save the visit", "Next visit"] {
      tab.click(press)
    }

    expect tab.texts(css(".stop h2, .figure, .dispute, .badge")) == [
      "Hotel Florita",
      "10",
      "Market. The venue says “On the wall”, and a member says “Not found”.",
      "1 painting",
      "1 missing",
      "1 contradiction",
    ]
  })
}
