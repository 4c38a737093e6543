// What becomes of a checklist's answers between being given and being saved.
import test_tabs { BrowserTab, css, in_row }
import server/scenarios { TestClient, checkpoint, wait }
import ./confirmations { Cast, market_at_hotel }
import ./main { play }
import ./painting { Event }
import ./people { invited }
import ./stay { march }
import ./studio { days_ago, hang, page_of, settle_as, skip_to_march, stay_of }

with scenarios, test_tabs

// What has been said of a work, with the newest first.
fn reports(member: TestClient, id: Str) -> List<Event> {
  page_of(member, id).history.map(it => it.event).filter(it => it is :confirmed(_) | :observed(_))
}

test "a contact's unsent answer goes when its work goes home" {
  play(() => {
    Cast { ann, hal, hotel, market } = market_at_hotel()
    (drums, tab) = (hang(ann, "Drums", hotel, 10), hal.open_tab("/"))
    tab.set_allowed(:dialogs, true)
    tab.click(in_row("Market", "Gone"))
    tab.type("Note", "Ann took it home")
    settle_as(ann, market, :returned)
    skip_to_march(21)
    ann.send(Server.studio.leave(market, hotel, march(21)))
    wait(5s)
    if each(false, true) { tab.reload() }
    expect tab.is_visible("0 of 2 answered")

    since = checkpoint()
    tab.click(in_row("Drums", "On the wall"))
    tab.click("Send the answers")
    wait(1m)
    expect reports(ann, drums) == [:confirmed(:on_wall)]
    expect stay_of(ann, market).venue_word is none and stay_of(ann, market).missing is none
    expect since.outgoing_calls("MAIL ann@example.com").is_empty()
  })
}

test "a member's unsent answer doesn't reset the days of the next stay" {
  play(() => {
    (Cast { ann, hotel, market, .. }, bo) = (market_at_hotel(), invited("Bo"))
    (drums, tab) = (hang(ann, "Drums", hotel, 10), bo.open_tab("/venues/{hotel}/visit"))
    tab.click(in_row("Market", "On the wall"))
    settle_as(ann, market, :returned)
    wait(5s)
    skip_to_march(21)
    ann.send(Server.studio.leave(market, hotel, march(6)))
    wait(5s)
    tab.click(in_row("Drums", "On the wall"))
    tab.click("Save the visit")
    expect stay_of(ann, drums).last_seen == march(21) and stay_of(ann, market).days_unseen == 15
  })
}

test "a page that hasn't heard of a new stay is stopped once, and keeps its other answers" {
  play(() => {
    Cast { ann, hal, hotel, market } = market_at_hotel()
    (drums, tab) = (hang(ann, "Drums", hotel, 10), hal.open_tab("/"))
    tab.click(in_row("Market", "Gone"))
    tab.click(in_row("Drums", "On the wall"))
    tab.set_network(:offline)
    settle_as(ann, market, :returned)
    ann.send(Server.studio.leave(market, hotel, days_ago(10)))
    tab.set_network(:ok)
    tab.click("Send the answers")
    if tab.count(css(".form-error")) > 0 { tab.click("Send the answers") }
    expect reports(ann, drums) == [:confirmed(:on_wall)]
    expect stay_of(ann, market).venue_word is none and stay_of(ann, market).missing is none
  })
}
