// What becomes of a checklist's answers between being given and being saved.
import test_server
import test_tabs { BrowserTab, css, in_row }
import server/scenarios { TestClient, checkpoint, wait }
import ./main { play }
import ./painting { Event }
import ./stay { Spot }
import ./studio
import ./helpers/acts { end_stay, hang, page_of, settle_as, stay_of }
import ./helpers/casts { Cast, market_at_hotel }
import ./helpers/days { days_ago, march, skip_to_march }
import ./helpers/samples { Ending, gourdes, sold_for }
import ./helpers/users { invited }

with scenarios, test_tabs

// What has been said of a work, with the newest first.
fn reports(member: TestClient, id: Str) -> List<Event> {
  page_of(member, id).history.map(it => it.event).filter(it => it is :confirmed(_) | :observed(_))
}

test "a contact's unsent answer goes when its work goes home" {
  play(() => {
    Cast { ann, hal, hotel, market } = market_at_hotel()
    (drums, tab) = (hang(ann, "Drums", hotel, 10), hal.open_tab("/"))
    tab.set_allowed(:dialogs, true)
    tab.click(in_row("Market", "Gone"))
    tab.type("Note", "Ann took it home")
    settle_as(ann, market, :returned)
    skip_to_march(21)
    ann.send(Server.studio.leave(market, hotel, march(21)))
    wait(5s)
    if each(false, true) { tab.reload() }
    expect tab.is_visible("0 of 2 answered")

    since = checkpoint()
    tab.click(in_row("Drums", "On the wall"))
    tab.click("Send the answers")
    wait(1m)
    expect reports(ann, drums) == [:confirmed(:on_wall)]
    expect stay_of(ann, market).venue_word is none and stay_of(ann, market).flag is none
    expect since.outgoing_calls("MAIL ann@example.com").is_empty()
  })
}

test "a member's unsent answer doesn't reset the days of the next stay" {
  play(() => {
    (Cast { ann, hotel, market, .. }, bo) = (market_at_hotel(), invited("Bo"))
    (drums, tab) = (hang(ann, "Drums", hotel, 10), bo.open_tab("/venues/{hotel}/visit"))
    tab.click(in_row("Market", "On the wall"))
    settle_as(ann, market, :returned)
    wait(5s)
    skip_to_march(21)
    ann.send(Server.studio.leave(market, hotel, march(6)))
    wait(5s)
    tab.click(in_row("Drums", "On the wall"))
    tab.click("Save the visit")
    expect stay_of(ann, drums).last_seen == march(21) and stay_of(ann, market).days_unseen == 15
  })
}

test "a page that hasn't heard of a new stay is stopped once, and keeps its other answers" {
  play(() => {
    Cast { ann, hal, hotel, market } = market_at_hotel()
    (drums, tab) = (hang(ann, "Drums", hotel, 10), hal.open_tab("/"))
    tab.click(in_row("Market", "Gone"))
    tab.click(in_row("Drums", "On the wall"))
    tab.set_network(:offline)
    settle_as(ann, market, :returned)
    ann.send(Server.studio.leave(market, hotel, days_ago(10)))
    tab.set_network(:ok)
    tab.click("Send the answers")
    if tab.count(css(".form-error")) > 0 { tab.click("Send the answers") }
    expect reports(ann, drums) == [:confirmed(:on_wall)]
    expect stay_of(ann, market).venue_word is none and stay_of(ann, market).flag is none
  })
}

test "a visit isn't dated by an answer that has gone with its stay" {
  play(() => {
    Cast { ann, hotel, market, .. } = market_at_hotel()
    (drums, tab) = (hang(ann, "Drums", hotel, 10), ann.open_tab("/venues/{hotel}/visit"))
    tab.click(in_row("Market", "On the wall"))
    tab.set_network(:offline)
    settle_as(ann, market, :returned)
    skip_to_march(21)
    ann.send(Server.studio.leave(market, hotel, march(6)))
    tab.click(in_row("Drums", "On the wall"))
    tab.set_network(:ok)
    tab.click("Save the visit")
    if tab.count(css(".form-error")) > 0 { tab.click("Save the visit") }
    expect stay_of(ann, drums).last_seen == march(21) and stay_of(ann, market).days_unseen == 15
  })
}

const told_of_saving = "The answers that you sent earlier were saved."

// Market is marked as on the wall and sent, but the tab is reloaded before any reply comes.
fn sent_and_reloaded(cast: Cast, is_visit: Bool, fault: test_server.NetworkMode) -> BrowserTab {
  tab = if is_visit {
    invited("Bo").open_tab("/venues/{cast.hotel}/visit")
  } else {
    cast.hal.open_tab("/")
  }

  tab.set_allowed(:dialogs, true)
  tab.click(in_row("Market", "On the wall"))
  tab.set_network(fault)
  submit(tab)
  tab.reload()
  tab
}

fn submit(tab: BrowserTab) { tab.click(css(".checklist-footer button")) }

test "a checklist whose reply was lost isn't saved again after a reload, however long after" {
  set_time_limit(2m)
  play(() => {
    (cast, is_visit) = (market_at_hotel(), each(false, true))
    _ = hang(cast.ann, "Drums", cast.hotel, 10)
    tab = sent_and_reloaded(cast, is_visit, :lost_reply(1))
    wait(each(1m, 24h))
    submit(tab)
    expect reports(cast.ann, cast.market).size == 1
    expect tab.is_visible(told_of_saving) and tab.is_visible("0 of 2 answered")
    expect not tab.screen().contains("may not have been saved")

    tab.click(in_row("Market", "On the wall"))
    submit(tab)
    expect reports(cast.ann, cast.market).size == 2 and not tab.is_visible(told_of_saving)
  })
}

test "someone who isn't looking is still told, after another reload and with no works left" {
  play(() => {
    cast = market_at_hotel()
    tab = sent_and_reloaded(cast, is_visit: each(false, true), :lost_reply(1))
    settle_as(cast.ann, cast.market, :returned)
    tab.reload()
    expect tab.is_visible(told_of_saving) and tab.count(css(".empty")) == 1
  })
}

test "a page that never gets a reply finds out that its visit was saved, and forgets its day" {
  play(() => {
    Cast { ann, hotel, market, .. } = market_at_hotel()
    tab = ann.open_tab("/venues/{hotel}/visit")
    tab.type("Day of your visit", "2027-02-27")
    tab.click("On the wall")
    tab.set_network(:lost_reply(test_server.every_time))
    submit(tab)
    wait(2m)
    expect tab.is_visible(told_of_saving) and tab.is_visible("0 of 1 answered")
    tab.set_allowed(:dialogs, true)
    tab.reload()
    expect tab.value("Day of your visit") == "2027-03-01" and reports(ann, market).size == 1
  })
}

test "an answer that's changed while the first is on its way is a new one, and is kept" {
  play(() => {
    cast = market_at_hotel()
    tab = sent_and_reloaded(cast, is_visit: false, :late_request(1s))
    tab.click("Gone")
    wait(1m)
    expect tab.is_visible(told_of_saving) and tab.is_visible("1 of 1 answered")
    submit(tab)
    expect reports(cast.ann, cast.market) == [:confirmed(:gone), :confirmed(:on_wall)]
  })
}

test "an answer whose request was lost outlasts a reload, and is then saved once" {
  play(() => {
    (cast, is_visit) = (market_at_hotel(), each(false, true))
    tab = sent_and_reloaded(cast, is_visit, :lost_request(1))
    wait(1m)
    expect tab.is_visible("1 of 1 answered") and not tab.is_visible(told_of_saving)
    submit(tab)
    expect reports(cast.ann, cast.market).size == 1
  })
}

test "whenever a late request lands, its answer is saved once, and the next isn't lost" {
  set_time_limit(2m)
  (is_visit, delay, pause) = (each(false, true), each(1s, 8s, 40s), each(0s, 5s, 1m))
  play(() => {
    cast = market_at_hotel()
    drums = hang(cast.ann, "Drums", cast.hotel, 10)
    tab = sent_and_reloaded(cast, is_visit, :late_request(delay))
    tab.click(in_row("Drums", "In storage"))
    wait(pause)
    submit(tab)
    if tab.count(css(".form-error")) > 0 { submit(tab) }
    wait(1m)
    expect reports(cast.ann, cast.market).size == 1 and reports(cast.ann, drums).size == 1
  })
}

type Row = Int where 0 <= it <= 1
type Button = Int where 0 <= it <= 3

type Fault = lost_reply | lost_request | late_request

type Step =
  | press(Row, Button)
  | write_note(Row)
  | leave_again(Row, Ending)
  | lose_signal
  | reload
  | send
  | send_and_reload(Fault)

type Steps = List<Step> where 8 <= it.size <= 16

const titles: List<Text> = ["Market", "Drums"]

// What someone has said of a work's stay, and hasn't sent.
data Said { button: Button? = none, note: Text = "", is_priced: Bool = false }

// A checklist on the page, beside a model of all that it should ever save.
data Round {
  cast: Cast,
  ids: List<Text>,
  is_visit: Bool,
  tab: BrowserTab,
  has_signal: Bool = true,
  said: List<Said> = [Said {}, Said {}],
  // The rows that still show a stay which has ended.
  outdated: Set<Int> = Set(),
  saved: List<List<(Event, Text)>> = [[], []],
}

fn Round.new(is_visit: Bool) -> Round {
  cast = market_at_hotel()
  ids: List<Text> = [cast.market, hang(cast.ann, "Drums", cast.hotel, 10)]
  tab = if is_visit {
    cast.ann.open_tab("/venues/{cast.hotel}/visit")
  } else {
    cast.hal.open_tab("/")
  }

  tab.set_allowed(:dialogs, true)
  Round { cast, ids, is_visit, tab }
}

fn Round.regain_signal(edit self) {
  @tab.set_network(:ok)
  @has_signal = true
  for row in @outdated { @said[row] = Said {} }
  @outdated.clear()
}

fn Round.press(edit self, row: Row, button: Button) {
  if @is_visit and button == 3 { return }
  @tab.click(in_row(titles[row], css(".spots button:nth-child({button + 1})")))
  edit said = @said[row]
  said.button = if said.button == button { none } else { button }
  if said.button == 3 {
    expect @tab.value(in_row(titles[row], "Sale price")) == if said.is_priced { "500" } else { "" }
    @tab.type(in_row(titles[row], "Sale price"), "500")
    said.is_priced = true
  }
}

fn Round.leave_again(edit self, row: Row, ending: Ending) {
  (ann, id) = (@cast.ann, @ids[row])
  end_stay(ann, id, ending, if_sold: gourdes(1_000, 10))
  if ending is not :returned { settle_as(ann, id, :returned) }
  ann.send(Server.studio.leave(id, @cast.hotel, days_ago(10)))
  if @has_signal { @said[row] = Said {} } else { @outdated.add(row) }
}

fn Round.send(edit self) {
  @regain_signal()
  submit(@tab)
  if @said.all(it => it.button is none) { return }
  if @tab.count(css(".form-error")) > 0 {
    wait(1s)
    submit(@tab)
  }

  @expect_saved()
  if @is_visit { @tab.click("Record a visit") }
}

// Whether or not the answers arrive, the page has to agree with the server afterwards.
fn Round.send_and_reload(edit self, fault: Fault) {
  @regain_signal()
  mode: test_server.NetworkMode = match fault {
    :lost_reply => :lost_reply(1)
    :lost_request => :lost_request(1)
    :late_request => :late_request(3s)
  }

  @tab.set_network(mode)
  submit(@tab)
  @tab.reload()
  wait(12s)
  if @ids.sum(id => reports(@cast.ann, id).size) > @saved.sum(entries => entries.size) {
    expect @tab.is_visible(told_of_saving)
    @expect_saved()
  }
}

fn Round.expect_saved(edit self) {
  for row, said in @said {
    spot = [Spot.on_wall, :in_storage, :gone, sold_for(500)][said.button else continue]
    event: Event = if @is_visit { :observed(spot) } else { :confirmed(spot) }
    @saved[row].insert(0, (event, said.note))
  }

  @said = [Said {}, Said {}]
}

fn Round.take(edit self, step: Step, number: Int) {
  match step {
    :press(row, button) => @press(row, button)
    :write_note(row) => if @said[row].button is not none {
      @tab.type(in_row(titles[row], "Note"), "Note {number}")
      @said[row].note = "Note {number}"
    }
    :leave_again(row, ending) => @leave_again(row, ending)
    :lose_signal => {
      @tab.set_network(:offline, optional: true)
      @has_signal = false
    }
    :reload => {
      @regain_signal()
      @tab.reload()
    }
    :send => @send()
    :send_and_reload(fault) => @send_and_reload(fault)
  }

  wait(1s)
  expect @tab.is_visible("{@said.count(it => it.button is not none)} of 2 answered")
  for row, id in @ids {
    entries = page_of(@cast.ann, id).history.filter(it => it.event is :confirmed(_) | :observed(_))
    expect entries.map(it => (it.event, it.note)) == @saved[row]
  }
}

test "a checklist saves just what was said of each work's present stay, and just once" (
  is_visit: Bool,
  steps: Steps,
) {
  set_time_limit(5m)
  play(() => {
    var round = Round(is_visit)
    for number, step in steps + [Step.send] { round.take(step, number) }
  })
}

test "a visit keeps its first answer's day if that's taken back, but not if its stay ends" {
  play(() => {
    (Cast { ann, hotel, market, .. }, is_taken_back) = (market_at_hotel(), each(true, false))
    _ = hang(ann, "Drums", hotel, 10)
    tab = ann.open_tab("/venues/{hotel}/visit")
    tab.click(in_row("Market", "On the wall"))
    tab.hide()
    wait(24h)
    tab.show()
    tab.click(in_row("Drums", "On the wall"))
    if is_taken_back {
      tab.click(in_row("Market", "On the wall"))
    } else {
      settle_as(ann, market, :returned)
    }

    wait(5s)
    expect tab.value("Day of your visit") == "{march(if is_taken_back { 1 } else { 2 })}"
  })
}

test "a typed day is forgotten once no work is left at the venue" {
  play(() => {
    Cast { ann, hotel, market, .. } = market_at_hotel()
    tab = ann.open_tab("/venues/{hotel}/visit")
    tab.type("Day of your visit", "2027-02-27")
    settle_as(ann, market, :returned)
    wait(5s)
    ann.send(Server.studio.leave(market, hotel, march(1)))
    wait(5s)
    expect tab.value("Day of your visit") == "2027-03-01"
  })
}
