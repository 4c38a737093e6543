// One painting: where it is, what each side says about it, and all that has happened to it.
import calls
import icons { Icon }
import messages { translate }
import ../../src/works { ShownStay, WorkPage }
import ./flag_parts { reading_of }
import ./layout { Shell }
import ./money_forms { MoneyButtons }
import ./moving_forms { LeaveDialog, SettleDialog }
import ./painting_forms { DeleteButton, EditPaintingDialog }
import ./photo_upload { PhotoUpload }
import ./picture { LargePicture }
import ./sale_summary { SaleSummary }
import ./timeline { Timeline }
import ./words
import ./work_parts { TwoAccounts }

table Say                                | text: Literal? {
  left_on(date: Text)                    | `Left there on {date}`
  last_seen(date: Text)                  | `A member last saw it on {date}.`
  missing_since(date: Text)              | `Missing since {date}.`
  reported_sold(price: Text, date: Text) | `Reported sold for {price}. Flagged since {date}.`
}

Say is translated

view PaintingScreen(id: Text) at "/paintings/{id}" in Shell {
  live page = await Server.works.one(id)
  live work = @page.work

  <title>{@work.details.title}</title>
  <header>
    <hgroup>
      <h1>{@work.details.title}</h1>
      <p>{words.description(@work.painter, @work.details)}</p>
    </hgroup>
    if @page.is_mine { <PainterButtons page={@page}/> }
  </header>
  <div class="columns">
    <div class="stack">
      <LargePicture id={id} photo_version={@work.photo_version} title={@work.details.title}/>
      if @page.is_mine {
        <PhotoUpload painting_id={id} has_photo={@work.photo_version is not none}/>
      }
    </div>
    <div class="stack">
      if @work.stay is some(stay) {
        <StaySummary stay={stay}/>
      } else if @page.sale is some(sale) {
        <SaleSummary sale={sale}/>
        if @page.is_mine { <MoneyButtons sale={sale} revision={@page.revision}/> }
      } else {
        <h2>{words.whereabouts(@work)}</h2>
        <p class="muted">{translate("It isn't at a venue, so no days are being counted.")}</p>
      }
    </div>
  </div>
  if not @page.history.is_empty() {
    <section>
      <h2>{translate("History")}</h2>
      <Timeline entries={@page.history}/>
    </section>
  }
}

view StaySummary(stay: ShownStay) {
  <hgroup>
    <h2><a href="/venues/{stay.venue_id}">{stay.venue}</a></h2>
    <p>{say(:left_on(words.date(stay.left_on)))}</p>
  </hgroup>
  if stay.flag is some(flag) {
    (reading, since) = (reading_of(flag), words.date(flag.since))
    <p class="alert" class.danger={reading is :missing} class.primary={reading is not :missing}>
      <span>
        <strong>
          match reading {
            :missing => "{say(:missing_since(since))}"
            :reported_sale(price) => "{say(:reported_sold(words.money(price), since))}"
          }
        </strong>" "
        {translate("It stays flagged until a member finds it, or its painter closes the matter.")}
      </span>
    </p>
  }
  <TwoAccounts stay={stay}/>
  if stay.is_contradicted {
    <p class="alert warning">
      if stay.member_word is none {
        {
          translate(
            "It was left there, but the venue says that it's gone. That moves the venue up for a visit."
          )
        }
      } else {
        {translate("These accounts contradict each other, which moves the venue up for a visit.")}
      }
    </p>
  }
  <div>
    <p class="figure">{words.days_unseen(stay.days_unseen)}</p>
    <p class="muted">{say(:last_seen(words.date(stay.last_seen)))}</p>
  </div>
}

type Task = editing | leaving | settling

view PainterButtons(page: WorkPage) {
  live decision = calls.deciding_on(page.revision)
  live is_flagged = page.work.stay?.flag is not none
  var open: Task? = none

  <div class="row">
    if page.history.is_empty() { <DeleteButton id={page.work.id}/> }
    <button class="ghost" on.click={@open = :editing}>
      <Icon name={icons.pencil}/>{translate("Edit")}
    </button>
    <button class.primary={@is_flagged} on.click={@open = :settling}>
      if @is_flagged { {translate("Close the matter")} } else { {translate("Change its status")} }
    </button>
    if page.work.status is :with_painter {
      <button class="primary" on.click={@open = :leaving}>
        {translate("Leave it at a venue")}
      </button>
    }
  </div>
  if @open is some(chosen) {
    match chosen {
      :editing => <EditPaintingDialog key={page.work.id} work={page.work} on.close={@open = none}/>
      :leaving => <LeaveDialog page={page} on.close={@open = none}/>
      :settling => <SettleDialog page={page} seen={@decision.seen} on.close={@open = none}/>
    }
  }
}
