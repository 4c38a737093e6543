// The only screen of a venue's contact, where they say what has become of each work.
import messages { translate }
import widgets/toasts
import ../../src/answers { Answer }
import ../../src/confirmations { Consigned }
import ./checklist { ChecklistFooter, ChecklistRow, EarlierAnswers }
import ./layout { Shell }
import ./sheet { Listed, Sheet, TypedPrice }
import ./unpaid_sales { UnpaidSales }
import ./unsaved
import ./words

table Say                           | text: Literal? {
  due(count: Int)                   | `{count, plural, one {# work is} other {# works are}} due to be confirmed.`
  last_word(spot: Text, date: Text) | `Last answer: {spot}, {date}`
  left_on(date: Text)               | `Left with you on {date}`
}

Say is translated

view ConfirmScreen() at "/confirm" in Shell {
  live consignment = await Server.confirmations.consignment()
  live unpaid = await Server.confirmations.unpaid_sales()
  live due = @consignment.works.count(work => work.is_due)

  <title>{@consignment.venue}</title>
  <hgroup>
    <h1>{@consignment.venue}</h1>
    <p>
      {translate(
        "These works were left with you. Once a month, please tell their painters where they are."
      )}
    </p>
  </hgroup>
  if @due > 0 { <p class="alert warning">{say(:due(@due))}</p> }
  <ConfirmForm works={@consignment.works}/>
  <UnpaidSales unpaid={@unpaid} audience={:contact}/>
}

view ConfirmForm(works: List<Consigned>) {
  var sheet = unsaved.restored<Sheet>("confirmation") else Sheet {}
  live listed_works = works.map(listed)

  fn hand_in(prices: List<TypedPrice>) -> List<Answer> { @sheet.hand_in(@listed_works, prices) }

  <unsaved.Keep name="confirmation" value={@sheet}/>
  <EarlierAnswers sheet={@sheet} on.found={@sheet.take_off(value)}/>
  if works.is_empty() {
    <p class="empty">{translate("The cooperative has no works with you at the moment.")}</p>
    return
  }

  <form
    class="checklist"
    data-never-store=""
    on.submit={
      // allow(unchecked-edit): A price is a new answer, and starts from nothing that's saved.
      given = hand_in(form)
      await Server.confirmations.send(given)
      @sheet = Sheet {}
      toasts.show(translate("Thank you. The painters can see your answers now."), kind: :success)
    }
  >
    <ul class="cards">
      for row, work in works {
        <ChecklistRow
          work={listed(work)}
          painter={work.painter}
          details={work.details}
          photo_version={work.photo_version}
          sheet={edit @sheet}
          price_row={row}
        >
          view label(spot) { {words.assurance(spot)} }
          <small>{latest_news(work)}</small>
          if work.is_due {
            <div><span class="badge warning">{translate("Due")}</span></div>
          }
        </ChecklistRow>
      }
    </ul>
    <ChecklistFooter sheet={@sheet} works={@listed_works} submit={translate("Send the answers")}/>
  </form>
}

fn listed(work: Consigned) -> Listed { Listed { painting_id: work.id, stay_id: work.stay_id } }

fn latest_news(work: Consigned) -> Text {
  word = work.last_word else return say(:left_on(words.date(work.left_on)))
  say(:last_word(words.assurance(word.spot), words.date(word.day)))
}
