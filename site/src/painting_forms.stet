// Adding a painting, changing its details, and deleting it.
import editing { Draft }
import messages { translate }
import router
import widgets/dialog
import ../../src/money { Currency }
import ../../src/painting { Details }
import ../../src/studio
import ../../src/works { ShownWork }
import ./forms { CurrencyField, Field, FormButtons, FormDialog }

pub view NewPaintingDialog(on.close) {
  var draft = Draft<Details>.blank()

  <FormDialog title={translate("New painting")} on.close={on.close()}>
    <form
      edits={edit @draft}
      key={1}
      on.submit={
        id = await Server.studio.add(form)
        router.push("/paintings/{id}")
      }
    >
      <DetailFields draft={edit @draft}/>
      <FormButtons on.cancel={on.close()}/>
    </form>
  </FormDialog>
}

pub view EditPaintingDialog(work: ShownWork, on.close) {
  var draft = Draft.of(work.details)

  // The currency that stood beside the price as it was typed, or that has been chosen since.
  var meant: Currency? = none
  var last_saved = work.details.currency

  // Another tab's change comes into the draft a field at a time. With the currency put back, the
  // form asks which to keep.
  task keep_currency {
    restart on @draft.currency.value()

    is_from_elsewhere = work.details.currency != @last_saved
    @last_saved = work.details.currency
    if is_from_elsewhere and @meant is some(currency) { @draft.currency.set(currency) }
  }

  <FormDialog title={translate("Edit this painting")} on.close={on.close()}>
    <form
      edits={edit @draft}
      key={work.id}
      on.submit={
        await Server.studio.describe(work.id, form)
        on.close()
      }
    >
      <DetailFields draft={edit @draft} on.price={@meant = @draft.currency.value()}/>
      <FormButtons on.cancel={on.close()}/>
    </form>
  </FormDialog>
}

pub view DeleteButton(id: Text) {
  <button
    class="ghost"
    on.click={
      if await dialog.confirm(
        translate("Delete this painting?"),
        accept: translate("Delete it"),
        is_destructive: true,
      ) {
        await Server.studio.remove(id)
        router.replace("/mine")
      }
    }
  >
    {translate("Delete")}
  </button>
}

view DetailFields(edit draft: Draft<Details>, on.price) {
  <Field label={translate("Title")} value={edit @draft.title} required/>
  <div class="field-pair">
    <Field
      label={translate("Medium")}
      value={edit @draft.medium}
      placeholder={translate("Oil on canvas")}
    />
    <Field label={translate("Size")} value={edit @draft.dimensions} placeholder="50 × 60 cm"/>
    <Field
      label={translate("Asking price")}
      inputmode="numeric"
      value={edit @draft.price}
      on.input={on.price()}
    />
    <CurrencyField value={edit @draft.currency} on.input={on.price()}/>
  </div>
}
