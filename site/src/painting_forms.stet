// Adding a painting, changing its details, and deleting it.
import editing { Draft }
import messages { translate }
import router
import widgets/dialog
import ../../src/painting { Details }
import ../../src/studio
import ../../src/works { ShownWork }
import ./forms { CurrencyField, Field, FormButtons, FormDialog }

pub view NewPaintingDialog(on.close) {
  var draft = Draft<Details>.blank()

  <FormDialog title={translate("New painting")} on.close={on.close()}>
    <form
      edits={edit @draft}
      key={1}
      on.submit={
        id = await Server.studio.add(form)
        router.push("/paintings/{id}")
      }
    >
      <DetailFields draft={edit @draft}/>
      <FormButtons on.cancel={on.close()}/>
    </form>
  </FormDialog>
}

pub view EditPaintingDialog(work: ShownWork, on.close) {
  var draft = Draft.of(work.details)

  <FormDialog title={translate("Edit this painting")} on.close={on.close()}>
    <form
      edits={edit @draft}
      key={work.id}
      on.submit={
        await Server.studio.describe(work.id, form)
        on.close()
      }
    >
      <DetailFields draft={edit @draft}/>
      <FormButtons on.cancel={on.close()}/>
    </form>
  </FormDialog>
}

pub view DeleteButton(id: Text) {
  <button
    class="ghost"
    on.click={
      if await dialog.confirm(
        translate("Delete this painting?"),
        accept: translate("Delete it"),
        is_destructive: true,
      ) {
        await Server.studio.remove(id)
        router.replace("/mine")
      }
    }
  >
    {translate("Delete")}
  </button>
}

view DetailFields(edit draft: Draft<Details>) {
  <Field label={translate("Title")} value={edit @draft.title} required/>
  <div class="field-pair">
    <Field
      label={translate("Medium")}
      value={edit @draft.medium}
      placeholder={translate("Oil on canvas")}
    />
    <Field label={translate("Size")} value={edit @draft.dimensions} placeholder="50 × 60 cm"/>
    <Field label={translate("Asking price")} inputmode="numeric" value={edit @draft.price}/>
    <CurrencyField value={edit @draft.currency}/>
  </div>
}
