// Adding a painting, and changing its details.
import editing { Draft }
import messages { translate }
import router
import ../../src/painting { Details }
import ../../src/studio
import ./forms { Field, FormButtons, FormDialog }

pub view NewPaintingDialog(on.close) {
  var draft = Draft<Details>.blank()

  <FormDialog title={translate("New painting")} on.close={on.close()}>
    <form
      edits={edit @draft}
      key={1}
      on.submit={
        id = await Server.studio.add(form)
        router.push("/paintings/{id}")
      }
    >
      <DetailFields draft={edit @draft}/>
      <FormButtons on.cancel={on.close()}/>
    </form>
  </FormDialog>
}

view DetailFields(edit draft: Draft<Details>) {
  <Field label={translate("Title")} value={edit @draft.title} required/>
  <div class="field-pair">
    <Field
      label={translate("Medium")}
      value={edit @draft.medium}
      placeholder={translate("Oil on canvas")}
    />
    <Field label={translate("Size")} value={edit @draft.dimensions} placeholder="50 × 60 cm"/>
    <Field label={translate("Asking price")} inputmode="numeric" value={edit @draft.price}/>
    <label>
      {translate("Currency")}
      <select value={edit @draft.currency}>
        <option value="gourdes">{translate("Gourdes")}</option>
        <option value="dollars">{translate("US dollars")}</option>
      </select>
    </label>
  </div>
}
