// The parts that every form is made of.
import messages { translate }
import widgets/dialog

// An input and its label. If what's typed is refused, Stet puts the reason after the label, inside
// the div.
pub view Field(label: Str, ...input) {<div><label>{label} <input .../></label></div>}

pub view CurrencyField(...select) {
  <label>
    {translate("Currency")}
    <select ...>
      <option value="gourdes">{translate("Gourdes")}</option>
      <option value="dollars">{translate("US dollars")}</option>
    </select>
  </label>
}

// A click outside doesn't close it, so that a stray tap doesn't lose what was typed.
pub view FormDialog(title: Str, on.close, children: view()) {
  <dialog.AlertDialog aria-label={title} on.close={on.close()}>
    <div class="stack">
      <h2>{title}</h2>
      children()
    </div>
  </dialog.AlertDialog>
}

pub view FormButtons(submit: Str? = none, on.cancel) {
  <footer>
    <button type="button" on.click={on.cancel()}>{translate("Cancel")}</button>
    <button class="primary">{submit else translate("Save")}</button>
  </footer>
}
