// Adding a venue, and correcting one.
import editing { Draft }
import messages { translate }
import ../../src/venue { VenueDetails, VenueKind }
import ../../src/venues { VenueChoice }
import ./forms { Field, FormButtons, FormDialog }
import ./words

pub view NewVenueDialog(on.close) {
  var draft = Draft<VenueDetails>.blank()

  <FormDialog title={translate("New venue")} on.close={on.close()}>
    <form
      edits={edit @draft}
      key={1}
      on.submit={
        _ = await Server.venues.add(form)
        on.close()
      }
    >
      <VenueFields draft={edit @draft}/>
      <FormButtons on.cancel={on.close()}/>
    </form>
  </FormDialog>
}

pub view EditVenueDialog(id: Text, details: VenueDetails, on.close) {
  var draft = Draft.of(details)

  <FormDialog title={translate("Edit this venue")} on.close={on.close()}>
    <form
      edits={edit @draft}
      key={id}
      on.submit={
        await Server.venues.correct(id, form)
        on.close()
      }
    >
      <VenueFields draft={edit @draft}/>
      <FormButtons on.cancel={on.close()}/>
    </form>
  </FormDialog>
}

view VenueFields(edit draft: Draft<VenueDetails>) {
  <Field label={translate("Name")} value={edit @draft.name} required/>
  <div class="field-pair">
    <label>
      {translate("Kind of place")}
      <select value={edit @draft.kind}>
        for kind in VenueKind.all {
          <option value={kind.name}>{words.venue_kind(kind)}</option>
        }
      </select>
    </label>
    <Field label={translate("Town or district")} value={edit @draft.town} required/>
  </div>
  <Field label={translate("Address or directions")} value={edit @draft.directions}/>
  <Field label={translate("Phone")} type="tel" value={edit @draft.phone}/>
  <Field label={translate("Commission (%)")} inputmode="numeric" value={edit @draft.commission}/>
}

pub view VenueOptions(venues: List<VenueChoice>) {
  <option value="">{translate("Choose a venue")}</option>
  for venue in venues {
    <option value={venue.id}>"{venue.name}, {venue.town}"</option>
  }
}
