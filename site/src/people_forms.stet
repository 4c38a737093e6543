// Inviting someone, and changing their role.
import editing { Draft }
import messages { translate }
import ../../src/people { Person, Position }
import ../../src/roles { Role }
import ../../src/venues { VenueChoice }
import ./forms { Field, FormButtons, FormDialog }
import ./venue_forms { VenueOptions }
import ./words

pub view InviteDialog(venues: List<VenueChoice>, on.close) {
  var draft = Draft<Position>.blank()

  <FormDialog title={translate("New invitation")} on.close={on.close()}>
    <form
      edits={edit @draft}
      key={1}
      on.submit={
        await Server.people.invite(form)
        on.close()
      }
    >
      <Field label={translate("Their name")} name="name" required autocomplete="off"/>
      <Field
        label={translate("Their email")}
        name="email"
        type="email"
        required
        autocomplete="off"
      />
      <PositionFields draft={edit @draft} venues={venues}/>
      <FormButtons submit={translate("Send the invitation")} on.cancel={on.close()}/>
    </form>
  </FormDialog>
}

pub view RoleDialog(person: Person, venues: List<VenueChoice>, on.close) {
  var draft = Draft.of(person.position)

  <FormDialog title={person.name} on.close={on.close()}>
    <form
      edits={edit @draft}
      key={person.id}
      on.submit={
        await Server.people.set_position(person.id, form)
        on.close()
      }
    >
      <PositionFields draft={edit @draft} venues={venues}/>
      <FormButtons on.cancel={on.close()}/>
    </form>
  </FormDialog>
}

view PositionFields(edit draft: Draft<Position>, venues: List<VenueChoice>) {
  <label>
    {translate("Their role")}
    <select value={edit @draft.role}>
      for role in Role.all { <option value={role.name}>{words.role(role)}</option> }
    </select>
  </label>
  if @draft.role.value() is some(:contact) {
    <label>
      {translate("Their venue")}
      <select value={edit @draft.venue_id} required><VenueOptions venues={venues}/></select>
    </label>
  }
  if @draft.role.value() is some(:coordinator) {
    <p class="muted">
      {translate("A coordinator can demote or disable any other, including you.")}
    </p>
  }
}
