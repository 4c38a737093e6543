// A user's own account.
import editing { Draft }
import messages { translate }
import widgets/toasts
import ../../src/account { UserName }
import ./forms { Field }
import ./layout { Shell }

view AccountScreen() at "/account" in Shell {
  live me = await Server.account.me()

  <title>{translate("Your account")}</title>
  <h1>{translate("Your account")}</h1>
  <div class="columns">
    <NameForm name={@me.name}/>
    <PasswordForm/>
  </div>
}

view NameForm(name: UserName) {
  var draft = Draft.of(name)

  <form
    class="card"
    edits={edit @draft}
    key={1}
    on.submit={
      await Server.account.rename(form)
      toasts.show(translate("Your name has been changed."), kind: :success)
    }
  >
    <Field label={translate("Your name")} value={edit @draft} required autocomplete="name"/>
    <button>{translate("Change name")}</button>
  </form>
}

view PasswordForm() {
  <form
    class="card"
    on.submit={
      await Server.account.change_password(form)
      form.reset()
      toasts.show(translate("Your password has been changed."), kind: :success)
    }
  >
    <Field
      label={translate("Current password")}
      name="old_password"
      type="password"
      required
      autocomplete="current-password"
    />
    <Field
      label={translate("New password")}
      name="new_password"
      type="password"
      required
      autocomplete="new-password"
    />
    <button>{translate("Change password")}</button>
  </form>
}
