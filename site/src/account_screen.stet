// A user's own account.
import editing { Draft }
import widgets/toasts
import ../../src/account
import ./layout { CircleLayout, Field }

view AccountScreen() at "/account" in CircleLayout {
  live me = await Server.account.me()

  <title>"Settings"</title>
  <h1>"Settings"</h1>
  <div class="stack settings">
    <NameForm name={@me.name}/>
    <PasswordForm/>
  </div>
}

view NameForm(name: account.UserName) {
  var draft = Draft.of(name)

  <form
    class="card"
    edits={edit @draft}
    key={1}
    on.submit={
      await Server.account.rename(form)
      toasts.show("Your name has been saved.", kind: :success)
    }
  >
    <Field label="Your name in the circle" value={edit @draft} required autocomplete="name"/>
    <button>"Save name"</button>
  </form>
}

view PasswordForm() {
  var is_changed = false

  <form
    class="card"
    on.submit={
      @is_changed = false
      await Server.account.change_password(form)
      form.reset()
      @is_changed = true
    }
  >
    <Field
      label="Current password"
      name="old_password"
      type="password"
      required
      autocomplete="current-password"
    />
    <Field
      label="New password"
      name="new_password"
      type="password"
      required
      autocomplete="new-password"
    />
    <button>"Change password"</button>
    <p role="status">
      if @is_changed { "Your password has been changed." }
    </p>
  </form>
}
