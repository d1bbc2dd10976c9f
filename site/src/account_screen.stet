// A user's own account.
import editing { Draft }
import messages
import widgets/toasts
import ../../src/account { UserName }
import ./layout { Field, LanguageLink, Shell }

view AccountScreen() at "/account" in Shell {
  live me = await Server.account.me()

  <title>{say(:title)}</title>
  <main class="flow narrow">
    <header><h1>{say(:title)}</h1><LanguageLink/></header>
    <NameForm name={@me.name}/>
    <PasswordForm/>
  </main>
}

view NameForm(name: UserName) {
  var draft = Draft.of(name)

  <form
    class="card"
    edits={edit @draft}
    key={1}
    on.submit={
      await Server.account.rename(form)
      toasts.show(say(:name_saved), kind: :success)
    }
  >
    <Field label={say(:name)} value={edit @draft} required autocomplete="name"/>
    <footer><button>{say(:save_name)}</button></footer>
  </form>
}

view PasswordForm() {
  <form
    class="card"
    on.submit={
      await Server.account.change_password(form)
      form.reset()
      toasts.show(say(:password_changed), kind: :success)
    }
  >
    <Field
      label={say(:current_password)}
      name="old_password"
      type="password"
      required
      autocomplete="current-password"
    />
    <Field
      label={say(:new_password)}
      name="new_password"
      type="password"
      required
      autocomplete="new-password"
    />
    <footer><button>{say(:change_password)}</button></footer>
  </form>
}

table Say          | text: Literal? {
  title            | `Your account`
  name             | `Your name`
  save_name        | `Save name`
  name_saved       | `Your name has been saved.`
  current_password | `Current password`
  new_password     | `New password`
  change_password  | `Change password`
  password_changed | `Your password has been changed.`
}

Say is translated
