// A user's own account.
import editing { Draft }
import widgets/toasts
import ../../src/account
import ../../src/profile { Details }
import ./layout { Field, Shell }

view AccountScreen() at "/account" in Shell {
  live is_staff = await Server.account.is_staff()
  live details = await Server.profile.mine()
  var is_changed = false

  <title>"Your account"</title>
  <main class="flow narrow">
    <header>
      <h1>"Your account"</h1>
      if @is_staff { <a class="button" href="/people">"People"</a> }
      <button on.click={Server.sign_out("/")}>"Sign out"</button>
    </header>
    <DetailsForm details={@details}/>
    <form
      class="card"
      on.submit={
        @is_changed = false
        await Server.account.change_password(form)
        form.reset()
        @is_changed = true
      }
    >
      <Field
        label="Current password"
        name="old_password"
        type="password"
        required
        autocomplete="current-password"
      />
      <Field
        label="New password"
        name="new_password"
        type="password"
        required
        autocomplete="new-password"
      />
      <button>"Change password"</button>
      <p role="status">
        if @is_changed { "Your password has been changed." }
      </p>
    </form>
  </main>
}

view DetailsForm(details: Details) {
  var draft = Draft.of(details)

  <form
    class="card"
    edits={edit @draft}
    key={1}
    on.submit={
      await Server.profile.update(form)
      toasts.show("Your details are saved.", kind: :success)
    }
  >
    <Field label="Your name" value={edit @draft.name} required autocomplete="name"/>
    <Field label="Phone number" type="tel" value={edit @draft.phone} autocomplete="tel"/>
    <p class="muted">
      "Only organizers see your number. They may ring it when a kettle needs a stirrer."
    </p>
    <button class="primary">"Save"</button>
  </form>
}
