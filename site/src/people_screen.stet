// The staff's list of accounts. For anyone else the query is refused, and they get the error page.
import ../../src/account
import ../../src/people { Person }
import ../../src/roles { Role }
import ./layout { Field, Shell }
import ./releasing { confirm_release }

table title_of(role: Role) -> Str {
  :member => "volunteer"
  :staff  => "organizer"
  :admin  => "admin"
}

view PeopleScreen() at "/people" in Shell {
  live everyone = await Server.people.list()
  live is_admin = await Server.account.is_admin()

  <title>"People"</title>
  <main class="flow">
    <h1>"People"</h1>
    <ul class="list">
      for person in @everyone { <PersonRow person={person} is_admin={@is_admin}/> }
    </ul>
    <h2>"Invite someone"</h2>
    <form
      class="card"
      on.submit={
        await Server.people.invite(form)
        form.reset()
      }
    >
      <Field label="Their name" name="name" required autocomplete="off"/>
      <Field label="Their email" name="email" type="email" required autocomplete="off"/>
      <label>
        "Their role"
        <select name="role">
          for role in Role.all.filter(it => @is_admin or it is :member) key role {
            <option value={role}>{title_of(role)}</option>
          }
        </select>
      </label>
      if @is_admin {
        <p class="muted">"An admin can demote or disable any other admin, including you."</p>
      }
      <button class="primary">"Invite"</button>
    </form>
  </main>
}

view PersonRow(person: Person, is_admin: Bool) {
  <li tabindex="-1">
    <div>
      "{person.name} ({person.email})"
      <small>
        {title_of(person.role)}
        if person.is_invited { ", invited" }
      </small>
    </div>
    if person.may_change {
      for role in Role.all.filter(it => is_admin and it != person.role) key role {
        <button
          aria-label="Make {person.email} {title_of(role)}"
          on.click={await Server.people.set_role(person.id, role)}
        >
          "Make {title_of(role)}"
        </button>
      }
      verb = if person.is_disabled { "Enable" } else { "Disable" }
      <button
        aria-label="{verb} {person.email}"
        on.click={
          if person.is_disabled {
            await Server.people.set_disabled(person.id, false)
          } else if await confirm_release(person.id, "Disable {person.name}?", "Disable")
              is some(places) {
            await Server.people.set_disabled(person.id, true, places)
          }
        }
      >
        {verb}
      </button>
      if person.is_invited {
        <button
          aria-label="Delete {person.email}"
          on.click={
            question = "Delete {person.name}'s invitation?"
            if await confirm_release(person.id, question, "Delete") is some(places) {
              await Server.people.withdraw(person.id, places)
            }
          }
        >
          "Delete"
        </button>
      }
    }
  </li>
}
