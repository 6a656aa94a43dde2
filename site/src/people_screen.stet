// The tutors' list of accounts. For anyone else the query is refused, and they get the error page.
import widgets/dialog
import ../../share/levels { default_level }
import ../../src/account
import ../../src/people { Person }
import ../../src/roles { Role }
import ./layout { Field, TutorShell }
import ./level_options { LevelOptions }

view PeopleScreen() at "/people" in TutorShell {
  live everyone = await Server.people.list()
  live is_admin = await Server.account.is_admin()

  <title>"People"</title>
  <h1>"People"</h1>
  <div class="people">
    <ul class="list">
      for person in @everyone { <PersonRow person={person} is_admin={@is_admin}/> }
    </ul>
    <form
      class="card"
      on.submit={
        await Server.people.invite(form)
        form.reset()
      }
    >
      <h2>"Invite someone"</h2>
      <Field label="Their name" name="name" required autocomplete="off"/>
      <Field label="Their email" name="email" type="email" required autocomplete="off"/>
      <label>
        "Their role"
        <select name="role">
          for role in Role.all.filter(it => @is_admin or it is :child) key role {
            <option value={role}>{role.name}</option>
          }
        </select>
      </label>
      <label>
        "Their level"
        <select name="level" value={default_level}>
          <LevelOptions/>
        </select>
      </label>
      if @is_admin {
        <p class="muted">"An admin can demote or disable any other admin, including you."</p>
      }
      <button class="primary">"Invite"</button>
    </form>
  </div>
}

view PersonRow(person: Person, is_admin: Bool) {
  <li tabindex="-1">
    <div>
      {person.name}
      <small>
        "{person.email} · {person.role.name}"
        if person.is_disabled { ", disabled" }
        if person.is_invited { ", invited" }
      </small>
    </div>
    if person.may_change {
      for role in Role.all.filter(it => is_admin and it != person.role) key role {
        <button
          aria-label="Make {person.email} {role.name}"
          class="ghost"
          on.click={await give_role(person, role)}
        >
          "Make {role.name}"
        </button>
      }
      verb = if person.is_disabled { "Enable" } else { "Disable" }
      <button
        aria-label="{verb} {person.email}"
        on.click={await Server.people.set_disabled(person.id, not person.is_disabled)}
      >
        {verb}
      </button>
      if person.is_invited {
        <button
          aria-label="Delete {person.email}"
          on.click={await Server.people.withdraw(person.id)}
        >
          "Delete"
        </button>
      }
    }
  </li>
}

// A slip here would show one child all the others' work, so it asks first.
fn give_role(person: Person, role: Role) {
  if person.role is :child {
    detail = "They'll see every child's work, and can't teach a dragon."
    if not await dialog.confirm("Make {person.name} {role.name}?", detail, accept: "Yes") { return }
  }

  await Server.people.set_role(person.id, role)
}
