// A desk head's list of accounts. For anyone else the query is refused, and they get the error
// page.
import avatar { Avatar }
import ../../src/people { Person }
import ../../src/roles { Role }
import ./forms { Field }
import ./layout { Shell }

table title_of(role: Role) -> Str {
  :trader => "Trader"
  :head   => "Desk head"
}

view PeopleScreen() at "/people" in Shell {
  live everyone = await Server.people.list()

  <title>"People · Soybean Desk"</title>
  <hgroup>
    <h1>"People"</h1>
    <p>"Only those whom you invite can see the board."</p>
  </hgroup>
  <div class="columns">
    <section class="wide">
      <h2>"On the desk"</h2>
      <ul class="list">
        for person in @everyone { <PersonRow person={person}/> }
      </ul>
    </section>
    <section>
      <h2>"Invite someone"</h2>
      <InvitationForm/>
    </section>
  </div>
}

view InvitationForm() {
  <form
    on.submit={
      await Server.people.invite(form)
      form.reset()
    }
  >
    <Field label="Their name" name="name" required autocomplete="off"/>
    <Field label="Their email" name="email" type="email" required autocomplete="off"/>
    <label>
      "Their role"
      <select name="role">
        for role in Role.all { <option value={role}>{title_of(role)}</option> }
      </select>
    </label>
    <p class="muted">
      "A desk head keeps the rates, and can demote or disable anyone else, including you."
    </p>
    <button class="primary">"Invite"</button>
  </form>
}

view PersonRow(person: Person) {
  <li tabindex="-1">
    <Avatar name={person.name}/>
    <div>{person.name} <small>"{title_of(person.role)} · {person.email}"</small></div>
    if person.is_invited { <span class="badge">"Invited"</span> }
    if person.is_disabled { <span class="badge danger">"Disabled"</span> }
    if person.may_change { <PersonButtons person={person}/> }
  </li>
}

view PersonButtons(person: Person) {
  for role in Role.all if role != person.role {
    title = title_of(role).lower_ascii()
    <button
      class="small ghost"
      aria-label="Make {person.email} a {title}"
      on.click={await Server.people.set_role(person.id, role)}
    >
      "Make {title}"
    </button>
  }

  verb = if person.is_disabled { "Enable" } else { "Disable" }

  <button
    class="small ghost"
    aria-label="{verb} {person.email}"
    on.click={await Server.people.set_disabled(person.id, not person.is_disabled)}
  >
    {verb}
  </button>
  if person.is_invited {
    <button
      class="small ghost"
      aria-label="Delete {person.email}"
      on.click={await Server.people.withdraw(person.id)}
    >
      "Delete"
    </button>
  }
}
