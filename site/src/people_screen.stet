// The lead's list of accounts. For anyone else the query is refused, and they get the error page.
import avatar { Avatar }
import icons { Icon }
import widgets/menus
import widgets/toasts
import ../../src/people { Person }
import ./layout { Field, Shell }

view PeopleScreen() at "/people" in Shell {
  live everyone = await Server.people.list()

  <title>"People"</title>
  <main class="flow">
    <header>
      <hgroup><h1>"People"</h1><p>"Only those whom a lead has invited can sign in."</p></hgroup>
    </header>
    <div class="with-aside">
      <ul class="list">
        for person in @everyone { <PersonRow person={person}/> }
      </ul>
      <InvitationForm/>
    </div>
  </main>
}

view InvitationForm() {
  <form
    class="card"
    on.submit={
      await Server.people.invite(form)
      form.reset()
      toasts.show("The invitation is on its way.", kind: :success)
    }
  >
    <h2>"Invite someone"</h2>
    <Field label="Their name" name="name" required autocomplete="off"/>
    <Field label="Their email" name="email" type="email" required autocomplete="off"/>
    <label>
      "Their role"
      <select name="role">
        <option value="agent">"Agent"</option>
        <option value="lead">"Lead"</option>
      </select>
    </label>
    <p class="muted">"A lead can demote or disable any other lead, including you."</p>
    <button class="primary">"Invite"</button>
  </form>
}

view PersonRow(person: Person) {
  <li tabindex="-1">
    <Avatar name={person.name}/>
    <div>{person.name}<small>{person.email}</small></div>
    if person.is_invited { <span class="badge warning">"Invited"</span> }
    if person.is_disabled { <span class="badge danger">"Disabled"</span> }
    match person.role {
      :lead => <span class="badge primary">"Lead"</span>
      :agent => <span class="badge">"Agent"</span>
    }
    <PersonMenu person={person}/>
  </li>
}

view PersonMenu(person: Person) {
  <menus.Menu
    aria-label="Manage {person.email}"
    class="ghost icon"
    disabled={not person.may_change}
  >
    view label() { <Icon name={icons.ellipsis}/> }
    match person.role {
      :lead => <menus.MenuItem on.click={Server.people.set_role(person.id, :agent)}>
        "Make an agent"
      </menus.MenuItem>
      :agent => <menus.MenuItem on.click={Server.people.set_role(person.id, :lead)}>
        "Make a lead"
      </menus.MenuItem>
    }
    <menus.MenuItem on.click={Server.people.set_disabled(person.id, not person.is_disabled)}>
      if person.is_disabled { "Enable" } else { "Disable" }
    </menus.MenuItem>
    if person.is_invited {
      <menus.MenuItem on.click={Server.people.withdraw(person.id)}>
        "Withdraw the invitation"
      </menus.MenuItem>
    }
  </menus.Menu>
}
