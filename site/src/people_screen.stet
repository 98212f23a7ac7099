// The admins' list of accounts. For anyone else the query is refused, and they get the error page.
import avatar { Avatar }
import icons { Icon }
import messages
import extra/data_table
import widgets/menus
import widgets/toasts
import ../../src/people { Person }
import ../../src/roles { Role }
import ./layout { Field, StaffLayout }
import ./names

table Say             | text: Literal? {
  title               | `People`
  intro               | `Everyone can draft and edit. Translators confirm, editors publish, and admins do both and manage people, including each other.`
  their_name          | `Their name`
  their_email         | `Their email`
  their_role          | `Their role`
  invite              | `Invite`
  invitation_sent     | `An invitation is on its way.`
  name                | `Name`
  email               | `Email`
  role                | `Role`
  invited             | `Invited`
  disabled            | `Disabled`
  actions             | `Actions`
  change(email: Text) | `Change {email}`
  enable              | `Enable account`
  disable             | `Disable account`
  withdraw            | `Withdraw invitation`
}

Say is translated

view PeopleScreen() at "/people" in StaffLayout {
  live everyone = await Server.people.list()
  live columns = [
    data_table.column("name", say(:name)),
    data_table.column("email", say(:email)),
    data_table.column("role", say(:role)),
    data_table.actions_column(say(:actions)),
  ]
  live table = data_table.table(@everyone, person => person.id, @columns, default_sort: "name")

  <title>{say(:title)}</title>
  <header><hgroup><h1>{say(:title)}</h1><p>{say(:intro)}</p></hgroup></header>
  <InvitationForm/>
  <data_table.Search table={@table}/>
  <data_table.Table table={@table} label={say(:title)}>
    view cell(person, field) { <Cell person={person} field={field}/> }
  </data_table.Table>
  <data_table.Footer table={@table}/>
}

view InvitationForm() {
  <form
    class="card inline-form"
    on.submit={
      await Server.people.invite(form)
      form.reset()
      toasts.show(say(:invitation_sent), kind: :success)
    }
  >
    <Field label={say(:their_name)} name="name" required autocomplete="off"/>
    <Field label={say(:their_email)} name="email" type="email" required autocomplete="off"/>
    <div>
      <label>
        {say(:their_role)}
        <select name="role">
          for role in Role.all key role { <option value={role}>{names.role(role)}</option> }
        </select>
      </label>
    </div>
    <button class="primary">{say(:invite)}</button>
  </form>
}

view Cell(person: Person, field: Str) {
  match field {
    "name" => {
      <span class="facts">
        <Avatar name={person.name}/>
        {person.name}
        if person.is_invited { <span class="badge">{say(:invited)}</span> }
        if person.is_disabled { <span class="badge danger">{say(:disabled)}</span> }
      </span>
    }
    "email" => "{person.email}"
    "role" => "{names.role(person.role)}"
    else => if person.may_change { <PersonMenu person={person}/> }
  }
}

view PersonMenu(person: Person) {
  <menus.Menu class="ghost icon small" aria-label={say(:change(person.email))}>
    view label() { <Icon name={icons.ellipsis}/> }
    for role in Role.all key role {
      <menus.RadioItem
        checked={role == person.role}
        on.click={await Server.people.set_role(person.id, role)}
      >
        {names.role(role)}
      </menus.RadioItem>
    }
    <hr/>
    <menus.MenuItem on.click={await Server.people.set_disabled(person.id, not person.is_disabled)}>
      {if person.is_disabled { say(:enable) } else { say(:disable) }}
    </menus.MenuItem>
    if person.is_invited {
      <menus.MenuItem on.click={await Server.people.withdraw(person.id)}>
        {say(:withdraw)}
      </menus.MenuItem>
    }
  </menus.Menu>
}
