// The coordinators' list of accounts, where they invite people and give out roles.
import editing { Draft }
import icons { Icon }
import extra/data_table { DataTable, FilterOption }
import widgets/dialog { Dialog }
import widgets/menus { Menu, MenuItem }
import widgets/toasts
import ../../src/people { Person }
import ../../src/roles { Role }
import ./layout { Field, Shell }

table label(role: Role) -> Str {
  :member      => "Member"
  :leader      => "Squad leader"
  :coordinator => "Coordinator"
}

view PeopleScreen() at "/people" in Shell {
  live everyone = await Server.people.list()
  live roles = Role.all.map(role => FilterOption { value: role.name, label: label(role) })
  live columns = [
    data_table.column("name", "Name"),
    data_table.column("email", "Email"),
    data_table.column("role", "Role", filter: true, options: @roles),
    data_table.actions_column("Actions"),
  ]
  live table = data_table.table(@everyone, person => person.id, @columns, default_sort: "name")
  var is_inviting = false
  var renaming_id: Text? = none

  <title>"Accounts"</title>
  <header>
    <hgroup>
      <h1>"Accounts"</h1>
      <p>"Who can sign in, and as what. To let someone shop, enroll them under Members."</p>
    </hgroup>
    <button class="primary" on.click={@is_inviting = true}>
      <Icon name={icons.mail}/>"Invite someone"
    </button>
  </header>
  <DataTable table={@table} label="Accounts">
    view cell(person, field) {
      match field {
        "name" => <span class="row">
          {person.name}
          if person.is_invited { <span class="badge">"Invited"</span> }
          if person.is_disabled { <span class="badge danger">"Disabled"</span> }
        </span>
        "actions" => <PersonMenu person={person} on.rename={@renaming_id = person.id}/>
        else => "{@table.cell_text(person, field)}"
      }
    }
  </DataTable>
  if @is_inviting { <InviteDialog on.close={@is_inviting = false}/> }
  if @everyone.first_where(it => it.id == @renaming_id) is some(person) {
    <RenameDialog person={person} on.close={@renaming_id = none}/>
  }
}

const disabling_warning =
  "They won't be able to sign in or shop, and their upcoming shifts are canceled."

view PersonMenu(person: Person, on.rename) {
  fn disable() {
    question = "Disable {person.name}'s account?"
    if await dialog.confirm(
      question,
      detail: disabling_warning,
      accept: "Disable it",
      is_destructive: true,
    ) {
      await Server.people.set_disabled(person.id, true)
    }
  }

  <Menu class="ghost icon small" aria-label="Change {person.email}">
    view label() { <Icon name={icons.ellipsis}/> }
    <MenuItem on.click={on.rename()}>"Rename"</MenuItem>
    if person.may_change {
      for role in Role.all.filter(it => it != person.role) key role {
        <MenuItem on.click={await Server.people.set_role(person.id, role)}>
          "Make a {label(role).lower_ascii()}"
        </MenuItem>
      }
      if person.is_disabled {
        <MenuItem on.click={await Server.people.set_disabled(person.id, false)}>"Enable"</MenuItem>
      } else {
        <MenuItem on.click={await disable()}>"Disable"</MenuItem>
      }
      if person.is_invited {
        <MenuItem on.click={await Server.people.withdraw(person.id)}>
          "Delete the invitation"
        </MenuItem>
      }
    }
  </Menu>
}

view InviteDialog(on.close) {
  <Dialog aria-label="Invitation" on.close={on.close()}>
    <form
      on.submit={
        await Server.people.invite(form)
        toasts.show("The invitation is on its way.", kind: :success)
        await on.close()
      }
    >
      <h2>"Send an invitation"</h2>
      <Field label="Their name" name="name" required autocomplete="off"/>
      <Field label="Their email" name="email" type="email" required autocomplete="off"/>
      <label>
        "Their role"
        <select name="role">
          for role in Role.all key role { <option value={role}>{label(role)}</option> }
        </select>
      </label>
      <p class="muted">"A coordinator can demote or disable any other, including you."</p>
      <footer>
        <button type="button" on.click={on.close()}>"Cancel"</button>
        <button class="primary">"Invite"</button>
      </footer>
    </form>
  </Dialog>
}

view RenameDialog(person: Person, on.close) {
  var draft = Draft.of(person.name)

  <Dialog aria-label="Renaming" on.close={on.close()}>
    <form
      edits={edit @draft}
      key={person.id}
      on.submit={
        await Server.people.rename(person.id, form)
        await on.close()
      }
    >
      <h2>"Rename {person.email}"</h2>
      <Field label="Their name" value={edit @draft} required/>
      <footer>
        <button type="button" on.click={on.close()}>"Cancel"</button>
        <button class="primary">"Save"</button>
      </footer>
    </form>
  </Dialog>
}
