// The coordinators' list of accounts, where they invite people and give out roles.
import editing { Draft }
import icons { Icon }
import extra/data_table { DataTable, FilterOption }
import widgets/dialog { Dialog }
import widgets/menus { Menu, MenuItem }
import widgets/toasts
import ../../src/people { Person }
import ../../src/roles { Role }
import ./asking
import ./layout { Field, Shell }

table label(role: Role) -> Str {
  :member      => "Member"
  :leader      => "Squad leader"
  :coordinator => "Coordinator"
}

view PeopleScreen() at "/people" in Shell {
  live everyone = await Server.people.list()
  live roles = Role.all.map(role => FilterOption { value: role.name, label: label(role) })
  live columns = [
    data_table.column("name", "Name"),
    data_table.column("email", "Email"),
    data_table.column("role", "Role", filter: true, options: @roles),
    data_table.actions_column("Actions"),
  ]
  live table = data_table.table(@everyone, person => person.id, @columns, default_sort: "name")
  var is_inviting = false
  var renaming_id: Text? = none

  <title>"Accounts"</title>
  <header>
    <hgroup>
      <h1>"Accounts"</h1>
      <p>"Who can sign in, and as what. To let someone shop, enroll them under Members."</p>
    </hgroup>
    <button class="primary" on.click={@is_inviting = true}>
      <Icon name={icons.mail}/>"Invite someone"
    </button>
  </header>
  <DataTable table={@table} label="Accounts">
    view cell(person, field) {
      match field {
        "name" => <span class="row">
          {person.name}
          if person.is_invited { <span class="badge">"Invited"</span> }
          if person.is_disabled { <span class="badge danger">"Disabled"</span> }
        </span>
        "actions" => <PersonMenu person={person} on.rename={@renaming_id = person.id}/>
        else => "{@table.cell_text(person, field)}"
      }
    }
  </DataTable>
  if @is_inviting { <InviteDialog on.close={@is_inviting = false}/> }
  if @everyone.first_where(it => it.id == @renaming_id) is some(person) {
    <RenameDialog person={person} on.close={@renaming_id = none}/>
  }
}

const disabling_warning =
  "They won't be able to sign in or shop, and their upcoming shifts are canceled."

fn leader_warning(shifts_led: Int) -> Text {
  match shifts_led {
    0 => ""
    1 => "1 shift that's still to come would lose its leader."
    else => "{shifts_led} shifts that are still to come would lose their leader."
  }
}

view PersonMenu(person: Person, on.rename) {
  // For a change that takes them off the shifts that they lead.
  fn is_sure(question: Str, accept: Str, detail: Str = "") -> Bool {
    await asking.is_sure(question, accept, () => {
      Text("{detail} {leader_warning(await Server.people.shifts_led(person.id))}".trim())
    })
  }

  fn set_role(role: Role) {
    if role is not :member or await is_sure("Make {person.name} a member?", "Make them a member") {
      await Server.people.set_role(person.id, role)
    }
  }

  fn disable() {
    if await is_sure("Disable {person.name}'s account?", "Disable it", detail: disabling_warning) {
      await Server.people.set_disabled(person.id, true)
    }
  }

  fn withdraw() {
    if await is_sure("Delete {person.name}'s invitation?", "Delete it") {
      await Server.people.withdraw(person.id)
    }
  }

  <Menu class="ghost icon small" aria-label="Change {person.email}">
    view label() { <Icon name={icons.ellipsis}/> }
    <MenuItem on.click={on.rename()}>"Rename"</MenuItem>
    if person.may_change {
      for role in Role.all.filter(it => it != person.role) key role {
        <MenuItem on.click={await set_role(role)}>"Make a {label(role).lower_ascii()}"</MenuItem>
      }
      if person.is_disabled {
        <MenuItem on.click={await Server.people.set_disabled(person.id, false)}>"Enable"</MenuItem>
      } else {
        <MenuItem on.click={await disable()}>"Disable"</MenuItem>
      }
      if person.is_invited {
        <MenuItem on.click={await withdraw()}>"Delete the invitation"</MenuItem>
      }
    }
  </Menu>
}

fn invitation_news(kept_role: Role?) -> Text {
  role = kept_role else return "The invitation is on its way."
  "A new link is on its way. They're still a {label(role).lower_ascii()}."
}

view InviteDialog(on.close) {
  <Dialog aria-label="Invitation" on.close={on.close()}>
    <form
      on.submit={
        kept_role = await Server.people.invite(form)
        toasts.show(invitation_news(kept_role), kind: :success)
        await on.close()
      }
    >
      <h2>"Send an invitation"</h2>
      <Field label="Their name" name="name" required autocomplete="off"/>
      <Field label="Their email" name="email" type="email" required autocomplete="off"/>
      <label>
        "Their role"
        <select name="role">
          for role in Role.all key role { <option value={role}>{label(role)}</option> }
        </select>
      </label>
      <p class="muted">"A coordinator can demote or disable any other, including you."</p>
      <footer>
        <button type="button" on.click={on.close()}>"Cancel"</button>
        <button class="primary">"Invite"</button>
      </footer>
    </form>
  </Dialog>
}

view RenameDialog(person: Person, on.close) {
  var draft = Draft.of(person.name)

  <Dialog aria-label="Renaming" on.close={on.close()}>
    <form
      edits={edit @draft}
      key={person.id}
      on.submit={
        await Server.people.rename(person.id, form)
        await on.close()
      }
    >
      <h2>"Rename {person.email}"</h2>
      <Field label="Their name" value={edit @draft} required/>
      <footer>
        <button type="button" on.click={on.close()}>"Cancel"</button>
        <button class="primary">"Save"</button>
      </footer>
    </form>
  </Dialog>
}
