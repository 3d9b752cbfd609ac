// The manager's list of accounts, where workers are posted to their stands.
import icons { Icon }
import extra/data_table { DataTable, Query, actions_column, column }
import widgets/dialog
import widgets/menus { Menu, MenuItem }
import widgets/toasts
import ../../src/people { Person }
import ../../src/stands { ListedStand }
import ./entries { EntryIdField, new_entry_id }
import ./layout { Field, FormButtons, Office }

view PeopleScreen(
  edit search: Text = "",
  edit filter: Text = "",
  edit sort: Text = "",
  edit page: Int = 1,
  edit page_size: Int = 25,
) at "/manage/people" in Office {
  live choices = await Server.stands.list()

  // An awaited call can use only the screen's parameters, and so can't be given `query`.
  live query = query_of(@search, @filter, @sort, @page, @page_size)
  live found = await Server.people.list(query_of(@search, @filter, @sort, @page, @page_size))
  live columns = [
    column("name", "Name"),
    column("email", "Email", sortable: false),
    column("job", "Job"),
    actions_column("Change"),
  ]
  live accounts = data_table.table(
    @found.rows,
    person => person.id,
    @columns,
    @query,
    default_sort: "job",
    server_total: @found.total,
    is_loading: @found.query != @query,
    on.query: (@search, @filter, @sort, @page, @page_size) = value.parts(),
  )
  var is_inviting = false

  <title>"People"</title>
  <header>
    <hgroup>
      <h1>"People"</h1>
      <p>"Fans join by themselves. Post someone to a stand, and they get its counter."</p>
    </hgroup>
    <button class="primary" on.click={@is_inviting = true}>"Invite someone"</button>
  </header>
  <DataTable table={@accounts} label="People">
    view cell(person, field) {
      match field {
        "job" => <Job person={person}/>
        "actions" => <PersonMenu person={person} choices={@choices}/>
        else => "{@accounts.cell_text(person, field)}"
      }
    }
  </DataTable>
  if @is_inviting {
    <InviteDialog choices={@choices} on.close={@is_inviting = false}/>
  }
}

fn query_of(search: Str, filter: Str, sort: Str, page: Int, page_size: Int) -> Query {
  Query { search, filter, sort, page, page_size }
}

view Job(person: Person) {
  <span class="job">{person.job}</span>
  if person.is_invited { " " <span class="badge">"Invited"</span> }
  if person.is_disabled { " " <span class="badge danger">"Disabled"</span> }
}

view PersonMenu(person: Person, choices: [ListedStand]) {
  <Menu class="ghost icon" aria-label="Change {person.email}">
    view label() { <Icon name={icons.ellipsis}/> }
    for stand in choices if stand.id != person.stand_id and not person.is_disabled {
      <MenuItem on.click={await Server.people.post(person.id, stand.id, new_entry_id())}>
        "Post to {stand.details.name}"
      </MenuItem>
    }
    if person.stand_id is not none {
      <MenuItem on.click={await Server.people.post(person.id, none, new_entry_id())}>
        "Take off their stand"
      </MenuItem>
    }
    if not person.is_me { <AccountChoices person={person}/> }
  </Menu>
}

view AccountChoices(person: Person) {
  <hr/>
  if person.role is :manager {
    <MenuItem on.click={await Server.people.set_role(person.id, :member, new_entry_id())}>
      "Remove as manager"
    </MenuItem>
  } else {
    <MenuItem on.click={await promote(person)}>"Make a manager"</MenuItem>
  }
  <MenuItem
    on.click={await Server.people.set_disabled(person.id, not person.is_disabled, new_entry_id())}
  >
    if person.is_disabled { "Enable account" } else { "Disable account" }
  </MenuItem>
  if person.is_invited {
    <MenuItem on.click={await Server.people.withdraw(person.id)}>"Withdraw invitation"</MenuItem>
  }
}

const manager_warning = "A manager can demote or disable any other manager, including you."

fn promote(person: Person) {
  if await dialog.confirm(
    "Make {person.name} a manager?",
    detail: manager_warning,
    accept: "Promote",
  ) {
    await Server.people.set_role(person.id, :manager, new_entry_id())
  }
}

view InviteDialog(choices: [ListedStand], on.close) {
  <dialog.Dialog aria-label="Invitation" on.close={on.close()}>
    <h2>"Invite someone"</h2>
    <form
      on.submit={
        await Server.people.invite(form)
        toasts.show("They've been sent a link to choose a password.", kind: :success)
        await on.close()
      }
    >
      <Field label="Their name" name="name" required autocomplete="off" autofocus/>
      <Field label="Their email" name="email" type="email" required autocomplete="off"/>
      <label>
        "Their stand"
        <select name="stand_id">
          <option value="">"None"</option>
          for stand in choices { <option value={stand.id}>{stand.details.name}</option> }
        </select>
      </label>
      <label>
        "Their role"
        <select name="role">
          <option value="member">"Worker or fan"</option>
          <option value="manager">"Manager"</option>
        </select>
      </label>
      <small class="muted">{manager_warning}</small>
      <EntryIdField/>
      <FormButtons label="Invite" on.cancel={on.close()}/>
    </form>
  </dialog.Dialog>
}
