// Head office's list of accounts. For anyone else the query is refused, and they get the error
// page.
import icons { Icon }
import extra/data_table
import widgets/dialog
import widgets/menus
import ../../src/account
import ../../src/people { Person }
import ../../src/roles { Role }
import ../../src/stores { Store }
import ./layout { Field, Shell }

view PeopleScreen() at "/people" in Shell {
  live everyone = await Server.people.list()
  live all_stores = await Server.stores.list()
  live me = await Server.account.me()
  live columns = [
    data_table.column("name", "Name"),
    data_table.column("email", "Email"),
    data_table.column("role", "Role", filter: true),
    data_table.column("store", "Store", filter: true),
    data_table.actions_column("Change"),
  ]
  live table = data_table.table(@everyone, person => person.id, @columns, default_sort: "name")
  var is_inviting = false

  <title>"People"</title>
  <header>
    <hgroup><h1>"People"</h1><p>"A cashier sees nothing until they're put in a store."</p></hgroup>
    <button class="primary" on.click={@is_inviting = true}>
      <Icon name={icons.plus}/>"Invite someone"
    </button>
  </header>
  <data_table.DataTable table={@table} label="Accounts">
    view cell(person, field) {
      match field {
        "name" => <PersonName person={person}/>
        "store" => <Workplace person={person} choices={@all_stores}/>
        "actions" => if person.may_change { <PersonMenu person={person} is_admin={@me.is_admin}/> }
        else => "{@table.cell_text(person, field)}"
      }
    }
  </data_table.DataTable>
  if @is_inviting {
    <InviteDialog choices={@all_stores} is_admin={@me.is_admin} on.close={@is_inviting = false}/>
  }
}

view PersonName(person: Person) {
  "{person.name} "
  if person.is_invited { <span class="badge">"Invited"</span> }
  if person.is_disabled { <span class="badge danger">"Disabled"</span> }
}

view Workplace(person: Person, choices: [Store]) {
  if person.role is :cashier {
    <StoreForm person={person} choices={choices}/>
  } else {
    <span class="muted">{person.store}</span>
  }
}

// Picking a store doesn't save it, since the arrow keys pick each one that they pass, and the
// cashier would be shown its reports.
view StoreForm(person: Person, choices: [Store]) {
  var picked: Text? = none
  live saved = person.store_id else ""
  live field_id: HtmlName = "store-{person.id}"

  <form
    class="row"
    on.submit={
      id = copy (@picked else return)
      Window.focus(@field_id)  // The button is about to go.
      await Server.people.set_store(person.id, if id.is_empty() { none } else { id })
      @picked = none
    }
  >
    <select
      id={@field_id}
      aria-label="Store of {person.email}"
      value={@picked else @saved}
      on.change={@picked = if value == @saved { none } else { value }}
    >
      <StoreOptions choices={choices}/>
    </select>
    if @picked is not none {
      <button class="primary" aria-label="Move {person.email}">"Move"</button>
    }
  </form>
}

view StoreOptions(choices: [Store]) {
  <option value="">"No store yet"</option>
  for store in choices { <option value={store.id}>{store.name}</option> }
}

view PersonMenu(person: Person, is_admin: Bool) {
  <menus.Menu aria-label="Change {person.email}" class="ghost icon small">
    view label() { <Icon name={icons.ellipsis}/> }
    for role in Role.all.filter(it => is_admin and it != person.role) key role {
      <menus.MenuItem on.click={Server.people.set_role(person.id, role)}>
        "Make {role.name}"
      </menus.MenuItem>
    }
    <menus.MenuItem on.click={Server.people.set_disabled(person.id, not person.is_disabled)}>
      if person.is_disabled { "Enable" } else { "Disable" }
    </menus.MenuItem>
    if person.is_invited {
      <menus.MenuItem on.click={Server.people.withdraw(person.id)}>
        "Withdraw the invitation"
      </menus.MenuItem>
    }
  </menus.Menu>
}

view InviteDialog(choices: [Store], is_admin: Bool, on.close) {
  var is_cashier = true

  <dialog.Dialog aria-label="Invitation" on.close={on.close()}>
    <form
      on.submit={
        await Server.people.invite(form)
        on.close()
      }
    >
      <h2>"Invite someone"</h2>
      <Field label="Their name" name="name" required autocomplete="off"/>
      <Field label="Their email" name="email" type="email" required autocomplete="off"/>
      <label>
        "Their role"
        <select name="role" on.change={@is_cashier = value == Role.cashier.name}>
          for role in Role.all.filter(it => is_admin or it is :cashier) key role {
            <option value={role}>{role.name}</option>
          }
        </select>
      </label>
      if is_admin {
        <small class="muted">
          "An admin can demote or disable any other admin, including you."
        </small>
      }
      if @is_cashier {
        <label>
          "Their store" <select name="store_id"><StoreOptions choices={choices}/></select>
        </label>
      }
      <footer>
        <button type="button" on.click={on.close()}>"Cancel"</button>
        <button class="primary">"Invite"</button>
      </footer>
    </form>
  </dialog.Dialog>
}
