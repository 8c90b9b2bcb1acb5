// The supervisors' list of accounts, where they give each leader a table.
import fields
import icons { Icon }
import extra/data_table
import widgets/menus
import ../../src/account
import ../../src/people { Person }
import ../../src/roles { Role }
import ../../src/tables { ListedTable }
import ./layout { Field, Shell }

// The search only reads a row's fields, so these have the words that its cells add.
data Row { person: Person, badges: Text, leads: Text }

Row is fields.Fields

fn Row.new(person: Person) -> Row {
  invited = if person.is_invited { "Invited" } else { "" }
  disabled = if person.is_disabled { "Disabled" } else { "" }
  Row { person, badges: "{invited} {disabled}", leads: table_led(person) }
}

fn table_led(person: Person) -> Text { person.leads.map(it => "Table {it}") else "No table" }

view PeopleScreen() at "/people" in Shell {
  live everyone = await Server.people.list()
  live hall_tables = await Server.tables.list()
  live me = await Server.account.me()
  live columns = [
    data_table.column("person.name", "Name", also_shows: ["person.email", "badges"]),
    data_table.column("person.role", "Role"),
    data_table.column("leads", "Leads", sortable: false),
    data_table.actions_column("Account"),
  ]
  live table = data_table.table(
    @everyone.map(person => Row(person)),
    row => row.person.id,
    @columns,
    default_sort: "person.name",
    is_paged: false,
  )

  <title>"People"</title>
  <header>
    <hgroup>
      <h1>"People"</h1>
      <p>"Leaders can join by themselves, but see nothing until you give them a table."</p>
    </hgroup>
    <div class="search-box"><data_table.Search table={@table}/></div>
  </header>
  <data_table.Table table={@table} label="People">
    view cell(row, field) {
      person = row.person
      match field {
        "person.name" => <PersonName person={person}/>
        "leads" => <TablePicker person={person} choices={@hall_tables}/>
        "actions" => if person.may_change { <PersonMenu person={person} is_admin={@me.is_admin}/> }
        else => "{@table.cell_text(row, field)}"
      }
    }
  </data_table.Table>
  <h2>"Invite someone"</h2>
  <InvitationForm is_admin={@me.is_admin}/>
}

view PersonName(person: Person) {
  <span class="row">
    <strong>{person.name}</strong>
    <span class="muted">{person.email}</span>
    if person.is_invited { <span class="badge">"Invited"</span> }
    if person.is_disabled { <span class="badge danger">"Disabled"</span> }
  </span>
}

view TablePicker(person: Person, choices: [ListedTable]) {
  <menus.Select aria-label="Table for {person.email}" class="small">
    view label() { {table_led(person)} }
    <menus.Option
      selected={person.leads is none}
      on.click={await Server.tables.seat(person.id, none)}
    >
      "No table"
    </menus.Option>
    for choice in choices {
      <menus.Option
        selected={person.leads == choice.number}
        on.click={await Server.tables.seat(person.id, choice.number)}
      >
        "Table {choice.number} "
        <span class="muted">{choice.details.area}</span>
      </menus.Option>
    }
  </menus.Select>
}

view PersonMenu(person: Person, is_admin: Bool) {
  <menus.Menu aria-label="Change {person.email}" class="ghost icon small">
    view label() { <Icon name={icons.ellipsis}/> }
    for role in Role.all.filter(it => is_admin and it != person.role) key role {
      <menus.MenuItem on.click={await Server.people.set_role(person.id, role)}>
        "Make {role.name}"
      </menus.MenuItem>
    }
    <menus.MenuItem on.click={await Server.people.set_disabled(person.id, not person.is_disabled)}>
      if person.is_disabled { "Enable" } else { "Disable" }
    </menus.MenuItem>
    if person.is_invited {
      <menus.MenuItem on.click={await Server.people.withdraw(person.id)}>
        "Withdraw the invitation"
      </menus.MenuItem>
    }
  </menus.Menu>
}

view InvitationForm(is_admin: Bool) {
  <form
    class="card fields-in-a-row"
    on.submit={
      await Server.people.invite(form)
      form.reset()
    }
  >
    <Field label="Their name" name="name" required autocomplete="off"/>
    <Field label="Their email" name="email" type="email" required autocomplete="off"/>
    <label>
      "Their role"
      <select name="role">
        for role in Role.all.filter(it => is_admin or it is :leader) key role {
          <option value={role}>{role.name}</option>
        }
      </select>
    </label>
    <button class="primary">"Invite"</button>
    if is_admin {
      <p class="muted">"An admin can demote or disable any other admin, including you."</p>
    }
  </form>
}
