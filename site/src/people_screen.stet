// The trainer's list of accounts. For anyone else the query is refused, and they get the error
// page.
import avatar { Avatar }
import icons { Icon }
import extra/data_table { Query, column }
import widgets/dialog
import widgets/menus
import widgets/toasts
import ../../src/people { Person }
import ./layout { Field, FormDialog, Shell }
import ./table_search

view PeopleScreen() at "/people" in Shell {
  live everyone = await Server.people.list()
  live columns = [
    column("record.name", "Name", also_shows: ["shown"]),
    column("record.email", "Email"),
    column("record.role", "Account"),
    data_table.actions_column("Actions"),
  ]
  var query = Query {}
  live matching = table_search.matching(@everyone, @query, @columns, cell_text)
  live table = data_table.table(
    @matching.rows,
    found => found.record.id,
    @columns,
    @query,
    default_sort: "record.name",
    on.query: @query = value,
  )
  var is_inviting = false

  <title>"People"</title>
  <header>
    <hgroup>
      <h1>"People"</h1>
      <p>"Choose a client to see their packs or record a purchase."</p>
    </hgroup>
    <button class="primary" on.click={@is_inviting = true}>
      <Icon name={icons.user_plus}/>
      "Invite a client"
    </button>
  </header>
  <data_table.Search table={@table}/>
  <data_table.Table table={@table} label="People">
    view cell(found, field) {
      person = found.record

      match field {
        "record.name" => <a class="person row-link" href="/people/{person.id}">
          <Avatar name={Str(person.name)} aria-hidden="true"/>{person.name}
        </a>
        "record.role" => <AccountBadge person={person}/>
        "actions" => if person.may_change { <PersonMenu person={person}/> }
        else => "{cell_text(person, field)}"
      }
    }
  </data_table.Table>
  if @table.page_count > 1 { <data_table.Footer table={@table}/> }
  if @is_inviting { <InviteDialog on.close={@is_inviting = false}/> }
}

// What a cell shows, and so what a search finds. A button doesn't count.
fn cell_text(person: Person, field: Str) -> Text {
  match field {
    "record.name" => "{person.name}"
    "record.email" => "{person.email}"
    "record.role" => account_look(person).0
    else => ""
  }
}

fn account_look(person: Person) -> (Literal, Literal) {
  if person.is_disabled { return ("Disabled", "danger") }
  if person.role is :trainer { return ("Trainer", "primary") }
  if person.is_invited { ("Invited", "warning") } else { ("Client", "") }
}

view AccountBadge(person: Person) {
  (label, tone) = account_look(person)

  <span class="badge {tone}">{label}</span>
}

view PersonMenu(person: Person) {
  fn make_trainer() {
    detail = "A trainer sees every client's packs, and can demote or disable you."
    if await dialog.confirm("Make {person.name} a trainer?", detail, accept: "Make a trainer") {
      await Server.people.set_role(person.id, :trainer)
    }
  }

  <menus.Menu class="ghost icon small" aria-label="Manage {person.email}">
    view label() { <Icon name={icons.ellipsis}/> }
    if person.role is :trainer {
      <menus.MenuItem on.click={await Server.people.set_role(person.id, :client)}>
        "Make a client"
      </menus.MenuItem>
    } else {
      <menus.MenuItem on.click={await make_trainer()}>"Make a trainer…"</menus.MenuItem>
    }
    <menus.MenuItem on.click={await Server.people.set_disabled(person.id, not person.is_disabled)}>
      if person.is_disabled { "Enable account" } else { "Disable account" }
    </menus.MenuItem>
    if person.is_invited {
      <menus.MenuItem on.click={await Server.people.withdraw(person.id)}>
        "Withdraw invitation"
      </menus.MenuItem>
    }
  </menus.Menu>
}

view InviteDialog(on.close) {
  <FormDialog title="Invite a client" on.close={on.close()}>
    <form
      on.submit={
        await Server.people.invite(form)
        toasts.show("The invitation is on its way.", kind: :success)
        await on.close()
      }
    >
      <p class="muted">
        "They'll get a link to choose a password. You can record their pack right away."
      </p>
      <Field label="Their name" name="name" required autocomplete="off"/>
      <Field label="Their email" name="email" type="email" required autocomplete="off"/>
      <footer>
        <button type="button" on.click={on.close()}>"Cancel"</button>
        <button class="primary">"Invite"</button>
      </footer>
    </form>
  </FormDialog>
}
