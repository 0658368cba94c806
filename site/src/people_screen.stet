// The trainer's list of accounts. For anyone else the query is refused, and they get the error
// page.
import avatar { Avatar }
import icons { Icon }
import widgets/dialog
import widgets/menus
import widgets/toasts
import ../../src/people { Person }
import ./layout { Field, FormDialog, Shell }
import ./searchable_table { Column, SearchableTable }

type PersonField = name | email | role

view PeopleScreen() at "/people" in Shell {
  live everyone = await Server.people.list()
  live columns: List<Column<PersonField>> = [
    Column { field: :name, label: "Name" },
    Column { field: :email, label: "Email" },
    Column { field: :role, label: "Account" },
  ]
  var is_inviting = false

  <title>"People"</title>
  <header>
    <hgroup>
      <h1>"People"</h1>
      <p>"Choose a client to see their packs or record a purchase."</p>
    </hgroup>
    <button class="primary" on.click={@is_inviting = true}>
      <Icon name={icons.user_plus}/>
      "Invite a client"
    </button>
  </header>
  <SearchableTable
    records={@everyone}
    id_of={person => person.id}
    columns={@columns}
    cell_text={cell_text}
    label="People"
  >
    view cell(person, field) {
      match field {
        :name => <a class="person row-link" href="/people/{person.id}">
          <Avatar name={Str(person.name)} aria-hidden="true"/>{person.name}
        </a>
        :email => "{cell_text(person, field)}"
        :role => <AccountBadge person={person}/>
      }
    }
    view actions(person) {
      if person.may_change { <PersonMenu person={person}/> }
    }
  </SearchableTable>
  if @is_inviting { <InviteDialog on.close={@is_inviting = false}/> }
}

// What a cell shows, and so what a search finds.
fn cell_text(person: Person, field: PersonField) -> Text {
  match field {
    :name => "{person.name}"
    :email => "{person.email}"
    :role => account_look(person).0
  }
}

fn account_look(person: Person) -> (Literal, Literal) {
  if person.is_disabled { return ("Disabled", "danger") }
  if person.role is :trainer { return ("Trainer", "primary") }
  if person.is_invited { ("Invited", "warning") } else { ("Client", "") }
}

view AccountBadge(person: Person) {
  (label, tone) = account_look(person)

  <span class="badge {tone}">{label}</span>
}

view PersonMenu(person: Person) {
  fn make_trainer() {
    detail = "A trainer sees every client's packs, and can demote or disable you."
    if await dialog.confirm("Make {person.name} a trainer?", detail, accept: "Make a trainer") {
      await Server.people.set_role(person.id, :trainer)
    }
  }

  <menus.Menu class="ghost icon small" aria-label="Manage {person.email}">
    view label() { <Icon name={icons.ellipsis}/> }
    if person.role is :trainer {
      <menus.MenuItem on.click={await Server.people.set_role(person.id, :client)}>
        "Make a client"
      </menus.MenuItem>
    } else {
      <menus.MenuItem on.click={await make_trainer()}>"Make a trainer…"</menus.MenuItem>
    }
    <menus.MenuItem on.click={await Server.people.set_disabled(person.id, not person.is_disabled)}>
      if person.is_disabled { "Enable account" } else { "Disable account" }
    </menus.MenuItem>
    if person.is_invited {
      <menus.MenuItem on.click={await Server.people.withdraw(person.id)}>
        "Withdraw invitation"
      </menus.MenuItem>
    }
  </menus.Menu>
}

view InviteDialog(on.close) {
  <FormDialog title="Invite a client" on.close={on.close()}>
    <form
      on.submit={
        await Server.people.invite(form)
        toasts.show("The invitation is on its way.", kind: :success)
        await on.close()
      }
    >
      <p class="muted">
        "They'll get a link to choose a password. You can record their pack right away."
      </p>
      <Field label="Their name" name="name" required autocomplete="off"/>
      <Field label="Their email" name="email" type="email" required autocomplete="off"/>
      <footer>
        <button type="button" on.click={on.close()}>"Cancel"</button>
        <button class="primary">"Invite"</button>
      </footer>
    </form>
  </FormDialog>
}
