// The planners' list of accounts. For anyone else the query is refused, and they get the error
// page.
import avatar { Avatar }
import fields
import icons { Icon }
import extra/data_table
import ../../src/account
import ../../src/people { Person }
import ./invite_dialog { InviteDialog }
import ./layout { Shell }
import ./person_dialog { PersonDialog }

pub data Line { person: Person, standing: Text }
pub Line is fields.Fields

fn standing_of(person: Person) -> Text {
  if person.is_disabled { "Has left" } else if person.is_invited { "Invited" } else { "Lives here" }
}

view PeopleScreen() at "/people" in Shell {
  live everyone = await Server.people.list()
  live is_admin = await Server.account.is_admin()
  live lines = @everyone.map(person => Line { person, standing: standing_of(person) })
  live columns = [
    data_table.column("person.name", "Name"),
    data_table.column("person.email", "Email"),
    data_table.column("person.role", "Role"),
    data_table.column("standing", "Standing"),
    data_table.actions_column("Actions"),
  ]

  live table =
    data_table.table(@lines, line => copy line.person.id, @columns, default_sort: "person.name")
  var is_inviting = false
  var changing_id: Text? = none

  <title>"People"</title>
  <header>
    <hgroup>
      <h1>"People"</h1>
      <p>"Planners keep the list of work and invite members. Admins also give out roles."</p>
    </hgroup>
    <button class="primary" on.click={@is_inviting = true}>
      <Icon name={icons.user_plus}/>
      "Invite someone"
    </button>
  </header>
  <div class="card stack">
    <data_table.Search table={@table}/>
    <data_table.Table table={@table} label="People">
      view cell(line, field) {
        match field {
          "person.name" => <span class="me">
            <Avatar name={line.person.name}/>{line.person.name}
          </span>
          "actions" => if line.person.may_change {
            <button
              class="ghost icon small"
              aria-label="Change {line.person.name}"
              on.click={@changing_id = line.person.id}
            >
              <Icon name={icons.pencil}/>
            </button>
          }
          else => "{@table.cell_text(line, field)}"
        }
      }
    </data_table.Table>
    if @table.page_count > 1 { <data_table.Footer table={@table}/> }
  </div>
  if @is_inviting {
    <InviteDialog is_admin={@is_admin} on.close={@is_inviting = false}/>
  }
  if @everyone.first_where(person => @changing_id == person.id) is some(person) {
    <PersonDialog person={person} is_admin={@is_admin} on.close={@changing_id = none}/>
  }
}
