// The dialog in which a planner changes someone's standing, or an admin changes their role.
import widgets/dialog { Dialog }
import ../../src/people { Person }
import ../../src/roles { Role }

pub view PersonDialog(person: Person, is_admin: Bool, on.close) {
  <Dialog aria-label={person.name} on.close={on.close()}>
    <div class="stack">
      <hgroup><h2>{person.name}</h2><p>{person.email}</p></hgroup>
      if is_admin {
        <div class="segmented" role="group" aria-label="Role">
          for role in Role.all key role {
            <button
              aria-label="Make {role.name}"
              style.text-transform="capitalize"
              aria-pressed={role == person.role}
              on.click={await Server.people.set_role(person.id, role)}
            >
              {role.name}
            </button>
          }
        </div>
      }
      <p class="muted">
        "Someone who has left can't sign in, and their apprenticeships end for good. Their hours stay on the chart, drawn as uncovered."
      </p>
      <div class="row">
        if person.is_disabled {
          <button on.click={await Server.people.set_disabled(person.id, false)}>
            "Welcome back"
          </button>
        } else if person.is_invited {
          <button on.click={await Server.people.withdraw(person.id)}>
            "Withdraw the invitation"
          </button>
        } else {
          <button on.click={await Server.people.set_disabled(person.id, true)}>
            "Mark as having left"
          </button>
        }
        <button class="primary end" autofocus on.click={on.close()}>"Done"</button>
      </div>
    </div>
  </Dialog>
}
