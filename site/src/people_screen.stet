// The engineer's list of accounts. For anyone else the query is refused, and they get the error
// page.
import extra/data_table { column }
import widgets/dialog
import ../../share/customers { Customer }
import ../../src/people { Person }
import ../../src/roles { Role }
import ./layout { EmailField, Field, Shell }

view PeopleScreen() at "/people" in Shell {
  live everyone = await Server.people.list()
  live columns = [
    column("name", "Name"),
    column("email", "Email", cell_class: "wrap"),
    column("role", "Role"),
    data_table.actions_column("Actions", width: 320),
  ]
  live table = data_table.table(@everyone, person => person.id, @columns, default_sort: "name")

  <title>"People"</title>
  <header>
    <hgroup>
      <h1>"People"</h1>
      <p>
        "Disabling an account signs it out, and sets its waiting requests aside. Its approved blocks stay."
      </p>
    </hgroup>
  </header>
  <div class="card stack">
    <data_table.DataTable table={@table} label="People">
      view cell(person, field) {
        match field {
          "name" => "{person.name}"
          "email" => <span class="written">{as_customer(person).marked_email(:alone)}</span>
          "role" => <RoleBadges person={person}/>
          else => if person.may_change {
            <span class="buttons"><PersonButtons person={person}/></span>
          }
        }
      }
    </data_table.DataTable>
  </div>
  <InviteForm/>
}

// An invitee who has no routes isn't on her other screens, so "invited" is mark enough.
fn as_customer(person: Person) -> Customer {
  Customer {
    id: person.id,
    name: person.name,
    email: person.email,
    is_unjoined: person.is_invited_holder,
  }
}

view RoleBadges(person: Person) {
  <span class="row">
    <span class="badge" class.primary={person.role is :engineer}>{person.role.name}</span>
    if person.is_invited { <span class="badge warning">"invited"</span> }
    if person.is_disabled { <span class="badge danger">"disabled"</span> }
    if person.set_aside > 0 {
      <span class="badge set-aside">"{person.set_aside} set aside"</span>
    }
  </span>
}

view PersonButtons(person: Person) {
  live other_role: Role = if person.role is :engineer { :customer } else { :engineer }
  live verb = if person.is_disabled { "Enable" } else { "Disable" }

  // An engineer sees every customer's blocks, so one slip of the mouse mustn't make one.
  fn change_role(role: Role) {
    if role is :engineer {
      question: Text = "Make {as_customer(person).marked_email(:alone)} an engineer?"
      if not await dialog.confirm(question, engineers_power, accept: "Make engineer") { return }
    }

    await Server.people.set_role(person.id, role)
  }

  <button
    class="small"
    aria-label="Make {person.email} {@other_role.name}"
    on.click={await change_role(@other_role)}
  >
    "Make {@other_role.name}"
  </button>
  <button
    class="small"
    aria-label="{@verb} {person.email}"
    on.click={await Server.people.set_disabled(person.id, not person.is_disabled)}
  >
    {@verb}
  </button>
  if person.is_invited {
    <button
      class="small"
      aria-label="Delete {person.email}"
      on.click={await Server.people.withdraw(person.id)}
    >
      "Delete"
    </button>
  }
}

const engineers_power =
  "An engineer sees and decides every request, and can demote or disable any other, including you."

view InviteForm() {
  <form
    class="card short-form"
    on.submit={
      await Server.people.invite(form)
      form.reset()
    }
  >
    <h2>"Invite someone"</h2>
    <Field label="Their name" name="name" required autocomplete="off"/>
    <EmailField label="Their email" autocomplete="off"/>
    <label>
      "Their role"
      <select name="role">
        for role in Role.all key role { <option value={role}>{role.name}</option> }
      </select>
    </label>
    <p class="muted">{engineers_power}</p>
    <button class="primary">"Invite"</button>
  </form>
}
