// The staff's list of accounts. For anyone else the query is refused, and they get the error page.
import fields
import messages { translate }
import extra/data_table
import widgets/dialog
import ../../src/account
import ../../src/people { Person }
import ../../src/roles { Role }
import ./layout { Field, Heading, Shell }
import ./wording

table Say                             | text: Literal? {
  make(role: Text)                    | `Make {role}`
  make_label(email: Text, role: Text) | `Make {email} {role}`
}

Say is translated

data Row { id: Text, name: Text, email: Text, role: Text }

Row is fields.Fields

fn row_for(person: Person) -> Row {
  Row { id: person.id, name: person.name, email: person.email, role: role_name(person.role) }
}

view PeopleScreen() at "/people" in Shell {
  live everyone = await Server.people.list()
  live is_admin = await Server.account.is_admin()
  live columns = [
    data_table.column("name", translate("Name")),
    data_table.column("email", translate("Email"), width: 260),
    data_table.column("role", translate("Role"), width: 100),
    data_table.column("change", translate("Change"), width: 360, has_data: false),
  ]
  live table = data_table.table(@everyone.map(row_for), row => row.id, @columns)
  var is_inviting = false

  <Heading title={translate("People")} about={translate("Everyone who has an account.")}>
    <button class="primary" on.click={@is_inviting = true}>{translate("Invite someone")}</button>
  </Heading>
  if @is_inviting {
    <InviteDialog is_admin={@is_admin} on.close={@is_inviting = false}/>
  }
  <div class="row"><data_table.Search table={@table}/></div>
  <data_table.Table table={@table} label={translate("People")}>
    view cell(row, field) {
      person = @everyone.first_where(it => it.id == row.id) else return
      if field == "change" {
        if person.may_change { <PersonButtons person={person} is_admin={@is_admin}/> }
      } else {
        "{@table.cell_text(row, field)} "
        if field == "name" and person.is_invited {
          <span class="badge">{translate("Invited")}</span>
        }
      }
    }
  </data_table.Table>
  <data_table.Footer table={@table}/>
}

view PersonButtons(person: Person, is_admin: Bool) {
  <div class="row">
    for role in Role.all.filter(it => is_admin and it != person.role) key role {
      <button
        class="small"
        aria-label={say(:make_label(person.email, role_name(role)))}
        on.click={await Server.people.set_role(person.id, role)}
      >
        {say(:make(role_name(role)))}
      </button>
    }
    verb = if person.is_disabled { translate("Enable") } else { translate("Disable") }
    <button
      class="small"
      aria-label="{verb} {person.email}"
      on.click={await Server.people.set_disabled(person.id, not person.is_disabled)}
    >
      {verb}
    </button>
    if person.is_invited {
      <button
        class="small"
        aria-label={wording.delete_label(person.email)}
        on.click={await Server.people.withdraw(person.id)}
      >
        {translate("Delete")}
      </button>
    }
  </div>
}

view InviteDialog(is_admin: Bool, on.close) {
  <dialog.Dialog aria-label={translate("Invite someone")} on.close={on.close()}>
    <form
      on.submit={
        await Server.people.invite(form)
        on.close()
      }
    >
      <h2>{translate("Invite someone")}</h2>
      <Field label={translate("Their name")} name="name" required autocomplete="off"/>
      <Field
        label={translate("Their email")}
        name="email"
        type="email"
        required
        autocomplete="off"
      />
      <label>
        {translate("Their role")}
        <select name="role">
          for role in Role.all.filter(it => is_admin or it is :member) key role {
            <option value={role}>{role_name(role)}</option>
          }
        </select>
      </label>
      if is_admin {
        <p class="muted">
          {translate("An admin can demote or disable any other admin, including you.")}
        </p>
      }
      <footer>
        <button class="primary">{translate("Invite")}</button>
        <button type="button" on.click={on.close()}>{translate("Cancel")}</button>
      </footer>
    </form>
  </dialog.Dialog>
}

fn role_name(role: Role) -> Text {
  match role {
    :member => translate("member")
    :staff => translate("staff")
    :admin => translate("admin")
  }
}
