// The invitations that a household has sent, and those that are waiting for the user.
import messages { translate }
import ../../src/invitations { Waiting }
import ./layout { Field }

table Say                              | text: Literal? {
  invited(person: Text, address: Text) | `{person} ({address}) has invited you to join.`
  join(household: Text)                | `Join {household}`
  withdraw(address: Text)              | `Withdraw the invitation to {address}`
}

Say is translated

pub view InviteForm() {
  <form
    class="card"
    on.submit={
      await Server.invitations.invite(form)
      form.reset()
    }
  >
    <h2>{translate("Invite a relative")}</h2>
    <p class="muted">
      {translate(
        "Ask them to sign in with this address, and they'll find the invitation waiting. Once they accept, they can see and change your remembrance days."
      )}
    </p>
    <Field
      label={translate("Their email")}
      name="address"
      type="email"
      required
      autocomplete="off"
    />
    <footer><button class="primary">{translate("Invite")}</button></footer>
  </form>
}

pub view InvitedRow(address: Text) {
  <li class="invited">
    <div>{address} " " <small>{translate("Hasn't answered yet")}</small></div>
    <button
      class="ghost"
      aria-label={say(:withdraw(address))}
      on.click={await Server.invitations.withdraw(address)}
    >
      {translate("Withdraw")}
    </button>
  </li>
}

pub view WaitingInvitations() {
  live waiting = Server.invitations.waiting()

  for invitation in @waiting else [] { <InvitationCard invitation={invitation}/> }
}

view InvitationCard(invitation: Waiting) {
  <div class="card row invitation">
    <hgroup>
      <h2>{invitation.household}</h2>
      <p>{say(:invited(invitation.invited_by, invitation.their_address))}</p>
    </hgroup>
    <button
      class="primary end"
      aria-label={say(:join(invitation.household))}
      on.click={await Server.invitations.accept(invitation.household_id)}
    >
      {translate("Join")}
    </button>
    <button on.click={await Server.invitations.decline(invitation.household_id)}>
      {translate("Decline")}
    </button>
  </div>
}
