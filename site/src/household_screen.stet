// The user's household, and who is in it.
import avatar { Avatar }
import calls
import editing { Draft }
import messages { translate }
import widgets/dialog
import ../../src/households { OwnHousehold, Relative, Roster }
import ../../src/invitations
import ../../src/reminders
import ../../src/removal_requests
import ./invitation_cards { InviteForm, InvitedRow, WaitingInvitations }
import ./layout { Field, Heading, SaveOrCancel, Shell }
import ./reminder_card { ReminderCard, page_language }
import ./removal_card { AskToRemoveButton, RemovalCard }

table Say                     | text: Literal? {
  remove(name: Text)          | `Remove {name}`
  remove_question(name: Text) | `Remove {name} from the household?`
}

Say is translated

view HouseholdScreen() at "/household" in Shell {
  live household = await Server.households.mine()
  live sent = await Server.invitations.sent()
  live removal = await Server.removal_requests.current()
  live choices = await Server.reminders.mine()
  var is_renaming = false

  if @household is some(own) {
    <Heading
      title={own.name}
      about={translate("Everyone here shares the same observances and remembrance days.")}
    >
      <button on.click={@is_renaming = true}>{translate("Rename")}</button>
      <LeaveButton roster={own.roster}/>
    </Heading>
    if @is_renaming {
      <RenameForm household={own} on.close={@is_renaming = false}/>
    }
    if @removal is some(open) { <RemovalCard open={open}/> }
    <WaitingInvitations/>
    is_head = own.roster.members.any(relative => relative.is_me and relative.is_head)
    <div class="columns">
      <div class="card stack">
        <h2>{translate("Members")}</h2>
        <ul class="list members">
          for relative in own.roster.members {
            <MemberRow
              relative={relative}
              may_remove={
                if relative.is_head { @removal?.may_remove_head else false } else { is_head }
              }
              may_ask={relative.is_head and not is_head and @removal is none}
            />
          }
          for address in @sent { <InvitedRow address={address}/> }
        </ul>
      </div>
      <InviteForm/>
    </div>
    <ReminderCard saved={@choices} key={page_language().name}/>
  } else {
    <Heading title={translate("Household")}/>
    <NoHousehold/>
  }
}

// Takes the place of whatever needs a household.
pub view NoHousehold() {
  <WaitingInvitations/>
  <form class="card" on.submit={await Server.households.start(form)}>
    <h2>{translate("Start your household")}</h2>
    <p class="muted">
      {translate(
        "A household follows the temple's observances, and keeps its own days for remembering ancestors. If your family already has one, ask them to invite you."
      )}
    </p>
    <Field
      label={translate("Household name")}
      name="name"
      placeholder={translate("The Chen family")}
      required
    />
    <footer><button class="primary">{translate("Start the household")}</button></footer>
  </form>
}

view RenameForm(household: OwnHousehold, on.close) {
  var draft = Draft.of(household.name)

  <form
    class="card"
    edits={edit @draft}
    key={household.roster.household_id}
    on.submit={
      await Server.households.rename(form)
      on.close()
    }
  >
    <Field label={translate("Household name")} value={edit @draft} required autofocus/>
    <SaveOrCancel on.cancel={on.close()}/>
  </form>
}

view MemberRow(relative: Relative, may_remove: Bool, may_ask: Bool) {
  <li>
    <Avatar name={relative.name}/>
    <div>
      {relative.name} if relative.is_head {
        " " <small>{translate("Head of the household")}</small>
      }
    </div>
    if relative.is_me { <span class="badge">{translate("You")}</span> }
    if may_ask { <AskToRemoveButton head={relative}/> }
    if may_remove {
      <button
        class="ghost"
        aria-label={say(:remove(relative.name))}
        on.click={
          question = say(:remove_question(relative.name))
          if await dialog.confirm(
            question,
            accept: translate("Yes, remove them"),
            is_destructive: true,
          ) {
            await Server.households.remove_member(relative.id)
          }
        }
      >
        {translate("Remove")}
      </button>
    }
  </li>
}

view LeaveButton(roster: Roster) {
  live decision = calls.deciding_on(roster)
  live warning = if roster.members.size == 1 {
    translate("You're its last member, so its remembrance days will be deleted for good.")
  } else {
    translate("You'll no longer see its remembrance days.")
  }

  <button
    on.click={
      question = translate("Leave this household?")
      if await dialog.confirm(
        question,
        @warning,
        accept: translate("Yes, leave"),
        is_destructive: true,
      ) {
        await Server.households.leave(@decision.seen)
      }
    }
  >
    {translate("Leave")}
  </button>
}
