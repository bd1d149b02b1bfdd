// Asking to remove a household's head, and the request while it's open.
import calls
import locale
import messages { translate }
import widgets/dialog
import ../../src/households { Relative }
import ../../src/removal_requests { OpenRequest }

table Say                        | text: Literal? {
  ask(head: Text)                | `Ask to remove {head}`
  ask_question(head: Text)       | `Ask to remove {head} from the household?`
  asked(asker: Text, head: Text) | `{asker} has asked to remove {head} from the household.`
  asked_of_you(asker: Text)      | `{asker} has asked to remove you from the household.`
  removable(date: Text)          | `From {date}, any other member can remove the head.`
}

Say is translated

pub view AskToRemoveButton(head: Relative) {
  <button
    class="ghost"
    aria-label={say(:ask(head.name))}
    on.click={
      head_id = head.id
      if await dialog.confirm(
        say(:ask_question(head.name)),
        translate(
          "They'll be told by email, and can turn it down. If they haven't after 30 days, any other member can remove them."
        ),
        accept: translate("Yes, ask"),
      ) {
        await Server.removal_requests.ask(head_id)
      }
    }
  >
    {translate("Ask to remove")}
  </button>
}

pub view RemovalCard(open: OpenRequest) {
  live request = open.request
  live decision = calls.deciding_on(@request)

  <div class="card row removal">
    <hgroup>
      <h2>
        {say(
          if open.may_turn_down {
            :asked_of_you(@request.asker)
          } else {
            :asked(@request.asker, @request.head)
          }
        )}
      </h2>
      <p>{say(:removable(locale.date(@request.removable_from, :long)))}</p>
    </hgroup>
    if open.may_turn_down or open.may_withdraw {
      <button class="end" on.click={await Server.removal_requests.end(@decision.seen)}>
        {
          if open.may_turn_down {
            translate("Turn it down")
          } else {
            translate("Withdraw the request")
          }
        }
      </button>
    }
  </div>
}
