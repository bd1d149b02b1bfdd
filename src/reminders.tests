import tasks
import test_tabs { css }
import server/scenarios { TestClient, kill, start }
import ./account { joined, signed_in }
import ./households { householder, leave_household, remove, roster_of, with_household }
import ./invitations { rejoin, relative_of, send_invitation }
import ./main { play }

pub const named_week = Choices { is_on: true, days_ahead: 7, language: :english, has_names: true }

pub fn choices_of(member: TestClient) -> Choices? { member.send(Server.reminders.mine()) }

pub fn set_choices(member: TestClient, choices: Choices) {
  seen = choices_of(member) else first_choices(:english)
  _ = member.send(Server.reminders.choose(:english, Edit.of(seen, choices)))
}

// The call that the page makes for someone who has never saved their choices.
pub fn first_choosing(choices: Choices) -> calls.ExportCall<Choices> {
  Server.reminders.choose(:english, Edit.of(first_choices(:english), choices))
}

test "a member's choices are their own, and last through a restart" with scenarios {
  play(() => {
    ann = householder("ann")
    bo = relative_of(ann, "bo")
    set_choices(ann, named_week)
    expect [copy bo, signed_in("admin")].all(other => choices_of(other) is none)
    set_choices(bo, Choices { ..named_week, days_ahead: 30 })
    kill()
    start([])
    expect choices_of(ann) == named_week and choices_of(bo)?.days_ahead == 30
    expect set_choices(joined("cy"), named_week) fails e and e.kind is :forbidden
  })
}

test "0 days and 31 are refused, and 1 and 30 are taken" with scenarios {
  (days, status) = each((0, 400), (31, 400), (1, 200), (30, 200))
  play(() => {
    bo = householder("bo")
    var call = bo.new_call(first_choosing(Choices { ..named_week, days_ahead: 23 }))
    call.body = call.body.replace("23", "{days}")
    expect call.send().status() == status
    expect choices_of(bo)?.days_ahead == if status == 200 { days } else { none }
  })
}

test "if mail isn't set up, reminders can be changed and turned off, but not on" with scenarios {
  play(() => {
    ann = householder("ann")
    set_choices(ann, named_week)
    start(["MAIL_FROM="])
    set_choices(ann, Choices { ..named_week, has_names: false })
    set_choices(ann, Choices { ..named_week, is_on: false })
    for member in [copy ann, with_household(signed_in("admin"))] {
      expect set_choices(member, named_week) fails e
        and e.message == "This site can't send email yet."
      expect choices_of(member)?.is_on != true
    }
  })
}

test "reminders go off when someone leaves or is removed, and stay off if they rejoin"
    with scenarios {
  is_removed = each(false, true)
  play(() => {
    ann = householder("ann")
    bo = relative_of(ann, "bo")
    for member in [copy ann, copy bo] { set_choices(member, named_week) }
    if is_removed { remove(ann, "bo") } else { leave_household(bo) }
    rejoin(ann, "bo")
    expect choices_of(bo) == Choices { ..named_week, is_on: false }
    expect choices_of(ann) == named_week
  })
}

test "a member who turns reminders on just as they're removed doesn't keep them" with scenarios {
  play(() => {
    ann = householder("ann")
    bo = relative_of(ann, "bo")
    simulate(
      only: [],
      () => tasks.all(
        () => remove(ann, "bo"),
        () => {
          expect bo.post_call(first_choosing(named_week)).status() is 200 | 403
        },
      ),
    )

    expect choices_of(bo)?.is_on != true
  })
}

// ## Through the page

test "a member follows the first screen's link, turns reminders on, and turns them off"
    with scenarios, test_tabs {
  play(() => {
    ann = householder("ann")
    tab = ann.open_tab("/")
    tab.click("Reminders")
    expect tab.has_text(css("#reminders"), "Whoever runs the temple's mail could read what's sent.")
    expect not tab.is_checked("Send me reminders")
      and not tab.is_checked("Name our remembrance days")
    expect tab.value("Days ahead") == "7" and tab.value("Mail language") == "english"

    tab.click("Send me reminders")
    tab.click("Name our remembrance days")
    for days in ["0", "31"] {
      tab.type("Days ahead", days)
      tab.click("Save my choices")
      expect tab.is_visible("Choose from 1 to 30 days.") and choices_of(ann) is none
    }

    tab.type("Days ahead", "3")
    tab.type("Mail language", "chinese")
    tab.click("Save my choices")
    chosen = Choices { ..named_week, days_ahead: 3, language: :chinese }
    expect tab.is_visible("Saved. Your reminders are on.") and choices_of(ann) == chosen

    tab.reload()
    tab.click("Send me reminders")
    tab.click("Save my choices")
    expect tab.is_visible("Saved. Your reminders are off.")
    expect choices_of(ann) == Choices { ..chosen, is_on: false }
    tab.click("Send me reminders")
    expect not tab.is_visible("Saved. Your reminders are off.")
  })
}

test "the mail's language follows the page's only until it's first saved"
    with scenarios, test_tabs {
  play(() => {
    bo = householder("bo")
    tab = bo.open_tab("/household")
    tab.click("Menu")
    tab.click("中文 (Chinese)")
    tab.click("寄提醒給我")
    tab.type("提前天數", "31")
    tab.click("儲存我的設定")
    expect tab.is_visible("請選擇 1 至 30 天。")
    tab.type("提前天數", "7")
    tab.click("儲存我的設定")
    expect tab.is_visible("已儲存，您的提醒已開啟。")
    expect choices_of(bo) == Choices { ..named_week, language: :chinese, has_names: false }
    expect bo.open_tab("/household?lang=en").value("Mail language") == "chinese"
  })
}

test "the form says so if mail isn't set up" with scenarios, test_tabs {
  play(() => {
    start(["MAIL_FROM="])
    tab = with_household(signed_in("admin")).open_tab("/household")
    tab.click("Send me reminders")
    tab.click("Save my choices")
    expect tab.is_visible("This site can't send email yet.")
    expect tab.texts(css("#reminders footer [role=status]")).all(text => text.is_empty())
  })
}
