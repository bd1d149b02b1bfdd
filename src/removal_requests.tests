import calls { Edit }
import tasks
import test_tabs { css }
import server/scenarios {
  Checkpoint, TestClient, checkpoint, kill, last_as_reply, move_clock, set_peer, start, wait,
}
import ../share/lunar { date }
import ./account { signed_in }
import ./households { householder, leave_household, member_id, remove, roster_of }
import ./invitations { relative_of, send_invitation }
import ./main { play }
import ./people
import ./scenes { gap_in_ids, set_clock }
import ./remembrances { grandfather }
import ./state { Title }

// Ann, Bo and Cy join in that order. It's early on January 8 in Tainan, and still the 7th in UTC.
fn family() -> (TestClient, TestClient, TestClient) {
  set_clock("2027-01-08T06:00")
  ann = householder("ann")
  (bo, cy) = (relative_of(ann, "bo"), relative_of(ann, "cy"))
  (ann, bo, cy)
}

pub fn ask_to_remove_head(member: TestClient) {
  member.send(Server.removal_requests.ask(roster_of(member).members[0].id))
}

pub fn request_of(member: TestClient) -> Request? {
  member.send(Server.removal_requests.current())?.request
}

fn end_request(member: TestClient) {
  member.send(Server.removal_requests.end(Seen.of(request_of(member) else panic("none is open"))))
}

fn cys_request() -> Request {
  Request { asker: "cy", head: "ann", removable_from: date("2027-02-07") }
}

test "every member sees who asked and the date, and a second request is refused" with scenarios {
  play(() => {
    (ann, bo, cy) = family()
    expect ask_to_remove_head(ann) fails e
      and e.message == "To remove yourself, leave the household."
    ask_to_remove_head(cy)
    for member in [copy bo, copy cy] {
      expect ask_to_remove_head(member) fails e
        and e.message == "Someone has already asked to remove the head."
    }

    expect [ann, bo, cy].all(member => request_of(member) == cys_request())
  })
}

test "the head turns a request down, or its asker withdraws it, and nobody else" with scenarios {
  is_turned_down = each(true, false)
  play(() => {
    (ann, bo, cy) = family()
    ask_to_remove_head(cy)
    expect end_request(bo) fails e and e.kind is :forbidden
    end_request(if is_turned_down { ann } else { cy })
    expect request_of(bo) is none
  })
}

test "a request ends when the head or the asker stops being a member, and not when another does"
    with scenarios {
  (goes, is_removed) =
    each(("ann", false), ("bo", false), ("bo", true), ("cy", false), ("cy", true))
  play(() => {
    (ann, _, cy) = family()
    di = relative_of(ann, "di")
    ask_to_remove_head(cy)
    if is_removed { remove(ann, goes) } else { leave_household(signed_in(goes)) }

    expect request_of(di) == if goes == "bo" { cys_request() } else { none }
  })
}

test "a screen that's out of date neither asks about a new head nor ends a new request"
    with scenarios {
  play(() => {
    (ann, bo, cy) = family()
    asking = Server.removal_requests.ask(member_id(cy, "ann"))
    ask_to_remove_head(bo)
    expect ann.send(Server.removal_requests.end(Seen.of(cys_request()))) fails e
      and e.code == "changed_elsewhere"
    leave_household(ann)
    expect cy.send(asking) fails e and e.message == "They aren't the head of this household."
  })
}

test "if two members ask at once, just one of them succeeds" with scenarios {
  play(() => {
    (ann, bo, cy) = family()
    (askers, asking) = ([bo, cy], Server.removal_requests.ask(member_id(ann, "ann")))
    statuses =
      simulate(only: [], () => tasks.map_index(2, i => askers[i].post_call(asking).status()))
    expect statuses.sorted() == [200, 400]
    expect request_of(ann)?.asker == if statuses[0] == 200 { "bo" } else { "cy" }
  })
}

test "staff can't tell that a request was made by the gaps between their own ids" with scenarios {
  play(() => {
    ((_, _, cy), admin) = (family(), signed_in("admin"))
    move_clock(0s - 1h)
    usual_gap = gap_in_ids(admin, () => {})
    expect gap_in_ids(admin, () => ask_to_remove_head(cy)) == usual_gap
  })
}

// ## Removing the head

test "any other member can remove the head from the 30th day, even a head who is disabled"
    with scenarios {
  (is_disabled, remover) = (each(false, true), each("cy", "bo"))
  play(() => {
    ((ann, bo, cy), since) = (family(), checkpoint())
    (ann_id, day_id) = (member_id(ann, "ann"), ann.send(Server.remembrances.add(grandfather())))
    send_invitation(ann, "ann-again")
    if is_disabled {
      signed_in("admin").send(Server.people.set_disabled(ann_id, true))
    }

    ask_to_remove_head(cy)
    expect ask_to_remove_head(bo) fails e and e.kind is :invalid
    expect mail_to("ann", since) is [text] and text.contains("February 7, 2027")

    set_clock("2027-02-06T23:59")
    for restarts in [false, true] {
      if restarts {
        kill()
        start([])
      }

      for name in ["bo", "cy"] {
        expect remove(signed_in(name), "ann") fails e and e.kind is :forbidden
      }
    }

    set_clock("2027-02-07T00:00")
    expect remove(signed_in("cy"), "bo") fails e and e.kind is :forbidden
    member = signed_in(remover)
    remove(member, "ann")
    expect roster_of(member).members.map(it => (it.name, it.is_head))
      == [("bo", true), ("cy", false)]
    expect request_of(member) is none and member.send(Server.invitations.sent()).is_empty()
    expect member.send(Server.remembrances.one(day_id)).remembrance == grandfather()

    if is_disabled {
      signed_in("admin").send(Server.people.set_disabled(ann_id, false))
    }

    expect signed_in("ann").send(Server.remembrances.list()) is none
    expect signed_in("ann").send(Server.remembrances.one(day_id)) fails e and e.kind is :forbidden
  })
}

test "a head can turn a request down after its date, and asking again starts a new wait"
    with scenarios {
  play(() => {
    ask_to_remove_head(family().2)
    wait(1m)
    set_clock("2027-02-08T09:00")
    (ann, bo, cy, since) = (signed_in("ann"), signed_in("bo"), signed_in("cy"), checkpoint())
    end_request(ann)
    expect [copy bo, copy cy].all(member => remove(member, "ann") fails _)

    ask_to_remove_head(cy)
    expect request_of(bo)?.removable_from == date("2027-03-10")
    expect remove(cy, "ann") fails e and e.kind is :forbidden
    end_request(cy)
    ask_to_remove_head(cy)
    expect mail_to("ann", since) is [text] and text.contains("March 10, 2027")

    leave_household(cy)
    set_clock("2027-03-10T09:00")
    expect remove(signed_in("bo"), "ann") fails e and e.kind is :forbidden
  })
}

test "an admin who isn't a member can't see, make or end a request, or remove the head"
    with scenarios {
  has_household = each(false, true)
  play(() => {
    (ann, _, cy) = family()
    (ann_id, office) = (member_id(ann, "ann"), signed_in("admin"))
    if has_household { office.send(Server.households.start("The office")) }
    office.send(Server.people.set_disabled(ann_id, true))
    refusal: calls.CallErrorKind = if has_household { :not_found } else { :forbidden }
    expect office.send(Server.removal_requests.ask(ann_id)) fails e and e.kind == refusal

    ask_to_remove_head(cy)
    set_clock("2027-02-07T00:00")
    admin = signed_in("admin")
    expect request_of(admin) is none
    expect admin.send(Server.removal_requests.end(Seen.of(cys_request()))) fails e
      and e.kind == refusal
    expect admin.send(Server.households.remove_member(ann_id)) fails e and e.kind == refusal
    expect request_of(signed_in("bo")) == cys_request()
  })
}

test "if the head turns a request down as two members remove them, just one of the three succeeds"
    with scenarios {
  play(() => {
    ask_to_remove_head(family().2)
    set_clock("2027-02-07T00:00")
    members = ["ann", "bo", "cy"].map(name => signed_in(name))
    removing = Server.households.remove_member(member_id(members[0], "ann"))
    statuses = simulate(only: [], () => tasks.map_index(3, i => {
      if i > 0 { return members[i].post_call(removing).status() }
      members[0].post_call(Server.removal_requests.end(Seen.of(cys_request()))).status()
    }))

    expect statuses.count(it => it == 200) == 1 and statuses.all(it => it is 200 | 403 | 404)
    expect roster_of(members[1]).members[0].name == if statuses[0] == 200 { "ann" } else { "bo" }
    expect request_of(members[1]) is none
  })
}

// ## The mail

// Waits for whatever is on its way, and returns each mail's text.
fn mail_to(name: Str, since: Checkpoint) -> List<Text> {
  wait(15m)
  since.outgoing_calls("MAIL {name}@example.com").map(call => last_as_reply([call]).body)
}

test "the head alone is mailed who asked, the household and the date, and nothing else"
    with scenarios {
  play(() => {
    (ann, _, cy) = family()
    _ = ann.send(Server.remembrances.add(grandfather()))
    since = checkpoint()
    ask_to_remove_head(cy)
    expect mail_to("ann", since).map(text => text.trim().lines().join("|")) == [
      `cy has asked to remove you from the household "ann's family".||`
        + "From February 7, 2027, by the date in Tainan, any other member can remove you.|"
        + "Until someone does, you can turn the request down here:||https://app.example/household",
    ]

    expect since.outgoing_calls("MAIL").size == 1
  })
}

test "a head is mailed once on each of Tainan's dates, whoever asks and whatever happens between"
    with scenarios {
  play(() => {
    ((ann, bo, cy), since) = (family(), checkpoint())
    ask_to_remove_head(cy)
    expect mail_to("ann", since).size == 1
    end_request(ann)
    _ = bo.send(Server.households.rename(Edit.of("ann's family", "The Lins")))
    kill()
    start([])
    set_clock("2027-01-08T23:30")
    ask_to_remove_head(bo)
    expect mail_to("ann", since).size == 1

    end_request(bo)
    set_clock("2027-01-09T00:00")
    ask_to_remove_head(bo)
    expect mail_to("ann", since) is [_, second] and second.contains("From February 8, 2027,")

    leave_household(ann)
    ask_to_remove_head(cy)
    expect mail_to("bo", since).size == 1
  })
}

test "a request is refused if the site can't send mail" with scenarios {
  play(() => {
    (_, _, cy) = family()
    start(["MAIL_FROM="])
    expect ask_to_remove_head(cy) fails e and e.message == "This site can't send email yet."
    expect request_of(cy) is none
  })
}

// Runs these steps while the relay is down, and returns what Ann is mailed once it's back.
fn mail_after_outage(steps: fn()) -> List<Text> {
  set_peer("smtp", :down)
  steps()
  kill()
  since = checkpoint()
  set_peer("smtp", :ok)
  start([])
  mail_to("ann", since)
}

test "after an outage, the head gets one mail, with the latest date" with scenarios {
  (next_time, removable_from) =
    each(("2027-01-08T12:00", "February 7"), ("2027-01-09T12:00", "February 8"))
  play(() => {
    (_, _, cy) = family()
    mail = mail_after_outage(() => {
      ask_to_remove_head(cy)
      end_request(cy)
      wait(1h)
      set_clock(next_time)
      ask_to_remove_head(cy)
      wait(96h)
    })

    expect mail is [text] and text.contains("From {removable_from}, 2027,")
  })
}

test "a head who has left isn't sent a mail that was held up" with scenarios {
  play(() => {
    (ann, _, cy) = family()
    mail = mail_after_outage(() => {
      ask_to_remove_head(cy)
      wait(1m)
      leave_household(ann)
    })

    expect mail.is_empty()
  })
}

test "no name that a member gives the household keeps the mail from its head" (drawn: Title)
    with scenarios {
  name: Title = each(drawn, "林家", "a\rb\n.\nc", "a\u{0}b")
  play(() => {
    ((_, _, cy), since) = (family(), checkpoint())
    _ = cy.send(Server.households.rename(Edit.of("ann's family", name)))
    ask_to_remove_head(cy)
    expect mail_to("ann", since) is [text] and text.contains("From February 7, 2027,")
  })
}

// ## Through the page

test "a member asks and withdraws, and the head turns it down from the first screen"
    with scenarios, test_tabs {
  play(() => {
    ((ann, bo, cy), card) = (family(), css(".removal :is(h2, p, button)"))
    (asker, removable) =
      (cy.open_tab("/household"), "From February 7, 2027, any other member can remove the head.")
    expect asker.texts(css(".members button")) == ["Ask to remove"]
    asker.click("Ask to remove ann")
    asker.click("Yes, ask")
    asked = "cy has asked to remove ann from the household."
    expect asker.texts(card) == [asked, removable, "Withdraw the request"]

    other = bo.open_tab("/household")
    expect other.texts(card) == [asked, removable] and other.count(css(".members button")) == 0
    other.click("Coming up")
    expect other.count(card) == 0

    asker.click("Withdraw the request")
    asker.click("Ask to remove ann")
    asker.click("Yes, ask")
    head = ann.open_tab("/household")
    for link in ["Household", "Coming up"] {
      head.click(link)
      expect head.texts(card)
        == ["cy has asked to remove you from the household.", removable, "Turn it down"]
    }

    head.click("Turn it down")
    expect head.count(card) == 0 and request_of(cy) is none
  })
}

test "a screen that's open at midnight in Tainan offers to remove the head, and nobody else"
    with scenarios, test_tabs {
  play(() => {
    ask_to_remove_head(family().2)
    set_clock("2027-02-06T23:59")
    tab = signed_in("cy").open_tab("/household")
    expect tab.count(css(".members button")) == 0
    wait(65s)
    expect tab.texts(css(".members button")) == ["Remove"]
    tab.click("Remove ann")
    tab.click("Yes, remove them")
    expect tab.texts(css(".members li > div")) == ["bo Head of the household", "cy"]
    expect tab.count(css(".removal")) == 0 and tab.is_visible("Ask to remove bo")
  })
}

test "a request is made, shown and turned down in Chinese" with scenarios, test_tabs {
  play(() => {
    (ann, _, cy) = family()
    asker = cy.open_tab("/household?lang=zh-TW")
    asker.click("申請移除ann")
    asker.click("確定申請")
    expect asker.texts(css(".removal :is(h2, p, button)"))
      == ["cy已申請將ann移出家戶。", "自2027年2月7日起，其他任何成員都可以移除戶長。", "撤回申請"]
    head = ann.open_tab("/?lang=zh-TW")
    expect head.is_visible("cy已申請將您移出家戶。")
    head.click("拒絕申請")
    expect request_of(cy) is none
  })
}
