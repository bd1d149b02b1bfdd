import calls { Seen }
import tasks
import test_tabs { css }
import server/scenarios { TestClient, move_clock, wait }
import ./account { joined, signed_in }
import ./households { householder, leave_household, remove, roster_of }
import ./main { play }

pub fn address_for(name: Str) -> Email {
  Email.read("{name}@example.com") else panic("not an address")
}

pub fn send_invitation(member: TestClient, name: Str) {
  member.send(Server.invitations.invite(address_for(name)))
}

// Returns someone who has joined, and been invited into `member`'s household.
pub fn relative_of(member: TestClient, name: Str) -> TestClient {
  client = joined(name)
  send_invitation(member, name)
  client.send(Server.invitations.accept(roster_of(member).household_id))
  client
}

pub fn rejoin(member: TestClient, name: Str) {
  send_invitation(member, name)
  signed_in(name).send(Server.invitations.accept(roster_of(member).household_id))
}

test "a relative is invited, accepts, and is later removed by the head" with scenarios, test_tabs {
  play(() => {
    ann = householder("ann").open_tab("/household")
    ann.type("Their email", "BO@example.com")
    ann.click("Invite")
    expect ann.texts(css(".invited div")) == ["bo@example.com Hasn't answered yet"]

    bo = joined("Bo").open_tab("/household")
    expect bo.is_visible("ann (ann@example.com) has invited you to join.")
    bo.click("Join ann's family")
    expect bo.texts(css(".members li > div")) == ["ann Head of the household", "Bo"]
    expect not bo.is_visible("Remove ann")

    wait(3s)
    expect ann.count(css(".invited")) == 0
    ann.click("Remove Bo")
    ann.click("Yes, remove them")
    wait(3s)
    expect bo.is_visible("Start the household")
  })
}

test "an invitation works once, for its own address, until it's withdrawn or declined"
    with scenarios {
  play(() => {
    (ann, bo) = (householder("ann"), joined("bo"))
    id = roster_of(ann).household_id
    send_invitation(ann, "bo")
    expect signed_in("admin").send(Server.invitations.accept(id)) fails e and e.kind is :not_found

    ann.send(Server.invitations.withdraw("bo@example.com"))
    expect bo.send(Server.invitations.accept(id)) fails e and e.kind is :not_found
    send_invitation(ann, "bo")
    bo.send(Server.invitations.decline(id))
    expect bo.send(Server.invitations.accept(id)) fails e and e.kind is :not_found

    send_invitation(ann, "bo")
    bo.send(Server.invitations.accept(id))
    expect send_invitation(ann, "bo") fails e and e.message == "They're already in this household."
    expect ann.send(Server.invitations.withdraw("bo@example.com")) fails e and e.kind is :not_found
    leave_household(bo)
    expect bo.send(Server.invitations.accept(id)) fails e and e.kind is :not_found
  })
}

test "someone who has a household has to leave it before they accept" with scenarios {
  play(() => {
    (ann, bo) = (householder("ann"), householder("bo"))
    send_invitation(ann, "bo")
    accepting = Server.invitations.accept(roster_of(ann).household_id)
    expect bo.send(accepting) fails e and e.message.contains("Leave that one first.")
    leave_household(bo)
    bo.send(accepting)
  })
}

test "someone who is removed takes their invitations with them, and nobody else's" with scenarios {
  play(() => {
    ann = householder("ann")
    send_invitation(relative_of(ann, "bo"), "bo-again")
    send_invitation(ann, "cy")
    remove(ann, "bo")
    expect ann.send(Server.invitations.sent()) == ["cy@example.com"]
  })
}

test "only the head removes someone, and the next in line takes over when they leave"
    with scenarios {
  play(() => {
    ann = householder("ann")
    (bo, _) = (relative_of(ann, "bo"), relative_of(ann, "cy"))
    removing_cy = Server.households.remove_member(roster_of(ann).members[2].id)
    expect bo.send(removing_cy) fails e and e.kind is :forbidden
    expect householder("di").send(removing_cy) fails e and e.kind is :not_found
    leave_household(ann)
    bo.send(removing_cy)
    expect roster_of(bo).members.map(it => (it.name, it.is_head)) == [("bo", true)]
  })
}

// The server's clock stands still through a short step back, and follows a long one.
test "a newcomer doesn't become the head, even if the server's clock is set back" with scenarios {
  step_back = each(30s, 1h)
  play(() => {
    (bo, ann) = (joined("bo"), joined("ann"))
    move_clock(0s - step_back)
    ann.send(Server.households.start("The Chens"))
    send_invitation(ann, "bo")
    move_clock(0s - step_back)
    bo.send(Server.invitations.accept(roster_of(ann).household_id))
    expect roster_of(ann).members.map(it => (it.name, it.is_head)) == [("ann", true), ("bo", false)]
  })
}

test "if the last member leaves as another accepts, just one of them succeeds" with scenarios {
  play(() => {
    (ann, bo) = (householder("ann"), joined("bo"))
    send_invitation(ann, "bo")
    alone = roster_of(ann)
    replies = simulate(only: [], () => tasks.map_index(2, i => {
      if i == 0 {
        return ann.post_call(Server.households.leave(Seen.of(alone)))
      }

      bo.post_call(Server.invitations.accept(alone.household_id))
    }))

    expect replies.count(reply => reply.status() == 200) == 1
    expect replies.all(reply => reply.status() < 500)
  })
}

test "a household can have 30 invitations open" with scenarios {
  play(() => {
    ann = householder("ann")
    for number in 1..=30 { send_invitation(ann, "cousin-{number}") }
    expect send_invitation(ann, "bo") fails e and e.message.starts_with("Too many invitations")
    ann.send(Server.invitations.withdraw("cousin-1@example.com"))
    send_invitation(ann, "bo")
  })
}

test "an invitation can be taken over from its inviter, even while 30 are open" with scenarios {
  play(() => {
    ann = householder("ann")
    bo = relative_of(ann, "bo")
    for number in 1..=30 { send_invitation(bo, "cousin-{number}") }
    send_invitation(ann, "cousin-1")
    leave_household(bo)
    expect ann.send(Server.invitations.sent()) == ["cousin-1@example.com"]
  })
}

test "a guest whose inviter is being removed gets in first or not at all, and no invitation is left"
    with scenarios {
  play(() => {
    (ann, guest) = (householder("ann"), joined("guest"))
    bo = relative_of(ann, "bo")
    send_invitation(bo, "guest")
    roster = roster_of(ann)
    replies = simulate(only: [], () => tasks.map_index(3, i => match i {
      0 => ann.post_call(Server.households.remove_member(roster.members[1].id))
      1 => guest.post_call(Server.invitations.accept(roster.household_id))
      else => bo.post_call(Server.invitations.invite(address_for("bo-again")))
    }))

    statuses = replies.map(reply => reply.status())
    expect statuses[0] == 200 and statuses[1] is 200 | 404 and statuses[2] is 200 | 403
    expect roster_of(ann).members.map(it => it.name).join(" ")
      == if statuses[1] == 200 { "ann guest" } else { "ann" }
    expect ann.send(Server.invitations.sent()).is_empty()
  })
}
