import tasks
import server/scenarios { TestClient, checkpoint, move_clock }
import ../share/lunar { date }
import ./account { signed_in }
import ./households { householder, roster_of }
import ./invitations { relative_of }
import ./main { play }

// Sets the server's clock to this time in Tainan. A session may not last through that.
fn set_clock(time_in_tainan: Str) {
  wanted = time.parse("{time_in_tainan}:00+08:00") else panic("not a time")
  move_clock(Duration.from_ms(wanted.ms() - checkpoint().at))
}

// Ann, Bo and Cy join in that order. It's early on January 8 in Tainan, and still the 7th in UTC.
fn family() -> (TestClient, TestClient, TestClient) {
  set_clock("2027-01-08T06:00")
  ann = householder("ann")
  (bo, cy) = (relative_of(ann, "bo"), relative_of(ann, "cy"))
  (ann, bo, cy)
}

fn id_of(member: TestClient, name: Str) -> Text {
  roster_of(member).members.first_where(it => it.name == name)?.id else panic("not a member")
}

pub fn ask_to_remove_head(member: TestClient) {
  member.send(Server.removal_requests.ask(roster_of(member).members[0].id))
}

pub fn request_of(member: TestClient) -> Request? {
  member.send(Server.removal_requests.current())?.request
}

fn end_request(member: TestClient) {
  member.send(Server.removal_requests.end(Seen.of(request_of(member) else panic("none is open"))))
}

fn leave(member: TestClient) {
  member.send(Server.households.leave(Seen.of(roster_of(member))))
}

fn cys_request() -> Request {
  Request { asker: "cy", head: "ann", removable_from: date("2027-02-07") }
}

test "every member sees who asked and the date, and a second request is refused" with scenarios {
  play(() => {
    (ann, bo, cy) = family()
    expect ask_to_remove_head(ann) fails e
      and e.message == "To remove yourself, leave the household."
    ask_to_remove_head(cy)
    for member in [copy bo, copy cy] {
      expect ask_to_remove_head(member) fails e
        and e.message == "Someone has already asked to remove the head."
    }

    expect [ann, bo, cy].all(member => request_of(member) == cys_request())
  })
}

test "the head turns a request down, or its asker withdraws it, and nobody else" with scenarios {
  is_turned_down = each(true, false)
  play(() => {
    (ann, bo, cy) = family()
    ask_to_remove_head(cy)
    expect end_request(bo) fails e and e.kind is :forbidden
    end_request(if is_turned_down { ann } else { cy })
    expect request_of(bo) is none
  })
}

test "a request ends when the head or the asker stops being a member, and not when another does"
    with scenarios {
  (goes, is_removed) =
    each(("ann", false), ("bo", false), ("bo", true), ("cy", false), ("cy", true))
  play(() => {
    (ann, _, cy) = family()
    di = relative_of(ann, "di")
    ask_to_remove_head(cy)
    if is_removed {
      ann.send(Server.households.remove_member(id_of(ann, goes)))
    } else {
      leave(signed_in(goes))
    }

    expect request_of(di) == if goes == "bo" { cys_request() } else { none }
  })
}

test "a screen that's out of date neither asks about a new head nor ends a new request"
    with scenarios {
  play(() => {
    (ann, bo, cy) = family()
    asking = Server.removal_requests.ask(id_of(cy, "ann"))
    ask_to_remove_head(bo)
    expect ann.send(Server.removal_requests.end(Seen.of(cys_request()))) fails e
      and e.code == "changed_elsewhere"
    leave(ann)
    expect cy.send(asking) fails e and e.message == "They aren't the head of this household."
  })
}

test "if two members ask at once, just one of them succeeds" with scenarios {
  play(() => {
    (ann, bo, cy) = family()
    (askers, asking) = ([bo, cy], Server.removal_requests.ask(id_of(ann, "ann")))
    statuses =
      simulate(only: [], () => tasks.map_index(2, i => askers[i].post_call(asking).status()))
    expect statuses.sorted() == [200, 400]
    expect request_of(ann)?.asker == if statuses[0] == 200 { "bo" } else { "cy" }
  })
}
