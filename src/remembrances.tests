import server/scenarios { TestClient, kill, start }
import ./account { signed_in }
import ./households { householder, roster_of }
import ./invitations { relative_of }
import ./main { play }
import ./yearly { Yearly, yearly }

pub fn grandfather() -> Remembrance {
  Remembrance {
    name: "Grandfather",
    occasion: :passing,
    when: yearly(3, 30),
    year: 2015,
    note: "Oolong",
  }
}

pub fn remember(member: TestClient, name: Str, when: Yearly) -> Text {
  member.send(Server.remembrances.add(Remembrance {
    name,
    occasion: :passing,
    when,
    year: none,
    note: "",
  }))
}

fn names_seen_by(member: TestClient) -> List<Text> {
  (member.send(Server.remembrances.list()) else []).map(it => it.remembrance.name)
}

fn expect_shut_out(outsider: TestClient, id: Str) {
  change = Edit.of(grandfather(), Remembrance { ..grandfather(), note: "" })
  expect names_seen_by(outsider).is_empty()
  expect outsider.send(Server.remembrances.one(id)) fails e and e.kind is :not_found
  expect outsider.send(Server.remembrances.update(id, change)) fails e and e.kind is :not_found
  expect outsider.send(Server.remembrances.remove(id, Seen.of(grandfather()))) fails e
    and e.kind is :not_found
}

test "a household shares its days, and an admin can't reach one even by its id" with scenarios {
  play(() => {
    (ann, admin) = (householder("ann"), signed_in("admin"))
    id = ann.send(Server.remembrances.add(grandfather()))
    kill()
    start([])
    expect names_seen_by(relative_of(ann, "bo")) == ["Grandfather"]
    expect admin.send(Server.remembrances.one(id)) fails e and e.kind is :forbidden
    admin.send(Server.households.start("The office"))
    expect_shut_out(admin, id)
  })
}

test "someone who leaves loses even the days that they added, and the rest keep them"
    with scenarios {
  play(() => {
    ann = householder("ann")
    bo = relative_of(ann, "bo")
    id = bo.send(Server.remembrances.add(grandfather()))
    bo.send(Server.households.leave(Seen.of(roster_of(bo))))
    bo.send(Server.households.start("Bo's own"))
    expect_shut_out(bo, id)
    expect names_seen_by(ann) == ["Grandfather"]
  })
}

test "nobody deletes the days by leaving, unless they've seen that they're the last"
    with scenarios {
  play(() => {
    ann = householder("ann")
    bo = relative_of(ann, "bo")
    _ = ann.send(Server.remembrances.add(grandfather()))
    with_bo = roster_of(ann)
    bo.send(Server.households.leave(Seen.of(roster_of(bo))))
    expect ann.send(Server.households.leave(Seen.of(with_bo))) fails e
      and e.code == "changed_elsewhere"
    expect names_seen_by(ann) == ["Grandfather"]
    ann.send(Server.households.leave(Seen.of(roster_of(ann))))
  })
}

test "a repeated request doesn't show a day to someone who has been removed" with scenarios {
  play(() => {
    ann = householder("ann")
    bo = relative_of(ann, "bo").with_header("idempotency-key", "k1")
    id = ann.send(Server.remembrances.add(grandfather()))
    editing = Server.remembrances.update(id, Edit.of(grandfather(), Remembrance {
      ..grandfather(),
      note: "",
    }))

    expect bo.post_call(editing).contains("Grandfather")
    ann.send(Server.households.remove_member(roster_of(ann).members[1].id))
    expect not bo.post_call(editing).contains("Grandfather")
  })
}
