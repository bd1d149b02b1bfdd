import calls { Edit, Seen }
import server/access_test { Customer }
import server/scenarios { Reply, TestClient, anonymous, checkpoint, served_routes, wait }
import server/two_worlds
import ../share/lunar { date, year_2026 }
import ../share/reminder_choices { Choices }
import ./account { joined, mailed_code, signed_in }
import ./agenda
import ./following
import ./households { Roster, householder, leave_household, remove, roster_of }
import ./invitations { rejoin, relative_of, send_invitation }
import ./main { play }
import ./observances { post }
import ./people { invited }
import ./remembrances { Remembrance, grandfather, grandmother_lin, remember }
import ./reminders { first_choosing, named_week, set_choices }
import ./removal_requests { Request, ask_to_remove_head }
import ./reset
import ./samples
import ./scenes { set_clock, temple_office }
import ./yearly { yearly }
import ./years

// This fails if a user can see or change what's another's, or use what's only for staff. It finds
// each export by itself, and those that are listed here are meant for everyone.
test "each route keeps users apart" with scenarios {
  set_time_limit(5m)
  access_test.run(play_with_years, set_up_users, [
    :shared("/_calls/account/join"),
    :shared("/_calls/reset/*"),
    :shared("/_calls/years/list"),
    :shared("/_calls/dates/*"),
    :shared("/_calls/observances/list"),
    :shared("/_calls/observances/one"),
    :shared("/_calls/notices/for_me"),
    :shared("/_calls/notices/about"),
    :shared_input("POST /_calls/following/set", "id"),  // Anyone may follow any observance.
  ])
}

fn play_with_years(scene: fn()) {
  play(() => {
    _ = temple_office()
    scene()
  })
}

// The test above wouldn't mind if a `:shared` export were opened to visitors too.
test "a visitor can only join, sign in or reset a password" with scenarios {
  play(() => {
    var open = List<Text>()
    for (method, path) in served_routes() {
      if anonymous().call(method, path, "\{}").status() != 401 { open.push(path) }
    }

    expect open.sorted() == [
      "/*",  // the page itself
      "/_calls/account/join",
      "/_calls/account/sign_in",
      "/_calls/live",  // the library's way to run a page's queries again
      "/_calls/reset/send_link",
      "/_calls/reset/set_password",
      "/assets/*",
      "/healthz",
    ]
  })
}

// The first test lets a `:shared` route send anything. This one plays a scene twice, changing only
// a secret, and fails if any route then sends an outsider something different.
test "only staff can tell what a member's email address is" with scenarios {
  set_time_limit(5m)
  two_worlds.run(play, worlds => {
    (admin, (bo, _)) = (signed_in("admin"), invited("bo"))
    _ = worlds.secretly_either(
      owner: admin,
      outsiders: [bo, anonymous()],
      () => admin.post_call(Server.people.invite("Ann", "ann@example.com", :member)),
      () => admin.post_call(Server.people.invite("Ann", "amy@example.com", :member)),
    )
    for outsider in [bo, anonymous()] { try_other_writes(outsider) }
  })
}

test "nobody else can tell that a household has a remembrance day, not even staff" with scenarios {
  set_time_limit(10m)
  expect_hidden(:added)
}

test "nobody else can tell that a household has edited a remembrance day" with scenarios {
  set_time_limit(10m)
  expect_hidden(:edited)
}

test "nobody else can tell that a household has deleted a remembrance day" with scenarios {
  set_time_limit(10m)
  expect_hidden(:deleted)
}

test "nobody else can tell that a household has all 300 remembrance days" with scenarios {
  set_time_limit(10m)
  expect_hidden(:filled_up, except: unrelated_writes.words().map(it => "POST /_calls/{it}"))
}

test "nobody else can tell that a household has a request to remove its head" with scenarios {
  set_time_limit(10m)
  two_worlds.run(play, worlds => {
    (admin, ann, bo) = (signed_in("admin"), householder("ann"), householder("bo"))
    (asker, removed) = (relative_of(ann, "cy"), relative_of(ann, "ed"))
    members = roster_of(ann).members
    ann.send(Server.households.remove_member(members[2].id))
    (outsiders, asking) =
      ([admin, bo, removed, anonymous()], Server.removal_requests.ask(members[0].id))
    _ = worlds.secretly(owner: asker, outsiders: outsiders, () => asker.post_call(asking))

    use_the_app(admin, bo, removed)
    for outsider in outsiders {
      _ = outsider.post_call(asking)
      try_other_writes(outsider)
    }
  })
}

test "nobody else can tell that a member is due a reminder, or has been sent one" with scenarios {
  set_time_limit(10m)
  two_worlds.run(play, worlds => {
    set_clock("2027-01-10T06:55")
    (admin, ann, bo) = (signed_in("admin"), householder("ann"), householder("bo"))
    removed = relative_of(ann, "cy")
    remove(ann, "cy")
    use_the_app(admin, bo, removed)
    for member in [copy ann, copy bo] { set_choices(member, named_week) }
    (outsiders, adding) =
      ([admin, bo, removed, anonymous()], Server.remembrances.add(grandmother_lin()))
    since = checkpoint()
    id = worlds.secretly(owner: ann, outsiders: outsiders, () => ann.post_call(adding)).text_at("")

    // Every query is called once the scene is over, so these are for before 07:00.
    for outsider in outsiders {
      _ = outsider.post_call(Server.agenda.upcoming())
      _ = outsider.post_call(Server.reminders.mine())
      _ = outsider.post_call(Server.people.list())
    }

    wait(6m)
    expect since.outgoing_calls("MAIL").size == ann.send(Server.remembrances.list())?.size
    for outsider in outsiders {
      _ = outsider.post_call(Server.remembrances.update(id, Edit.of(grandfather(), moved_day())))
      _ = outsider.post_call(Server.samples.load(false))
      try_other_writes(outsider)
    }
  })
}

test "nobody else can tell what a member chose for their reminders, not even a relative"
    with scenarios {
  set_time_limit(10m)
  two_worlds.run(play, worlds => {
    (admin, ann, bo) = (signed_in("admin"), householder("ann"), householder("bo"))
    (relative, call) = (relative_of(ann, "cy"), first_choosing(named_week))
    outsiders = [admin, bo, relative, anonymous()]
    _ = worlds.secretly(owner: ann, outsiders: outsiders, () => ann.post_call(call))

    leave_household(relative)
    use_the_app(admin, bo, relative)
    rejoin(ann, "cy")
    for outsider in outsiders { try_other_writes(outsider) }
  })
}

// Each write that's tried after the scene saves the 300 again, so these are left to the other
// three.
const unrelated_writes = """
  account/join account/sign_in account/change_password following/set
  invitations/invite invitations/withdraw invitations/accept invitations/decline
  notices/add notices/update notices/remove observances/add observances/update observances/remove
  people/invite people/withdraw people/set_role people/set_disabled years/add years/correct years/remove
  """

type Secret = added | edited | deleted | filled_up

// privacy.stet proves this of the exports that it lists. This finds each route by itself, and also
// covers sign-in, the accounts and the replies as they're sent.
fn expect_hidden(secret: Secret, except: [Text] = []) {
  two_worlds.run(play, except: except.map(route => route[..]), worlds => {
    (admin, ann, bo) = (signed_in("admin"), householder("ann"), householder("bo"))
    removed = relative_of(ann, "cy")
    id: Text = if secret is :edited | :deleted {
      removed.send(Server.remembrances.add(grandfather()))
    } else {
      ""
    }

    remove(ann, "cy")
    outsiders = [admin, bo, removed, anonymous()]
    _ = worlds.secretly(owner: ann, outsiders: outsiders, () => make(secret, ann, id))

    use_the_app(admin, bo, removed)
    for outsider in outsiders {
      _ = outsider.post_call(Server.agenda.calendar(date("2027-05-05").year_month()))
      _ = outsider.post_call(Server.remembrances.update(id, Edit.of(grandfather(), moved_day())))
      _ = outsider.post_call(Server.remembrances.remove(id, Seen.of(grandfather())))
      _ = outsider.post_call(Server.samples.load(false))
      try_other_writes(outsider)
    }
  })
}

fn moved_day() -> Remembrance {
  Remembrance { ..grandfather(), name: "A-kong", when: yearly(9, 9) }
}

fn make(secret: Secret, owner: TestClient, id: Str) -> Reply {
  if secret is :filled_up {
    for _ in 1..300 { _ = remember(owner, "An ancestor", yearly(1, 1)) }
  }

  reply = match secret {
    :added | :filled_up => owner.post_call(Server.remembrances.add(grandfather()))
    :edited => owner.post_call(Server.remembrances.update(id, Edit.of(grandfather(), moved_day())))
    :deleted => owner.post_call(Server.remembrances.remove(id, Seen.of(grandfather())))
  }

  expect reply.status() == 200
  reply
}

// The outsiders make the writes that take some setting up. A refusal of one fails the test.
fn use_the_app(admin: TestClient, neighbor: TestClient, removed: TestClient) {
  admin.send(Server.samples.load(false))
  admin.send(Server.years.remove(Seen.of(year_2026())))
  _ = admin.send(Server.years.add(year_2026()))
  _ = remember(neighbor, "Mother", yearly(3, 30))
  _ = neighbor.send(Server.households.rename(Edit.of("bo's family", "The Lins")))
  for outsider in [admin, removed] {
    outsider.send(Server.households.start("Another family"))
    _ = outsider.send(Server.remembrances.add(grandfather()))
    leave_household(outsider)
  }

  (_, since) = (joined("di"), checkpoint())
  anonymous().send(Server.reset.send_link("di@example.com"))
  anonymous().send(Server.reset.set_password(mailed_code("di", since), "another-password"))
}

// two_worlds can't make up the arguments for these by itself.
fn try_other_writes(client: TestClient) {
  _ = client.post_call(Server.years.add(year_2026()))
  _ = client.post_call(Server.years.correct(2026, Edit.of(year_2026(), year_2026())))
  _ = client.post_call(Server.years.remove(Seen.of(year_2026())))
  _ = client.post_call(Server.households.leave(Seen.of(Roster { household_id: "", members: [] })))
  _ = client.post_call(Server.households.rename(Edit.of("ann's family", "The Wus")))
  request = Request { asker: "cy", head: "ann", removable_from: date("2027-03-31") }
  _ = client.post_call(Server.removal_requests.end(Seen.of(request)))
  _ = client.post_call(first_choosing(named_week))
  _ = client.post_call(Server.people.withdraw(""))
  _ = client.post_call(Server.reset.set_password("a-guess", "a-password"))
}

// List what a lower role may use after `except`, so that a route that's added later is refused too.
const only_for_admins = """
  /_calls/people/* except /_calls/people/list /_calls/people/invite /_calls/people/withdraw
  /_calls/people/set_disabled
  """

// This is called for each of two users, on one server. If the test can't make an export work, it
// prints a line to add here, and a release waits for that.
fn set_up_users(name: Str) -> Customer {
  (user, signed_out, admin) = (householder(name), joined("old-{name}"), signed_in("admin"))
  expect signed_out.post("/_calls/sign_out", "").status() == 204
  ((clerk, _), (leaver, leaver_id)) =
    (invited("clerk-{name}", :staff), invited("left-{name}", :staff))
  (relative, invitee) = (relative_of(user, "kin-{name}"), joined("guest-{name}"))
  send_invitation(user, "guest-{name}")
  ask_to_remove_head(relative)
  _ = invitee.send(Server.invitations.waiting())
  user.send(Server.following.set(post(admin, "Lanterns", yearly(1, 15)), true))
  _ = remember(user, "{name}'s father", yearly(2, 1))
  set_choices(user, named_week)
  set_choices(relative, Choices { ..named_week, language: :chinese, has_names: false })
  _ = user.send(Server.agenda.calendar(date("2027-03-08").year_month()))
  Customer {
    people: [user, relative, invitee],
    staff: [copy admin, copy clerk],  // The tests above keep them from remembrance days.
    staff_only: [
      "/_calls/people/*",
      "/_calls/samples/*",
      "/_calls/notices/* except /_calls/notices/for_me /_calls/notices/about",
      "/_calls/years/* except /_calls/years/list",
      "/_calls/observances/* except /_calls/observances/list /_calls/observances/one",
    ],
    refused: [
      (signed_out, "/_calls/account/my_name"),
      (copy clerk, only_for_admins),
      (clerk, "/_calls/samples/*"),
    ],
    leavers: [(leaver, admin.new_call(Server.people.set_disabled(leaver_id, true)))],
  }
}
