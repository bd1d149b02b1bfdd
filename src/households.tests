import tasks
import test_tabs { css }
import time
import server/scenarios
import server/scenarios { TestClient, kill, move_clock }
import ../share/lunar { date }
import ./account { joined, signed_in }
import ./invitations { address_for }
import ./main { play }
import ./people
import ./remembrances { grandfather }
import ./removal_requests { Request, request_of }

// Returns someone who has joined, and started a household.
pub fn householder(name: Str) -> TestClient { with_household(joined(name), "{name}'s family") }

// Has someone start a household, and returns them. An admin who has one can open every form.
pub fn with_household(client: TestClient, name: Str = "The office") -> TestClient {
  client.send(Server.households.start(name))
  client
}

pub fn roster_of(member: TestClient) -> Roster {
  member.send(Server.households.mine())?.roster else panic("they have no household")
}

pub fn member_id(member: TestClient, name: Str) -> Text {
  roster_of(member).members.first_where(it => it.name == name)?.id else panic("not a member")
}

pub fn leave_household(member: TestClient) {
  member.send(Server.households.leave(Seen.of(roster_of(member))))
}

pub fn remove(member: TestClient, name: Str) {
  member.send(Server.households.remove_member(member_id(member, name)))
}

test "someone starts a household, renames it and leaves it" with scenarios, test_tabs {
  play(() => {
    tab = joined("ann").open_tab("/household")
    tab.type("Household name", "The Chens")
    tab.click("Start the household")
    expect tab.texts(css(".members li > div")) == ["ann Head of the household"]
    tab.click("Rename")
    tab.type("Household name", "The Chens of Anping")
    tab.click("Save")
    expect tab.texts(css("h1")) == ["The Chens of Anping"]

    tab.click("Leave")
    expect tab.has_text(css("dialog"), "deleted for good")
    tab.click("Yes, leave")
    expect tab.is_visible("Start the household")
  })
}

test "starting a household from two devices at once makes just one" with scenarios {
  play(() => {
    ann = joined("ann")
    replies = tasks.map_index(2, i => ann.post_call(Server.households.start("Family {i}")))
    expect replies.count(reply => reply.status() == 200) == 1
    expect replies.count(reply => reply.contains("You're already in a household.")) == 1
  })
}

// ## Against a plain model

// A server that refused everything would keep the proved rules too, so this says what's accepted.

type Person = ann | bo | cy | di
type Which = first | newest

type Step =
  | start(Person)
  | invite(Person, Person)
  | withdraw(Person, Person)
  | accept(Person, Which)
  | decline(Person, Which)
  | leave(Person)
  | remove(Person, Person)
  | add_day(Person)
  | ask(Person, Person)
  | end_request(Person)
  | skip_a_day
  | skip_29_days
  | restart

type Steps = List<Step> where it.size <= 16

// The members are in the order that they joined, and each invitation is a guest and their inviter.
// A household with no members has been deleted.
data Home {
  id: Text,
  members: List<Person>,
  invitations: List<(Person, Person)> = [],
  day_count: Int = 0,
  asked: Asked? = none,
}

data Asked { by: Person, day: Int }

// Days are counted from the start of the scene.
data Model { homes: List<Home> = [], today: Int = 0 }

fn Model.home_of(self, person: Person) -> Int? {
  @homes.find_where(home => home.members.has(person))
}

fn Model.position(self, which: Which) -> Int {
  if which is :first { 0 } else { @homes.size - 1 }
}

// Returns whether they had one.
fn Home.drop_invitation(edit self, guest: Person) -> Bool {
  had_one = @invitations.any(((invited, _)) => invited == guest)
  @invitations.retain(((invited, _)) => invited != guest)
  had_one
}

fn Home.drop_member(edit self, person: Person) {
  if person == @members[0] or person == @asked?.by { @asked = none }
  @members.retain(member => member != person)
  @invitations.retain(((_, inviter)) => inviter != person)
}

// Returns whether the step is allowed.
fn Model.take_step(edit self, step: Step) -> Bool {
  match step {
    :start(person) => {
      if @home_of(person) is not none { return false }
      @homes.push(Home { id: "", members: [person] })
    }
    :invite(person, guest) => {
      at = @home_of(person) else return false
      if @homes[at].members.has(guest) { return false }
      _ = @homes[at].drop_invitation(guest)
      @homes[at].invitations.push((guest, person))
    }
    :withdraw(person, guest) => {
      at = @home_of(person) else return false
      return @homes[at].drop_invitation(guest)
    }
    :accept(person, which) => {
      at = @position(which)
      if @home_of(person) is not none or not @homes[at].drop_invitation(person) { return false }
      @homes[at].members.push(person)
    }
    :decline(person, which) => {
      at = @position(which)
      return @homes[at].drop_invitation(person)
    }
    :leave(person) => {
      at = @home_of(person) else return false
      @homes[at].drop_member(person)
    }
    :remove(person, other) => {
      at = @home_of(person) else return false
      (head, rest) = (@homes[at].members[0], @homes[at].members[1..])
      has_waited = @homes[at].asked is some(asked) and @today - asked.day >= 30
      is_allowed = if person == head { rest.has(other) } else { other == head and has_waited }
      if not is_allowed { return false }
      @homes[at].drop_member(other)
    }
    :add_day(person) => {
      at = @home_of(person) else return false
      @homes[at].day_count += 1
    }
    :ask(person, other) => {
      at = @home_of(person) else return false
      if other != @homes[at].members[0] or person == other or @homes[at].asked is not none {
        return false
      }

      @homes[at].asked = Asked { by: person, day: @today }
    }
    :end_request(person) => {
      at = @home_of(person) else return false
      asked = @homes[at].asked else return false
      if person != @homes[at].members[0] and person != asked.by { return false }
      @homes[at].asked = none
    }
    :skip_a_day => @today += 1
    :skip_29_days => @today += 29
    :restart => {}
  }

  true
}

data Account { client: TestClient, id: Text }

// Returns the status of the reply.
fn send_step(edit accounts: [Account], model: Model, step: Step) -> Int {
  reply = match step {
    :start(person) => accounts[Int(person)].client.post_call(Server.households.start("A family"))
    :invite(person, guest) =>
      accounts[Int(person)].client.post_call(Server.invitations.invite(address_for(guest.name)))
    :withdraw(person, guest) => accounts[Int(person)].client.post_call(
      Server.invitations.withdraw("{guest.name}@example.com")
    )
    :accept(person, which) => accounts[Int(person)].client.post_call(
      Server.invitations.accept(model.homes[model.position(which)].id)
    )
    :decline(person, which) => accounts[Int(person)].client.post_call(
      Server.invitations.decline(model.homes[model.position(which)].id)
    )
    :leave(person) => {
      client = accounts[Int(person)].client
      seen = client.send(Server.households.mine())?.roster
        else Roster { household_id: "", members: [] }
      client.post_call(Server.households.leave(Seen.of(seen)))
    }
    :remove(person, other) => accounts[Int(person)].client.post_call(
      Server.households.remove_member(accounts[Int(other)].id)
    )
    :add_day(person) =>
      accounts[Int(person)].client.post_call(Server.remembrances.add(grandfather()))
    :ask(person, other) =>
      accounts[Int(person)].client.post_call(Server.removal_requests.ask(accounts[Int(other)].id))
    :end_request(person) => {
      client = accounts[Int(person)].client
      seen = request_of(client)
        else Request { asker: "", head: "", removable_from: date("2027-03-01") }
      client.post_call(Server.removal_requests.end(Seen.of(seen)))
    }
    :skip_a_day | :skip_29_days => {
      move_clock(if step is :skip_a_day { 24h } else { 24h * 29 })
      for person in Person.all { accounts[Int(person)].client = signed_in(person.name) }
      return 200
    }
    :restart => {
      kill()
      scenarios.start([])
      return 200
    }
  }

  reply.status()
}

fn expect_same_view(client: TestClient, person: Person, model: Model) {
  home = model.home_of(person).map(at => copy model.homes[at])
  members = client.send(Server.households.mine())?.roster.members else []
  expect members.map(it => it.name) == (home?.members else []).map(it => Text(it.name))
  expect client.send(Server.remembrances.list())?.size == home?.day_count
  expect client.send(Server.invitations.sent())
    == (home?.invitations else []).map(((guest, _)) => "{guest.name}@example.com").sorted()

  expect request_of(client)
      .map(it => (it.asker, time.days_between(date("2027-03-01"), it.removable_from)))
    == home?.asked.map(asked => (Text(asked.by.name), asked.day + 30))

  expected = model.homes.flat_map(it => {
    it.invitations
      .filter(((guest, _)) => guest == person)
      .map(((_, inviter)) => "{it.id} {inviter.name}")
  })

  expect client.send(Server.invitations.waiting()).map(it => "{it.household_id} {it.invited_by}")
    == expected
}

// Few drawn steps would get this far by chance.
const opening: List<Step> = [
  :start(:bo),
  :add_day(:bo),
  :invite(:bo, :ann),
  :accept(:ann, :first),
  :invite(:ann, :cy),
  :invite(:bo, :di),
]

// This goes on to the day before Bo can be removed.
const asking: List<Step> = [:accept(:cy, :first), :ask(:cy, :bo), :skip_29_days]

test "households, invitations, requests and who sees which days agree with a plain model" (
  has_asked: Bool,
  steps: Steps,
) with scenarios {
  set_time_limit(2m)
  play(() => {
    clients = Person.all.map(person => joined(person.name))
    everyone = signed_in("admin").send(Server.people.list())
    var accounts = Person.all.map(person => Account {
      client: clients[Int(person)],
      id: everyone.first_where(it => it.name == person.name)?.id else panic("they've joined"),
    })

    var model = Model {}
    for step in opening + (if has_asked { asking } else { [] }) + steps {
      status = send_step(edit accounts, model, step)
      is_allowed = model.take_step(step)
      expect if is_allowed { status == 200 } else { status is 400 | 403 | 404 }
      if is_allowed and step is :start(person) {
        model.homes[model.homes.size - 1].id = roster_of(accounts[Int(person)].client).household_id
      }

      for person in Person.all {
        expect_same_view(accounts[Int(person)].client, person, model)
      }
    }
  })
}
