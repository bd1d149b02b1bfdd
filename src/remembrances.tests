import test_tabs { BrowserTab, css }
import server/scenarios { TestClient, kill, move_clock, start, wait }
import ./account { signed_in }
import ./households { householder, leave_household, remove, roster_of }
import ./invitations { relative_of }
import ./main { play }
import ./scenes { gap_in_ids, set_clock, temple_office }
import ./yearly { Yearly, yearly }
import ./years

pub fn grandfather() -> Remembrance {
  Remembrance {
    name: "Grandfather",
    occasion: :passing,
    when: yearly(3, 30),
    year: 2015,
    note: "Oolong",
  }
}

pub fn grandmother_lin() -> Remembrance {
  Remembrance {
    name: "Grandmother Lin",
    occasion: :passing,
    when: yearly(12, 10),
    year: 2014,
    note: "Pears",
  }
}

pub fn remember(member: TestClient, name: Str, when: Yearly) -> Text {
  member.send(Server.remembrances.add(Remembrance {
    name,
    occasion: :passing,
    when,
    year: none,
    note: "",
  }))
}

// Saves a passing that would be refused now, while its year is out of the table.
pub fn save_unchecked(member: TestClient, saved: Remembrance) -> Text {
  admin = signed_in("admin")
  year = admin.send(Server.years.list()).first_where(it => it.number() == saved.year)
    else panic("not in the table")
  admin.send(Server.years.remove(Seen.of(year)))
  id = member.send(Server.remembrances.add(saved))
  _ = admin.send(Server.years.add(year))
  id
}

fn names_seen_by(member: TestClient) -> List<Text> {
  (member.send(Server.remembrances.list()) else []).map(it => it.remembrance.name)
}

fn expect_shut_out(outsider: TestClient, id: Str) {
  change = Edit.of(grandfather(), Remembrance { ..grandfather(), note: "" })
  expect names_seen_by(outsider).is_empty()
  expect outsider.send(Server.remembrances.one(id)) fails e and e.kind is :not_found
  expect outsider.send(Server.remembrances.update(id, change)) fails e and e.kind is :not_found
  expect outsider.send(Server.remembrances.remove(id, Seen.of(grandfather()))) fails e
    and e.kind is :not_found
}

test "a household shares its days, and an admin can't reach one even by its id" with scenarios {
  play(() => {
    (ann, admin) = (householder("ann"), signed_in("admin"))
    id = ann.send(Server.remembrances.add(grandfather()))
    kill()
    start([])
    expect names_seen_by(relative_of(ann, "bo")) == ["Grandfather"]
    expect admin.send(Server.remembrances.one(id)) fails e and e.kind is :forbidden
    admin.send(Server.households.start("The office"))
    expect_shut_out(admin, id)
  })
}

test "someone who leaves loses even the days that they added, and the rest keep them"
    with scenarios {
  play(() => {
    ann = householder("ann")
    bo = relative_of(ann, "bo")
    id = bo.send(Server.remembrances.add(grandfather()))
    leave_household(bo)
    bo.send(Server.households.start("Bo's own"))
    expect_shut_out(bo, id)
    expect names_seen_by(ann) == ["Grandfather"]
  })
}

test "nobody deletes the days by leaving, unless they've seen that they're the last"
    with scenarios {
  play(() => {
    ann = householder("ann")
    bo = relative_of(ann, "bo")
    _ = ann.send(Server.remembrances.add(grandfather()))
    with_bo = roster_of(ann)
    leave_household(bo)
    expect ann.send(Server.households.leave(Seen.of(with_bo))) fails e
      and e.code == "changed_elsewhere"
    expect names_seen_by(ann) == ["Grandfather"]
    leave_household(ann)
  })
}

test "a repeated request doesn't show a day to someone who has left or been removed"
    with scenarios {
  is_removed = each(true, false)
  play(() => {
    ann = householder("ann")
    bo = relative_of(ann, "bo")
    repeating = bo.with_header("idempotency-key", "k1")
    id = ann.send(Server.remembrances.add(grandfather()))
    editing = Server.remembrances.update(id, Edit.of(grandfather(), Remembrance {
      ..grandfather(),
      note: "",
    }))

    expect repeating.post_call(editing).contains("Grandfather")
    if is_removed { remove(ann, "bo") } else { leave_household(bo) }

    expect not repeating.post_call(editing).contains("Grandfather")
  })
}

test "a household that has 300 days can't add more, but another still can" with scenarios {
  set_time_limit(2m)
  play(() => {
    ann = householder("ann")
    for _ in 0..300 { _ = remember(ann, "An ancestor", yearly(1, 1)) }
    expect remember(ann, "One more", yearly(1, 1)) fails e
      and e.message == "A household can keep up to 300 remembrance days."
    _ = remember(householder("bo"), "Father", yearly(1, 1))
  })
}

test "staff can't count a household's new days by the gaps between their own ids" with scenarios {
  step_back = each(30s, 1h)
  play(() => {
    (admin, ann) = (signed_in("admin"), householder("ann"))
    move_clock(0s - step_back)
    usual_gap = gap_in_ids(admin, () => {})
    gap = gap_in_ids(admin, () => {
      for _ in 0..3 { _ = remember(ann, "An ancestor", yearly(1, 1)) }
    })

    expect gap == usual_gap
  })
}

// ## Through the page

test "a member adds a day, edits it and deletes it" with scenarios, test_tabs {
  play(() => {
    (_, tab) = (temple_office(), householder("ann").open_tab("/ancestors"))
    tab.click("Add a day")
    tab.type("Who is remembered", "Grandfather")
    tab.type("Lunar month", "3")
    tab.type("Lunar day", "30")

    // Taiwan also numbers its years from 1912.
    tab.type("Lunar year, if known", "104")
    tab.click("Save")
    expect tab.is_visible("Write the year in four digits, such as 1987.")
    tab.type("Lunar year, if known", "2015")
    tab.set_network(:lost_reply(1))
    tab.click("Save")
    wait(45s)
    expect tab.texts(css(".facts time")) == ["May 5, 2027"]

    tab.click("Edit")
    tab.click("Skip it")
    tab.click("Save")
    tab.click("Ancestors")
    expect tab.texts(css(".tablets a > :not(svg), .tablets time"))
      == ["Grandfather", "Day of passing · 2015", "3rd month, day 30", "Apr 24, 2028"]

    tab.click("Grandfather")
    tab.click("Delete Grandfather")
    tab.click("Yes, delete it")
    expect tab.address() == "/ancestors" and not tab.is_visible("Grandfather")
  })
}

test "a screen that was left open loses the days when its reader is removed"
    with scenarios, test_tabs {
  play(() => {
    ann = householder("ann")
    tab = relative_of(ann, "bo").open_tab("/ancestors")
    _ = ann.send(Server.remembrances.add(grandfather()))
    wait(3s)
    expect tab.is_visible("Grandfather")
    remove(ann, "bo")
    _ = remember(ann, "Mother", yearly(1, 9))
    wait(3s)
    expect not tab.is_visible(each("Grandfather", "Mother"))
  })
}

test "an edit doesn't overwrite a relative's until the person says so" with scenarios, test_tabs {
  play(() => {
    ann = householder("ann")
    editor = "/ancestors/{ann.send(Server.remembrances.add(grandfather()))}/edit"
    (hers, his) = (ann.open_tab(editor), relative_of(ann, "bo").open_tab(editor))
    hers.type("Who is remembered", "A-kong")
    his.type("Who is remembered", "Grandpa")
    hers.click("Save")
    his.click("Save")
    expect names_seen_by(ann) == ["A-kong"]
    his.click("Keep mine")
    his.click("Save")
    expect names_seen_by(ann) == ["Grandpa"]
  })
}

test "a day can be filled in from its Gregorian date, if that's in the table"
    with scenarios, test_tabs {
  play(() => {
    set_clock("2028-06-27T12:00")
    (_, tab) = (temple_office(), householder("ann").open_tab("/ancestors/new"))
    tab.type("Who is remembered", "Uncle")
    tab.click("I only know the Gregorian date")
    tab.type("Gregorian date", "1987-08-01")
    expect not tab.is_visible("Use this date")
    tab.type("Gregorian date", "2028-06-27")
    tab.click("Use this date")
    tab.click("Save")
    expect tab.is_visible("Day of passing · 2028")
    expect tab.texts(css(".facts dd")) == [
      "5th month, day 5",
      "Jun 27, 2028",
      "Oct 4, 2028 · 8th month, day 16",
      "Keep it in the leap month",
    ]
  })
}

// ## The browser's history

test "no title or address has a day's name as it's opened, edited and deleted"
    with scenarios, test_tabs {
  (language, edit_link, save, delete, confirm) = each(
    ("en", "Edit", "Save", "Delete Grandmother Lin", "Yes, delete it"),
    ("zh-TW", "編輯", "儲存", "刪除Grandmother Lin", "確定刪除"),
  )
  play(() => {
    ann = householder("ann")
    _ = remember(ann, "Grandmother Lin", yearly(2, 1))
    tab = ann.open_tab("/ancestors?lang={language}")
    for control in ["Grandmother Lin", edit_link, save, delete, confirm] {
      tab.click(control)
      expect not "{tab.title()} {tab.address()}".contains("Grandmother")
      expect (tab.texts(css("h1")) == ["Grandmother Lin"]) == (control != confirm)
    }
  })
}

// Follows every link from the first screen, and returns each address with its title. The calendar's
// months go on for ever, so it leaves out links that have a query.
fn history_of_every_screen(tab: BrowserTab) -> List<(Text, Text)> {
  var addresses: List<Text> = ["/"], history = List<(Text, Text)>()
  while history.size < addresses.size {
    tab.visit(addresses[history.size])
    history.push((tab.address(), tab.title()))
    while unseen_link(tab, addresses) is some(address) { addresses.push(address) }
  }

  history
}

fn unseen_link(tab: BrowserTab, seen: [Text]) -> Text? {
  link = "a[href^='/']:not([href*='?']){seen.map(it => ":not([href='{it}'])").join("")}"

  // `attribute` takes just one element, so this goes down the page to the first.
  var path: Text = "body"
  while tab.count(css("{path} {link}")) > 0 { path += " > :nth-child(1 of {link}, :has({link}))" }
  if path == "body" { none } else { tab.attribute(css(path), "href") }
}

test "every screen has the same title and address, whatever a day's name and note are"
    with scenarios, test_tabs {
  set_time_limit(2m)
  language = each("en", "zh-TW")
  play(() => {
    (_, ann) = (temple_office(), householder("ann"))
    day = Remembrance { ..grandfather(), when: yearly(2, 1) }  // which is in this month's calendar
    id = ann.send(Server.remembrances.add(day))
    tab = ann.open_tab("/?lang={language}")
    history = history_of_every_screen(tab)
    expect history.any(((address, _)) => address == "/ancestors/{id}/edit")

    reworded = Remembrance { ..day, name: "林阿嬤", note: "鳳梨酥" }
    _ = ann.send(Server.remembrances.update(id, Edit.of(day, reworded)))
    expect history_of_every_screen(tab) == history
  })
}
