import test_tabs { css }
import server/scenarios { TestClient, anonymous, kill, start, wait }
import ../share/lunar { date, year_2028 }
import ./account { joined }
import ./main { play }
import ./scenes { temple_office }
import ./yearly { Yearly, yearly }
import ./years

pub fn post(staff: TestClient, name: Str, when: Yearly) -> Text {
  staff.send(Server.observances.add(Observance { name, about: "", when }))
}

fn mazu() -> Observance {
  Observance { name: "Mazu's Birthday", about: "", when: yearly(3, 23) }
}

test "an observance is posted once, even if it's sent again after a restart" with scenarios {
  play(() => {
    admin = temple_office()
    same_call = admin.with_header("idempotency-key", "k1")
    id = same_call.send(Server.observances.add(mazu()))
    kill()
    start([])
    expect same_call.send(Server.observances.add(mazu())) == id
    expect admin.send(Server.observances.list()).map(it => it.next?.date)
      == [some(date("2027-04-29"))]
  })
}

test "only staff post, edit and delete observances, and a visitor sees none" with scenarios {
  play(() => {
    (id, ann) = (temple_office().send(Server.observances.add(mazu())), joined("ann"))
    change = Edit.of(mazu(), Observance { ..mazu(), name: "Ann's Birthday" })
    expect ann.send(Server.observances.add(mazu())) fails e and e.kind is :forbidden
    expect ann.send(Server.observances.update(id, change)) fails e and e.kind is :forbidden
    expect ann.send(Server.observances.remove(id, Seen.of(mazu()))) fails e and e.kind is :forbidden
    expect anonymous().send(Server.observances.list()) fails e and e.kind is :signed_out
  })
}

test "an observance isn't edited or deleted from a screen that's out of date" with scenarios {
  play(() => {
    admin = temple_office()
    id = admin.send(Server.observances.add(mazu()))
    _ = admin.send(Server.observances.update(id, Edit.of(mazu(), Observance {
      ..mazu(),
      about: "At dawn",
    })))

    late = Edit.of(mazu(), Observance { ..mazu(), about: "At noon" })
    expect admin.send(Server.observances.update(id, late)) fails e and e.code == "changed_elsewhere"
    expect admin.send(Server.observances.remove(id, Seen.of(mazu()))) fails e
      and e.code == "changed_elsewhere"
  })
}

test "an observance's date follows the table as that's corrected" with scenarios {
  play(() => {
    admin = temple_office()
    id = post(admin, "Rite", yearly(3, 30, :skip))
    expect admin.send(Server.observances.one(id)).next?.date == date("2028-04-24")
    var corrected = year_2028()
    corrected.lengths[0] = 29
    _ = admin.send(Server.years.correct(2028, Edit.of(year_2028(), corrected)))
    expect admin.send(Server.observances.one(id)).next?.date == date("2028-04-23")
    admin.send(Server.years.remove(Seen.of(corrected)))
    expect admin.send(Server.observances.one(id)).next is none
  })
}

// ## Through the page

test "observances are listed in the year's order, each with its next date"
    with scenarios, test_tabs {
  play(() => {
    admin = temple_office()
    _ = post(admin, "Year's End", yearly(12, 30, :skip))
    _ = post(admin, "Mazu's Birthday", yearly(3, 23))
    _ = post(admin, "Lanterns", yearly(1, 15))
    tab = joined("ann").open_tab("/observances")
    expect tab.texts(css("td")) == [
      "Lanterns", "1st month, day 15", "Feb 9, 2028",
      "Mazu's Birthday", "3rd month, day 23", "Apr 29, 2027",
      "Year's End", "12th month, day 30", "No date in the table yet",
    ]

    tab.click("Next date")
    expect tab.texts(css("td a"))[..2] == ["Mazu's Birthday", "Lanterns"]
    tab.click("Lunar date")
    expect tab.texts(css("td a")) == ["Lanterns", "Mazu's Birthday", "Year's End"]
  })
}

test "an observance shows its choices, and where they put it each year" with scenarios, test_tabs {
  play(() => {
    admin = temple_office()
    tab = admin.open_tab("/observances/{post(admin, "Rite", yearly(5, 30, :skip, :both))}")
    expect tab.texts(css(".facts dd"))
      == ["5th month, day 30", "Jun 22, 2028", "Skip it", "Keep it in both"]
    expect tab.texts(css("td")) == [
      "2027", "Skipped", "The month has no 30th",
      "2028", "Jun 22, 2028", "5th month, day 30",
      "2028", "Skipped", "The leap month has no 30th",
    ]

    tab.visit("/observances/{post(admin, "Eve", yearly(12, 30, :day_after))}")
    moved = "Moved to the 1st, as its month has no 30th"
    expect tab.texts(css("td")) == [
      "2027", "Jan 26, 2028", "1st month, day 1 {moved}",
      "2028", "No date in the table yet", moved,
    ]
  })
}

test "staff post an observance, edit it and delete it" with scenarios, test_tabs {
  play(() => {
    tab = temple_office().open_tab("/observances")
    tab.click("Post an observance")
    tab.type("Lunar month", "5")
    tab.type("Lunar day", "30")
    expect tab.texts(css("td:nth-child(2)")) == ["Jul 3, 2027", "Jun 22, 2028"]
    tab.click("Keep it on the 1st of the next month")
    tab.click("Keep it in the leap month")
    expect tab.texts(css("td:nth-child(2)")) == ["Jul 4, 2027", "Jul 22, 2028"]

    tab.type("Observance", " ")
    tab.click("Save")
    expect tab.is_visible("Fill this in, in up to 80 characters.")
    tab.type("Observance", "Summer Rite")
    tab.click("Save")
    expect tab.texts(css(".facts time")) == ["Jul 4, 2027"]

    tab.click("Edit")
    tab.type("Lunar day", "5")
    tab.click("Save")
    expect tab.texts(css(".facts dd"))
      == ["5th month, day 5", "Jun 9, 2027", "Keep it in the leap month"]

    tab.click("Delete Summer Rite")
    tab.click("Yes, delete it")
    expect tab.is_visible("The temple hasn't posted any observances yet.")
  })
}

test "a preview never shows the dates of an earlier choice" with scenarios, test_tabs {
  play(() => {
    (tab, dates) = (temple_office().open_tab("/observances/new"), css("td:nth-child(2)"))
    tab.type("Lunar month", "5")
    tab.type("Lunar day", "5")
    expect tab.texts(dates) == ["Jun 9, 2027", "May 28, 2028"]
    tab.set_network(:offline)
    tab.click("Keep it in the leap month")
    wait(3s)
    expect not tab.is_visible("May 28, 2028")
    tab.set_network(:ok)
    wait(1m)
    expect tab.texts(dates) == ["Jun 9, 2027", "Jun 27, 2028"]
  })
}

test "a member isn't offered the staff's buttons or form" with scenarios, test_tabs {
  play(() => {
    tab = joined("ann").open_tab("/observances/{post(temple_office(), "Rite", yearly(1, 9))}")
    expect not tab.is_visible("Edit") and not tab.is_visible("Delete Rite")
    tab.visit("/observances/new")
    expect tab.is_visible("Only the temple's staff can do this.")
  })
}
