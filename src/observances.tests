import test_tabs { css }
import server/scenarios { TestClient, anonymous, kill, start }
import ../share/lunar { date, year_2028 }
import ./account { joined }
import ./main { play }
import ./yearly { Yearly, yearly }
import ./years { temple_office }

pub fn post(staff: TestClient, name: Str, when: Yearly) -> Text {
  staff.send(Server.observances.add(Observance { name, about: "", when }))
}

fn mazu() -> Observance {
  Observance { name: "Mazu's Birthday", about: "", when: yearly(3, 23) }
}

test "an observance is posted once, even if it's sent again after a restart" with scenarios {
  play(() => {
    admin = temple_office()
    same_call = admin.with_header("idempotency-key", "k1")
    id = same_call.send(Server.observances.add(mazu()))
    kill()
    start([])
    expect same_call.send(Server.observances.add(mazu())) == id
    expect admin.send(Server.observances.list()).map(it => it.next?.date)
      == [some(date("2027-04-29"))]
  })
}

test "only staff post, edit and delete observances, and a visitor sees none" with scenarios {
  play(() => {
    (id, ann) = (temple_office().send(Server.observances.add(mazu())), joined("ann"))
    change = Edit.of(mazu(), Observance { ..mazu(), name: "Ann's Birthday" })
    expect ann.send(Server.observances.add(mazu())) fails e and e.kind is :forbidden
    expect ann.send(Server.observances.update(id, change)) fails e and e.kind is :forbidden
    expect ann.send(Server.observances.remove(id, Seen.of(mazu()))) fails e and e.kind is :forbidden
    expect anonymous().send(Server.observances.list()) fails e and e.kind is :signed_out
  })
}

test "an observance isn't edited or deleted from a screen that's out of date" with scenarios {
  play(() => {
    admin = temple_office()
    id = admin.send(Server.observances.add(mazu()))
    _ = admin.send(Server.observances.update(id, Edit.of(mazu(), Observance {
      ..mazu(),
      about: "At dawn",
    })))

    late = Edit.of(mazu(), Observance { ..mazu(), about: "At noon" })
    expect admin.send(Server.observances.update(id, late)) fails e and e.code == "changed_elsewhere"
    expect admin.send(Server.observances.remove(id, Seen.of(mazu()))) fails e
      and e.code == "changed_elsewhere"
  })
}

test "an observance's date follows the table as that's corrected" with scenarios {
  play(() => {
    admin = temple_office()
    id = post(admin, "Rite", yearly(3, 30, :skip))
    expect admin.send(Server.observances.one(id)).next?.date == date("2028-04-24")
    var corrected = year_2028()
    corrected.lengths[0] = 29
    _ = admin.send(Server.years.correct(2028, Edit.of(year_2028(), corrected)))
    expect admin.send(Server.observances.one(id)).next?.date == date("2028-04-23")
    admin.send(Server.years.remove(Seen.of(corrected)))
    expect admin.send(Server.observances.one(id)).next is none
  })
}

// ## Through the page

test "observances are listed in the year's order, each with its next date"
    with scenarios, test_tabs {
  play(() => {
    admin = temple_office()
    _ = post(admin, "Year's End", yearly(12, 30, :skip))
    _ = post(admin, "Mazu's Birthday", yearly(3, 23))
    _ = post(admin, "Lanterns", yearly(1, 15))
    tab = joined("ann").open_tab("/observances")
    expect tab.texts(css("td")) == [
      "Lanterns", "1st month, day 15", "Feb 9, 2028",
      "Mazu's Birthday", "3rd month, day 23", "Apr 29, 2027",
      "Year's End", "12th month, day 30", "No date in the table yet",
    ]
  })
}

test "an observance shows its choices, and where they put it each year" with scenarios, test_tabs {
  play(() => {
    admin = temple_office()
    tab = admin.open_tab("/observances/{post(admin, "Rite", yearly(5, 30, :skip, :both))}")
    expect tab.texts(css(".facts dd"))
      == ["5th month, day 30", "Jun 22, 2028", "Skip it", "Keep it in both"]
    expect tab.texts(css("td")) == [
      "2027", "Skipped", "The month has no 30th",
      "2028", "Jun 22, 2028", "5th month, day 30",
      "2028", "Skipped", "The leap month has no 30th",
    ]

    tab.visit("/observances/{post(admin, "Eve", yearly(12, 30, :day_after))}")
    moved = "Moved to the 1st, as its month has no 30th"
    expect tab.texts(css("td")) == [
      "2027", "Jan 26, 2028", "1st month, day 1 {moved}",
      "2028", "No date in the table yet", moved,
    ]
  })
}
