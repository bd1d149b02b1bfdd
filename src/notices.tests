import test_tabs { css }
import server/scenarios { wait }
import ../share/lunar { date }
import ./account { joined }
import ./agenda { follow_new }
import ./households { householder }
import ./main { play }
import ./observances { post }
import ./scenes { temple_office }
import ./yearly { yearly }

pub fn notice_of(title: Str, last_day: Str, observance_id: Text? = none) -> Notice {
  Notice { title, body: "", observance_id, last_day: date(last_day) }
}

test "a notice about an observance reaches just the households that follow it"
    with scenarios, test_tabs {
  play(() => {
    (admin, ann, bo) = (temple_office(), householder("ann"), householder("bo"))
    mazu = follow_new(ann, admin, "Mazu", yearly(3, 23))
    _ = follow_new(bo, admin, "Moon", yearly(8, 15))
    admin.send(Server.notices.add(notice_of("Roof repairs", "2027-03-20")))

    office = admin.open_tab("/notices")
    office.click("Post a notice")
    office.type("Title", "Bearers wanted")
    office.type("Who sees it", "Mazu")
    office.type("Last day to show it", "2027-02-28")
    office.click("Save")
    expect office.is_visible("That day has already passed.")
    office.type("Last day to show it", "2027-04-29")
    office.click("Save")

    (hers, his) = (ann.open_tab("/"), bo.open_tab("/"))
    expect hers.texts(css(".pinned :is(h3, small)")) == [
      "Bearers wanted",
      "Mazu · Until Apr 29, 2027",
      "Roof repairs",
      "For everyone · Until Mar 20, 2027",
    ]
    expect his.texts(css(".pinned h3")) == ["Roof repairs"]
    his.visit("/observances/{mazu}")
    expect his.texts(css(".pinned h3")) == ["Bearers wanted"]

    office.click("Edit Bearers wanted")
    office.type("Who sees it", "Everyone")
    office.click("Save")
    office.click("Delete Roof repairs")
    office.click("Yes, delete it")
    his.visit("/")
    expect his.texts(css(".pinned h3")) == ["Bearers wanted"]
  })
}

test "a notice shows through its last day in Tainan, and then only to staff" with scenarios {
  play(() => {
    (admin, ann) = (temple_office(), joined("ann"))
    admin.send(Server.notices.add(notice_of("Closing early", "2027-03-01")))
    expect ann.send(Server.notices.for_me()).size == 1
    id = post(admin, "Mazu", yearly(3, 23))
    admin.send(Server.notices.add(notice_of("Last call", "2027-03-01", id)))
    wait(7h)
    expect ann.send(Server.notices.about(id)).is_empty()
    expect ann.send(Server.notices.for_me()).is_empty()
    expect admin.send(Server.notices.all()).map(it => it.is_showing) == [false, false]
    expect ann.send(Server.notices.all()) fails e and e.kind is :forbidden
  })
}

test "an observance's notices go with it" with scenarios {
  play(() => {
    admin = temple_office()
    id = post(admin, "Mazu", yearly(3, 23))
    posting = Server.notices.add(notice_of("Bearers wanted", "2027-04-29", id))
    admin.send(posting)
    admin.send(Server.notices.add(notice_of("Roof repairs", "2027-03-20")))
    admin.send(
      Server.observances.remove(id, Seen.of(admin.send(Server.observances.one(id)).observance))
    )
    expect admin.send(posting) fails e
      and e.message == "The temple no longer lists that observance."
    expect admin.send(Server.notices.all()).map(it => it.notice.title) == ["Roof repairs"]
  })
}
