import calls { Seen }
import test_tabs
import server/scenarios { wait }
import ./account { joined }
import ./households { householder }
import ./invitations { relative_of }
import ./main { play }
import ./observances { post }
import ./scenes { temple_office }
import ./yearly { yearly }

test "what one member follows, their whole household does, and no other" with scenarios, test_tabs {
  play(() => {
    id = post(temple_office(), "Lanterns", yearly(1, 15))
    (ann, cy) = (householder("ann"), householder("cy"))
    (list, detail) =
      (ann.open_tab("/observances"), relative_of(ann, "bo").open_tab("/observances/{id}"))
    list.click("Follow Lanterns")
    wait(3s)
    expect detail.is_checked("Follow Lanterns")
    expect cy.send(Server.following.mine())?.size == 0

    detail.click("Follow Lanterns")
    wait(3s)
    expect not list.is_checked("Follow Lanterns")
  })
}

test "following takes a household" with scenarios, test_tabs {
  play(() => {
    (id, ann) = (post(temple_office(), "Lanterns", yearly(1, 15)), joined("ann"))
    expect not ann.open_tab("/observances").is_visible("Follow Lanterns")
    expect ann.send(Server.following.set(id, true)) fails e
      and e.message == "Start or join a household first."
  })
}

test "nobody follows an observance that has been deleted" with scenarios {
  play(() => {
    (admin, ann) = (temple_office(), householder("ann"))
    (gone, kept) = (post(admin, "Lanterns", yearly(1, 15)), post(admin, "Moon", yearly(8, 15)))
    for id in [gone, kept] { ann.send(Server.following.set(id, true)) }
    admin.send(
      Server.observances.remove(gone, Seen.of(admin.send(Server.observances.one(gone)).observance))
    )
    expect ann.send(Server.following.set(gone, true)) fails e and e.kind is :not_found
    expect (ann.send(Server.following.mine()) else []) == [kept]
  })
}
