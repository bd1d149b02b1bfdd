// What the page's forms bring back after Back or a reload.
import test_tabs { BrowserTab, css }
import server/scenarios { TestClient }
import ../share/lunar { LunarDate, date }
import ./account { signed_in }
import ./dates
import ./main { play }
import ./observances { post }
import ./remembrances { remember }
import ./removal_requests { set_clock }
import ./samples
import ./yearly { yearly }
import ./years
import ./households

// An admin who has a household too, and so can open every form.
fn admin_with_samples() -> TestClient {
  set_clock("2027-01-08T12:00")
  admin = signed_in("admin")
  admin.send(Server.samples.load(false))
  admin.send(Server.households.start("The office"))
  admin
}

type Detour = reload | back

fn take_detour(tab: BrowserTab, detour: Detour) {
  if detour is :reload { return tab.reload() }
  tab.click("Calendar")
  tab.back()
}

test "two months' lengths both come back, so the year that's saved moves nobody's days"
    with scenarios, test_tabs {
  detour = each(Detour.reload, Detour.back)
  play(() => {
    admin = admin_with_samples()
    (tab, choices) =
      (admin.open_tab("/years/2030/edit"), ["2nd month, 29 days", "3rd month, 30 days"])
    for choice in choices { tab.click(choice) }
    take_detour(tab, detour)
    expect choices.all(choice => tab.is_checked(choice))

    tab.click("Save")
    mid_autumn = LunarDate { year: 2030, month: 8, is_leap: false, day: 15 }
    expect tab.address() == "/years"
    expect admin.send(Server.years.to_correct(2030)).day_count() == 354
    expect admin.send(Server.dates.to_gregorian(mid_autumn)) == :found(date("2030-09-12"))
    expect admin.send(Server.years.next_first_day()) == date("2031-01-23")
  })
}

test "all of a new year's long months come back" with scenarios, test_tabs {
  play(() => {
    tab = admin_with_samples().open_tab("/years/new")
    choices = ["2nd", "3rd", "5th", "7th", "9th", "11th"].map(month => "{month} month, 30 days")
    for choice in choices { tab.click(choice) }
    tab.reload()
    expect choices.all(choice => tab.is_checked(choice))
  })
}

test "both of a yearly day's choices come back, and are saved" with scenarios, test_tabs {
  is_observance = each(false, true)
  play(() => {
    admin = admin_with_samples()
    tab = if is_observance {
      admin.open_tab("/observances/{post(admin, "Rite", yearly(5, 30))}/edit")
    } else {
      admin.open_tab("/ancestors/{remember(admin, "Aunt", yearly(5, 30))}/edit")
    }

    tab.click("Keep it on the 1st of the next month")
    tab.click("Keep it in the leap month")
    tab.reload()
    tab.click("Save")
    expect not tab.address().ends_with("/edit")
    expect tab.texts(css("tbody td:nth-child(2)"))[2] == "Jul 22, 2028"
  })
}
