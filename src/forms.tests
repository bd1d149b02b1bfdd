// What the page's forms bring back after Back or a reload.
import random
import test_tabs { BrowserTab, css }
import server/scenarios { TestClient }
import ../share/lunar { LunarDate, date }
import ./account { signed_in }
import ./dates
import ./main { play }
import ./notices { Notice }
import ./observances { post }
import ./remembrances { remember }
import ./removal_requests { set_clock }
import ./samples
import ./yearly { yearly }
import ./years
import ./households

// An admin who has a household too, and so can open every form.
fn admin_with_samples() -> TestClient {
  set_clock("2027-01-08T12:00")
  admin = signed_in("admin")
  admin.send(Server.samples.load(false))
  admin.send(Server.households.start("The office"))
  admin
}

type Detour = reload | back

fn take_detour(tab: BrowserTab, detour: Detour) {
  if detour is :reload { return tab.reload() }
  tab.click("Calendar")
  tab.back()
}

test "two months' lengths both come back, so the year that's saved moves nobody's days"
    with scenarios, test_tabs {
  detour = each(Detour.reload, Detour.back)
  play(() => {
    admin = admin_with_samples()
    (tab, choices) =
      (admin.open_tab("/years/2030/edit"), ["2nd month, 29 days", "3rd month, 30 days"])
    for choice in choices { tab.click(choice) }
    take_detour(tab, detour)
    expect choices.all(choice => tab.is_checked(choice))

    tab.click("Save")
    mid_autumn = LunarDate { year: 2030, month: 8, is_leap: false, day: 15 }
    expect tab.address() == "/years"
    expect admin.send(Server.years.to_correct(2030)).day_count() == 354
    expect admin.send(Server.dates.to_gregorian(mid_autumn)) == :found(date("2030-09-12"))
    expect admin.send(Server.years.next_first_day()) == date("2031-01-23")
  })
}

test "all of a new year's long months come back" with scenarios, test_tabs {
  play(() => {
    tab = admin_with_samples().open_tab("/years/new")
    choices = ["2nd", "3rd", "5th", "7th", "9th", "11th"].map(month => "{month} month, 30 days")
    for choice in choices { tab.click(choice) }
    tab.reload()
    expect choices.all(choice => tab.is_checked(choice))
  })
}

test "both of a yearly day's choices come back, and are saved" with scenarios, test_tabs {
  is_observance = each(false, true)
  play(() => {
    admin = admin_with_samples()
    tab = if is_observance {
      admin.open_tab("/observances/{post(admin, "Rite", yearly(5, 30))}/edit")
    } else {
      admin.open_tab("/ancestors/{remember(admin, "Aunt", yearly(5, 30))}/edit")
    }

    tab.click("Keep it on the 1st of the next month")
    tab.click("Keep it in the leap month")
    tab.reload()
    tab.click("Save")
    expect not tab.address().ends_with("/edit")
    expect tab.texts(css("tbody td:nth-child(2)"))[2] == "Jul 22, 2028"
  })
}

// ## Every form

// Something that a person can do in a form, if its control is showing.
type Step = click(Text) | enter(Text, Text) | fill_in(Text)

fn take_step(tab: BrowserTab, step: Step) {
  match step {
    :click(label) => if tab.is_visible(label) { tab.click(label) }
    :enter(label, text) => if tab.is_visible(label) { tab.type(label, text) }
    :fill_in(day) => {
      tab.click("I only know the Gregorian date")
      tab.type("Gregorian date", day)
      tab.click("Use this date")
      tab.click("I only know the Gregorian date")
    }
  }
}

// `opener` is the button that shows it, if it isn't always there.
data Form { address: Text, steps: List<Step>, opener: Text? = none }

const year_steps: List<Step> = [
  :enter("New Year's Day", "2028-01-27"),
  :click("2nd month, 30 days"),
  :click("3rd month, 29 days"),
  :click("This year has a leap month"),
  :click("6th month, 30 days"),
  :click("This year has a leap month"),
  :enter("Repeated month", "5"),
  :click("Leap 5th month, 30 days"),
  :enter("Repeated month", "7"),
]

const yearly_steps: List<Step> = [
  :enter("Lunar month", "5"),
  :enter("Lunar day", "30"),
  :click("Skip it"),
  :enter("Lunar day", "29"),
  :click("Keep it in both"),
  :enter("Lunar day", "30"),
]

const observance_steps: List<Step> =
  yearly_steps + [:enter("Observance", "Lanterns"), :enter("About it", "At dusk")]

const remembrance_steps: List<Step> = yearly_steps + [
  :enter("Who is remembered", "Uncle"),
  :enter("Occasion", "birthday"),
  :enter("Lunar year, if known", "20"),
  :enter("Offerings and other notes", "Pears"),
]

const notice_steps: List<Step> = [
  :enter("Title", "Lamps"),
  :enter("Message", "Bring oil"),
  :enter("Who sees it", "Mid-Autumn Festival"),
  :enter("Last day to show it", "2027-09-15"),
]

const reminder_steps: List<Step> = [
  :click("Send me reminders"),
  :enter("Days ahead", "3"),
  :enter("Mail language", "chinese"),
  :click("Name our remembrance days"),
]

const invitation_steps: List<Step> = [
  :enter("Their name", "Bo"), :enter("Their email", "bo@example.com"),
  :enter("Their role", "staff"),
]

// Each form that has more than one field, apart from those for passwords, which are never kept.
fn every_form(admin: TestClient) -> List<Form> {
  admin.send(Server.notices.add(Notice {
    title: "Roof",
    body: "",
    observance_id: none,
    last_day: date("2027-01-31"),
  }))

  [
    Form { address: "/years/new", steps: year_steps },
    Form { address: "/years/2028/edit", steps: year_steps },
    Form { address: "/observances/new", steps: observance_steps },
    Form {
      address: "/observances/{post(admin, "Rite", yearly(3, 30))}/edit",
      steps: observance_steps,
    },
    Form { address: "/ancestors/new", steps: remembrance_steps },
    Form {
      address: "/ancestors/{remember(admin, "Aunt", yearly(3, 30))}/edit",
      steps: remembrance_steps,
    },
    Form { address: "/ancestors/new", steps: remembrance_steps + [:fill_in("2028-07-02")] },
    Form { address: "/household", steps: reminder_steps },
    Form { address: "/notices", steps: notice_steps, opener: "Post a notice" },
    Form { address: "/notices", steps: notice_steps, opener: "Edit Roof" },
    Form { address: "/people", steps: invitation_steps, opener: "Invite someone" },
  ]
}

// Each line of the screen that has a field, or a box or a button that's chosen.
fn fields_of(tab: BrowserTab) -> List<Text> {
  tab.screen()
    .lines()
    .filter(line => line.has('<') or line.contains(", on]"))
    .map(line => Text(line))
}

test "whatever is changed in a form, and in whatever order, all of it comes back or none"
    with scenarios, test_tabs {
  set_time_limit(5m)
  number = each(0..11)
  play(() => {
    admin = admin_with_samples()
    forms = every_form(admin)
    expect forms.size == 11
    var form = copy forms[number], shuffler = random.new(number)
    for round in 0..4 {
      tab = admin.open_tab(form.address, browser: "{round}")
      if form.opener is some(button) { tab.click(button) }
      untouched = fields_of(tab)
      for step in form.steps { take_step(tab, step) }
      changed = fields_of(tab)
      expect changed != untouched

      // A dialog covers the links.
      take_detour(tab, if round % 2 == 0 or form.opener is not none { :reload } else { :back })
      if form.opener is some(button) { tab.click(button) }
      if fields_of(tab) != untouched { expect fields_of(tab) == changed }
      tab.close()
      shuffler.shuffle(edit form.steps)
    }
  })
}
