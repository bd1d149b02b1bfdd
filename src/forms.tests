// What the page's forms bring back after Back or a reload.
import random
import test_tabs { BrowserTab, css }
import server/scenarios { TestClient, wait }
import ../share/lunar { LunarDate, date }
import ../share/reminder_choices { Choices, first_choices }
import ./account { sign_in_by_form, signed_in }
import ./dates
import ./main { play }
import ./notices { notice_of }
import ./observances { post }
import ./remembrances { grandfather, remember }
import ./reminders { set_choices }
import ./scenes { ann_with_samples, fill_in_gregorian, office_with_samples }
import ./yearly { yearly }
import ./years
import ./households { householder, remove, with_household }
import ./invitations { relative_of }

type Detour = reload | back

fn take_detour(tab: BrowserTab, detour: Detour) {
  if detour is :reload { return tab.reload() }
  tab.click("Calendar")
  tab.back()
}

test "two months' lengths both come back, so the year that's saved moves nobody's days"
    with scenarios, test_tabs {
  detour = each(Detour.reload, Detour.back)
  play(() => {
    admin = with_household(office_with_samples())
    (tab, choices) =
      (admin.open_tab("/years/2030/edit"), ["2nd month, 29 days", "3rd month, 30 days"])
    for choice in choices { tab.click(choice) }
    take_detour(tab, detour)
    expect choices.all(choice => tab.is_checked(choice))

    tab.click("Save")
    mid_autumn = LunarDate { year: 2030, month: 8, is_leap: false, day: 15 }
    expect tab.address() == "/years"
    expect admin.send(Server.years.to_correct(2030)).day_count() == 354
    expect admin.send(Server.dates.to_gregorian(mid_autumn)) == :found(date("2030-09-12"))
    expect admin.send(Server.years.next_first_day()) == date("2031-01-23")
  })
}

test "all of a new year's long months come back" with scenarios, test_tabs {
  play(() => {
    tab = with_household(office_with_samples()).open_tab("/years/new")
    choices = ["2nd", "3rd", "5th", "7th", "9th", "11th"].map(month => "{month} month, 30 days")
    for choice in choices { tab.click(choice) }
    tab.reload()
    expect choices.all(choice => tab.is_checked(choice))
  })
}

test "both of a yearly day's choices come back, and are saved" with scenarios, test_tabs {
  is_observance = each(false, true)
  play(() => {
    admin = with_household(office_with_samples())
    tab = if is_observance {
      admin.open_tab("/observances/{post(admin, "Rite", yearly(5, 30))}/edit")
    } else {
      admin.open_tab("/ancestors/{remember(admin, "Aunt", yearly(5, 30))}/edit")
    }

    tab.click("Keep it on the 1st of the next month")
    tab.click("Keep it in the leap month")
    tab.reload()
    tab.click("Save")
    expect not tab.address().ends_with("/edit")
    expect tab.texts(css("tbody td:nth-child(2)"))[2] == "Jul 22, 2028"
  })
}

test "every change comes back, even to a field that has been saved elsewhere since"
    with scenarios, test_tabs {
  detour = each(Detour.reload, Detour.back)
  play(() => {
    admin = with_household(office_with_samples())
    tab = admin.open_tab("/household")
    for step in reminder_steps { take_step(tab, step) }
    changed = fields_of(tab)
    set_choices(admin, Choices { ..first_choices(:english), days_ahead: 9 })
    take_detour(tab, detour)
    expect fields_of(tab) == changed
  })
}

test "a form that was canceled doesn't come back" with scenarios, test_tabs {
  set_time_limit(2m)
  play(() => {
    admin = with_household(office_with_samples())
    for (address, label, text) in [
      ("/years/new", "New Year's Day", "2031-01-24"),
      ("/years/2030/edit", "New Year's Day", "2030-02-04"),
      ("/observances/new", "Observance", "Lanterns"),
      ("/observances/{post(admin, "Rite", yearly(3, 1))}/edit", "Observance", "Lanterns"),
      ("/ancestors/new", "Who is remembered", "Uncle"),
      ("/ancestors/{remember(admin, "Aunt", yearly(3, 1))}/edit", "Who is remembered", "Uncle"),
    ] {
      tab = admin.open_tab(address)
      untouched = fields_of(tab)
      tab.type(label, text)
      tab.click("Cancel")
      tab.visit(address)
      expect fields_of(tab) == untouched
      tab.close()
    }
  })
}

test "Cancel leads to a saved day's own page, and otherwise to the list" with scenarios, test_tabs {
  set_time_limit(2m)
  play(() => {
    admin = with_household(office_with_samples())
    (rite, aunt) = (post(admin, "Rite", yearly(3, 1)), remember(admin, "Aunt", yearly(3, 1)))
    tab = admin.open_tab("/")
    cases: List<(Text, Text)> = [
      ("/years/new", "/years"),
      ("/years/2030/edit", "/years"),
      ("/observances/new", "/observances"),
      ("/observances/{rite}/edit", "/observances/{rite}"),
      ("/ancestors/new", "/ancestors"),
      ("/ancestors/{aunt}/edit", "/ancestors/{aunt}"),
    ]

    for (address, leads_to) in cases {
      tab.visit(address)
      tab.click("Cancel")
      expect tab.address() == leads_to
    }
  })
}

test "Cancel closes a notice's dialog or a household's renaming, and saves nothing"
    with scenarios, test_tabs {
  (address, opener, label, saved) = each(
    ("/notices", "Edit Roof", "Title", "Roof"),
    ("/household", "Rename", "Household name", "The office"),
  )
  play(() => {
    admin = with_household(office_with_samples())
    admin.send(Server.notices.add(notice_of("Roof", "2027-01-31")))
    tab = admin.open_tab(address)
    tab.click(opener)
    tab.type(label, "Lamps")
    tab.click("Cancel")
    expect not tab.is_visible("Cancel") and not tab.screen().contains("Lamps")
    expect admin.send(Server.notices.all()).map(it => it.notice.title) == ["Roof"]
    expect admin.send(Server.households.mine())?.name == "The office"
    tab.click(opener)
    expect tab.value(label) == saved
  })
}

test "a draft is only in its own form, until it's discarded" with scenarios, test_tabs {
  set_time_limit(2m)
  is_year = each(false, true)
  play(() => {
    admin = with_household(office_with_samples())
    (aunt, uncle) = (remember(admin, "Aunt", yearly(3, 1)), remember(admin, "Uncle", yearly(3, 1)))
    (own, others, steps): (Text, List<Text>, List<Step>) = if is_year {
      (
        "/years/2030/edit",
        ["/years/2029/edit", "/years/new"],
        [:enter("New Year's Day", "2030-02-04"), :click("2nd month, 29 days")],
      )
    } else {
      (
        "/ancestors/{aunt}/edit",
        ["/ancestors/{uncle}/edit", "/ancestors/new"],
        [:enter("Offerings and other notes", "Pears"), :click("Keep it in both")],
      )
    }

    tab = admin.open_tab("/")
    others_untouched = others.map(address => fields_at(tab, address))
    untouched = fields_at(tab, own)
    for step in steps { take_step(tab, step) }
    changed = fields_of(tab)
    expect changed != untouched
    tab.click("Calendar")
    expect others.map(address => fields_at(tab, address)) == others_untouched
    expect fields_at(tab, own) == changed

    tab.click("Discard")
    expect fields_of(tab) == untouched
    tab.reload()
    expect fields_of(tab) == untouched
  })
}

test "a form that was saved doesn't come back" with scenarios, test_tabs {
  play(() => {
    tab = with_household(office_with_samples()).open_tab("/ancestors/new")
    untouched = fields_of(tab)
    fill_in_gregorian(tab, "2026-11-23")
    tab.type("Who is remembered", "Grandfather Wu")
    tab.click("Save")
    tab.back()
    expect tab.address() == "/ancestors/new" and fields_of(tab) == untouched
  })
}

// ## Who is shown a draft

// Has a member begin one day and change another, and returns their tab and both forms' addresses.
fn with_two_drafts(member: TestClient) -> (BrowserTab, List<Text>) {
  addresses: List<Text> = [
    "/ancestors/new",
    "/ancestors/{remember(member, "Aunt", yearly(3, 30))}/edit",
  ]
  tab = member.open_tab("/")
  for address in addresses {
    tab.visit(address)
    fill_in_gregorian(tab, "2026-11-23")
    tab.type("Who is remembered", "Grandfather Wu")
  }

  expect shows_a_draft(tab, addresses)
  tab.click("Calendar")
  (tab, addresses)
}

fn shows_a_draft(tab: BrowserTab, addresses: [Text]) -> Bool {
  addresses.any(address => {
    tab.visit(address)
    ["Grandfather Wu", "2026-11-23"].any(text => tab.screen().contains(text))
  })
}

test "a sign-out erases a day's draft, so the next person at the device isn't shown it"
    with scenarios, test_tabs {
  set_time_limit(2m)
  next_person = each("ann", "admin")
  play(() => {
    _ = with_household(office_with_samples())
    (tab, addresses) = with_two_drafts(householder("ann"))
    tab.click("Menu")
    tab.click("Sign out")
    expect not shows_a_draft(tab, addresses)
    sign_in_by_form(tab, next_person, "a-password")
    expect not shows_a_draft(tab, addresses) and tab.is_visible("Ancestors")
  })
}

test "someone who has been removed isn't shown a day's draft, even in their next household"
    with scenarios, test_tabs {
  set_time_limit(2m)
  play(() => {
    ann = ann_with_samples()
    bo = relative_of(ann, "bo")
    (tab, addresses) = with_two_drafts(bo)
    remove(ann, "bo")
    expect not shows_a_draft(tab, addresses)
    bo.send(Server.households.start("Bo's own"))
    expect not shows_a_draft(tab, addresses)
  })
}

test "Back doesn't bring a day's draft to someone who has been removed since"
    with scenarios, test_tabs {
  play(() => {
    ann = ann_with_samples()
    id = ann.send(Server.remembrances.add(grandfather()))
    tab = relative_of(ann, "bo").open_tab("/ancestors/{id}/edit")
    tab.type("Offerings and other notes", "Oolong and pears")
    tab.click("Calendar")
    remove(ann, "bo")
    wait(3s)
    tab.back()
    expect tab.is_visible("Start or join a household first.")
    expect not tab.screen().contains("Oolong")
  })
}

// ## Every form

// Something that a person can do in a form, if its control is showing.
type Step = click(Text) | enter(Text, Text) | fill_in(Text)

fn take_step(tab: BrowserTab, step: Step) {
  match step {
    :click(label) => if tab.is_visible(label) { tab.click(label) }
    :enter(label, text) => if tab.is_visible(label) { tab.type(label, text) }
    :fill_in(day) => fill_in_gregorian(tab, day)
  }
}

// `opener` is the button that shows it, if it isn't always there.
data Form { address: Text, steps: List<Step>, opener: Text? = none }

const year_steps: List<Step> = [
  :enter("New Year's Day", "2028-01-27"),
  :click("2nd month, 30 days"),
  :click("3rd month, 29 days"),
  :click("This year has a leap month"),
  :click("6th month, 30 days"),
  :click("This year has a leap month"),
  :enter("Repeated month", "5"),
  :click("Leap 5th month, 30 days"),
  :enter("Repeated month", "7"),
]

const yearly_steps: List<Step> = [
  :enter("Lunar month", "5"),
  :enter("Lunar day", "30"),
  :click("Skip it"),
  :enter("Lunar day", "29"),
  :click("Keep it in both"),
  :enter("Lunar day", "30"),
]

const observance_steps: List<Step> =
  yearly_steps + [:enter("Observance", "Lanterns"), :enter("About it", "At dusk")]

const remembrance_steps: List<Step> = yearly_steps + [
  :enter("Who is remembered", "Uncle"),
  :enter("Lunar year, if known", "2028"),
  :click("It was in the ordinary month"),
  :enter("Occasion", "birthday"),
  :enter("Lunar year, if known", "20"),
  :enter("Offerings and other notes", "Pears"),
]

const notice_steps: List<Step> = [
  :enter("Title", "Lamps"),
  :enter("Message", "Bring oil"),
  :enter("Who sees it", "Mid-Autumn Festival"),
  :enter("Last day to show it", "2027-09-15"),
]

const reminder_steps: List<Step> = [
  :click("Send me reminders"),
  :enter("Days ahead", "3"),
  :enter("Mail language", "chinese"),
  :click("Name our remembrance days"),
]

const invitation_steps: List<Step> = [
  :enter("Their name", "Bo"), :enter("Their email", "bo@example.com"),
  :enter("Their role", "staff"),
]

// Each form that has more than one field, apart from those for passwords, which are never kept.
fn every_form(admin: TestClient) -> List<Form> {
  admin.send(Server.notices.add(notice_of("Roof", "2027-01-31")))
  [
    Form { address: "/years/new", steps: year_steps },
    Form { address: "/years/2028/edit", steps: year_steps },
    Form { address: "/observances/new", steps: observance_steps },
    Form {
      address: "/observances/{post(admin, "Rite", yearly(3, 30))}/edit",
      steps: observance_steps,
    },
    Form { address: "/ancestors/new", steps: remembrance_steps },
    Form {
      address: "/ancestors/{remember(admin, "Aunt", yearly(3, 30))}/edit",
      steps: remembrance_steps,
    },
    Form { address: "/ancestors/new", steps: remembrance_steps + [:fill_in("2028-07-02")] },
    Form { address: "/household", steps: reminder_steps },
    Form { address: "/notices", steps: notice_steps, opener: "Post a notice" },
    Form { address: "/notices", steps: notice_steps, opener: "Edit Roof" },
    Form { address: "/people", steps: invitation_steps, opener: "Invite someone" },
  ]
}

// Each line of the screen that has a field, or a box or a button that's chosen.
fn fields_of(tab: BrowserTab) -> List<Text> {
  tab.screen()
    .lines()
    .filter(line => line.has('<') or line.contains(", on]"))
    .map(line => Text(line))
}

fn fields_at(tab: BrowserTab, address: Str) -> List<Text> {
  tab.visit(address)
  fields_of(tab)
}

test "whatever is changed in a form, and in whatever order, all of it comes back or none"
    with scenarios, test_tabs {
  set_time_limit(5m)
  number = each(0..11)
  play(() => {
    admin = with_household(office_with_samples())
    forms = every_form(admin)
    expect forms.size == 11
    var form = copy forms[number], shuffler = random.new(number)
    for round in 0..4 {
      tab = admin.open_tab(form.address, browser: "{round}")
      if form.opener is some(button) { tab.click(button) }
      untouched = fields_of(tab)
      for step in form.steps { take_step(tab, step) }
      changed = fields_of(tab)
      expect changed != untouched

      // A dialog covers the links.
      take_detour(tab, if round % 2 == 0 or form.opener is not none { :reload } else { :back })
      if form.opener is some(button) { tab.click(button) }
      if fields_of(tab) != untouched { expect fields_of(tab) == changed }
      tab.close()
      shuffler.shuffle(edit form.steps)
    }
  })
}
