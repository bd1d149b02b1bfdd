import test_tabs { css, open_tab }
import server/scenarios
import ./account { sign_in_by_form }
import ./main { play }
import ./scenes { set_clock }

test "README.md's example shows a festival and a remembrance day in both calendars"
    with scenarios, test_tabs {
  set_time_limit(2m)
  play(() => {
    set_clock("2027-01-08T12:00")
    tab = open_tab("/")
    sign_in_by_form(tab, "admin", "a-password")
    for control in ["Month table", "Load the samples", "Household"] { tab.click(control) }
    tab.type("Household name", "The Lins")
    for control in [
      "Start the household",
      "Observances",
      "Follow Birthday of Mazu",
      "Ancestors",
      "Add a day",
    ] {
      tab.click(control)
    }

    tab.type("Who is remembered", "Grandmother Lin")
    tab.type("Lunar month", "3")
    tab.type("Lunar day", "10")
    for control in ["Save", "Coming up"] { tab.click(control) }

    shown = css(".entries :is(.leaf, a, .lunar)")
    (lin, mazu): (List<Text>, List<Text>) = (
      ["16 Fri", "Grandmother Lin", "3rd month, day 10"],
      ["29 Thu", "Birthday of Mazu", "3rd month, day 23"],
    )
    expect tab.texts(css("h3")) == ["April 2027"] and tab.texts(shown) == lin + mazu
    tab.visit("/calendar?month=2027-04")
    expect tab.texts(shown)[3..6] == lin and tab.texts(shown)[9..] == mazu
  })
}
