// Scenes run the real main on a simulated network, disk and clock.
import test_tabs { css }
import server/scenarios
import ./account { joined, signed_in }  // so that stet eval has them

// Starts the server and runs a scene. Put any settings that the server needs here, as in "LIMIT=5".
pub fn play(scene: fn()) {
  settings: [Str] = [
    "ADMIN_EMAIL=admin@example.com",
    "ADMIN_PASSWORD=a-password",
    "SMTP={scenarios.mail_relay_address("smtp")}",
    "MAIL_FROM=app@example.com",
    "SITE_URL=https://app.example",
  ]

  scenarios.run(main, settings: settings, scene)
}

test "every link in the frame opens its screen, with no data at all" with scenarios, test_tabs {
  play(() => {
    tab = signed_in("admin").open_tab("/account")
    for (link, title) in [
      ("Coming up", "Coming up"),
      ("Calendar", "March 2027"),
      ("Observances", "Observances"),
      ("Ancestors", "Remembrance days"),
      ("Household", "Household"),
      ("Month table", "Month table"),
      ("Notices", "Notices"),
      ("People", "People"),
    ] {
      tab.click(link)
      expect tab.title() == title and tab.attribute(link, "aria-current") == "page"
    }
  })
}

test "in Chinese, each of the staff's screens turns a member away in Chinese"
    with scenarios, test_tabs {
  play(() => {
    tab = joined("ann").open_tab("/account?lang=zh-TW")
    for address in ["/people", "/notices", "/years/new", "/years/2027/edit", "/observances/new"] {
      tab.visit(address)
      expect tab.texts(css("h1"))[0].bytes.all(byte => byte > 127)
    }
  })
}
