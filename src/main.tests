// Scenes run the real main on a simulated network, disk and clock.
import io
import json
import test_tabs { css }
import server/rules
import server/scenarios
import server/store
import ../share/lunar { LunarYear }
import ./almanac { Almanac, almanac_of }
import ./account { joined, signed_in }  // so that stet eval has them

// Starts the server and runs a scene.
pub fn play(scene: fn()) { scenarios.run(main, settings: scene_settings(), scene) }

// Put any settings that the server needs here, as in "LIMIT=5".
fn scene_settings() -> List<Text> {
  [
    "ADMIN_EMAIL=admin@example.com",
    "ADMIN_PASSWORD=a-password",
    "SMTP={scenarios.mail_relay_address("smtp")}",
    "MAIL_FROM=app@example.com",
    "SITE_URL=https://app.example",
  ]
}

// The same, on data in which an earlier release saved these years. It took any that met.
pub fn play_on_saved_years(years: [LunarYear], scene: fn()) {
  scenarios.run(main, autostart: false, other_programs: earlier_release, () => {
    scenarios.write_file("years.json", json.encode(years.map(year => copy year)))
    expect scenarios.run_command("", program: "earlier").exit_code == 0
    scenarios.start(scene_settings())
    scene()
  })
}

type EarlierState { almanac: Almanac = Almanac() }

EarlierState is store.Tables

EarlierState is saved_state.Stored {
  fn rules(_before: EarlierState, _after: EarlierState, edit _tx: saved_state.Tx) {}
}

fn earlier_release(_name: Str) -> u8 {
  save_years() catch e { panic("{e}") }
  0
}

fn save_years() {
  almanac = almanac_of(json.decode<List<LunarYear>>(io.read_text("years.json")))
  earlier = saved_state.Database<EarlierState>.new()
  with saved_state.Store = earlier.open_in("data") {
    earlier.change(rules.no_caller(), (db, _) => db.almanac = almanac)
    earlier.close()
  }
}

test "every link in the frame opens its screen, with no data at all" with scenarios, test_tabs {
  play(() => {
    tab = signed_in("admin").open_tab("/account")
    for (link, title) in [
      ("Coming up", "Coming up"),
      ("Calendar", "March 2027"),
      ("Observances", "Observances"),
      ("Ancestors", "Remembrance days"),
      ("Household", "Household"),
      ("Month table", "Month table"),
      ("Notices", "Notices"),
      ("People", "People"),
    ] {
      tab.click(link)
      expect tab.title() == title and tab.attribute(link, "aria-current") == "page"
    }
  })
}

test "in Chinese, each of the staff's screens turns a member away in Chinese"
    with scenarios, test_tabs {
  play(() => {
    tab = joined("ann").open_tab("/account?lang=zh-TW")
    for address in ["/people", "/notices", "/years/new", "/years/2027/edit", "/observances/new"] {
      tab.visit(address)
      expect tab.texts(css("h1"))[0].bytes.all(byte => byte > 127)
    }
  })
}
