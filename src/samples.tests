import test_tabs { css }
import server/scenarios
import ./account { signed_in }
import ./main { play }
import ./people { invited }
import ./observances

test "an admin can load the samples once, and other staff can't" with scenarios, test_tabs {
  play(() => {
    (admin, (clerk, _)) = (signed_in("admin"), invited("clerk", :staff))
    expect not clerk.open_tab("/years").is_visible("Load the samples")
    expect clerk.send(Server.samples.load()) fails e and e.kind is :forbidden

    tab = admin.open_tab("/years")
    tab.click("Load the samples")
    expect tab.texts(css("main > .year h2"))[0] == "2027 · Year of the Goat"
    tab.click("Earlier years")
    expect tab.texts(css("details h2")) == ["2025 · Year of the Snake", "2026 · Year of the Horse"]
    expect admin.send(Server.observances.list()).size == 18
    expect admin.send(Server.samples.load()) fails e and e.kind is :invalid
  })
}
