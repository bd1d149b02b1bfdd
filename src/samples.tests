import test_tabs { css }
import server/scenarios
import ./account { signed_in }
import ./main { play }
import ./people { invited }
import ./observances

pub fn sample_years() -> List<LunarYear> { years }

test "an admin can load the samples once, and other staff can't" with scenarios, test_tabs {
  play(() => {
    (admin, (clerk, _)) = (signed_in("admin"), invited("clerk", :staff))
    expect not clerk.open_tab("/years").is_visible("Load the samples")
    expect clerk.send(Server.samples.load(false)) fails e and e.kind is :forbidden

    tab = admin.open_tab("/years")
    tab.click("Load the samples")
    expect tab.texts(css("main > .year h2"))[0] == "2027 · Year of the Goat"
    tab.click("Earlier years")
    expect tab.texts(css("details h2")) == ["2025 · Year of the Snake", "2026 · Year of the Horse"]
    expect admin.send(Server.observances.list()).size == 18
    expect admin.send(Server.samples.load(false)) fails e and e.kind is :invalid
  })
}

test "in Chinese, the samples and their lunar dates have their own names"
    with scenarios, test_tabs {
  play(() => {
    tab = signed_in("admin").open_tab("/years")
    tab.click("Menu")
    tab.click("中文 (Chinese)")
    tab.click("載入範例")
    tab.click("近期日程")
    expect tab.texts(css("h1")) == ["正月廿四"]
    tab.visit("/calendar?month=2028-06")
    expect tab.texts(css(".square"))[21..24] == ["22 三十", "23 閏五月", "24 初二"]
    tab.visit("/calendar?month=2027-04")
    expect tab.texts(css(".entries a")) == ["玄天上帝聖誕", "保生大帝聖誕", "天上聖母聖誕"]
    expect tab.texts(css(".lunar")) == ["三月初三", "三月十五", "三月廿三"]
  })
}
