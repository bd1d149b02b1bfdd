import tasks
import test_tabs { css }
import server/scenarios { TestClient }
import ./account { joined }
import ./main { play }

// Returns someone who has joined, and started a household.
pub fn householder(name: Str) -> TestClient {
  client = joined(name)
  client.send(Server.households.start("{name}'s family"))
  client
}

pub fn roster_of(member: TestClient) -> Roster {
  member.send(Server.households.mine())?.roster else panic("they have no household")
}

test "someone starts a household, renames it and leaves it" with scenarios, test_tabs {
  play(() => {
    tab = joined("ann").open_tab("/household")
    tab.type("Household name", "The Chens")
    tab.click("Start the household")
    expect tab.texts(css(".members li > div")) == ["ann Head of the household"]
    tab.click("Rename")
    tab.type("Household name", "The Chens of Anping")
    tab.click("Save")
    expect tab.texts(css("h1")) == ["The Chens of Anping"]

    tab.click("Leave")
    expect tab.has_text(css("dialog"), "deleted for good")
    tab.click("Yes, leave")
    expect tab.is_visible("Start the household")
  })
}

test "starting a household from two devices at once makes just one" with scenarios {
  play(() => {
    ann = joined("ann")
    replies = tasks.map_index(2, i => ann.post_call(Server.households.start("Family {i}")))
    expect replies.count(reply => reply.status() == 200) == 1
    expect replies.count(reply => reply.contains("You're already in a household.")) == 1
  })
}
