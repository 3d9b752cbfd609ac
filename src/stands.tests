import test_tabs { BrowserTab, css }
import server/scenarios
import ./account { signed_in }
import ./main { play }

with scenarios

fn add_by_form(tab: BrowserTab, name: Str, section: Str) {
  tab.type("Name", name)
  tab.type("Behind section", section)
  tab.click("Add stand")
}

test "a manager adds a stand, with a name of its own and on the ring" with test_tabs {
  play(() => {
    manager = signed_in("admin")
    _ = manager.send(Server.stands.add(StandDetails { name: "South", section: 117 }))
    tab = manager.open_tab("/manage")
    tab.click("Add a stand")
    add_by_form(tab, "south ", "101")
    expect tab.is_visible("Another stand has that name.")
    add_by_form(tab, "North", "133")
    expect tab.is_visible("The sections here run from 101 to 132.")
    add_by_form(tab, "North", "101")
    expect tab.texts(css(".list li")) == ["North, section 101", "South, section 117"]
  })
}
