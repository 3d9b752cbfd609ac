import test_tabs { BrowserTab, css }
import server/scenarios { TestClient }
import ./account { signed_in }
import ./main { play }

with scenarios

pub fn add_stand(manager: TestClient, name: Str, section: Int) -> Text {
  manager.send(Server.stands.add(StandDetails { name, section }))
}

pub fn edit_stand(manager: TestClient, id: Str, make_edit: fn(edit StandDetails)) {
  saved = manager.send(Server.stands.one(id)).details
  var changed = copy saved
  make_edit(edit changed)
  _ = manager.send(Server.stands.update(id, Edit.of(saved, changed)))
}

fn add_by_form(tab: BrowserTab, name: Str, section: Str) {
  tab.type("Name", name)
  tab.type("Behind section", section)
  tab.click("Add stand")
}

test "a manager adds a stand, with a name of its own and on the ring" with test_tabs {
  play(() => {
    manager = signed_in("admin")
    _ = add_stand(manager, "South", 117)
    tab = manager.open_tab("/manage")
    tab.click("Add a stand")
    add_by_form(tab, "south ", "101")
    expect tab.is_visible("Another stand has that name.")
    add_by_form(tab, "North", "133")
    expect tab.is_visible("The sections here run from 101 to 132.")
    add_by_form(tab, "North", "101")
    expect tab.is_visible("Behind section 101 · Open")
    tab.click("Stadium")
    expect tab.texts(css(".stands a")) == ["North", "South"]
  })
}

test "the map has each stand behind its section, clockwise from the top" with test_tabs {
  play(() => {
    manager = signed_in("admin")
    (_, _) = (add_stand(manager, "South", 117), add_stand(manager, "East", 109))
    tab = manager.open_tab("/manage")
    expect tab.count(css(".section")) == 32
    expect tab.attribute(css(".pin:nth-last-child(2)"), "transform") == "translate(90.0 -0.0)"
    expect tab.attribute(css(".pin:last-child"), "transform") == "translate(0.0 90.0)"
  })
}

test "a manager closes a stand, and then removes it" with test_tabs {
  play(() => {
    manager = signed_in("admin")
    tab = manager.open_tab("/manage/stands/{add_stand(manager, "South", 117)}")
    tab.click("Edit stand")
    tab.click("Open for new orders")
    tab.click("Save stand")
    expect tab.is_visible("Behind section 117 · Closed")
    tab.click("Remove")
    tab.click("Remove it")
    expect tab.address() == "/manage" and tab.count(css(".pin")) == 0
  })
}

test "the sections can be renumbered, unless that leaves a stand off the ring" with test_tabs {
  play(() => {
    manager = signed_in("admin")
    _ = add_stand(manager, "South", 117)
    tab = manager.open_tab("/manage")
    tab.click("Change sections")
    for (last, refusal) in [
      ("101", "The last section has to come after the first, with at most 120 in all."),
      ("116", "South is behind section 117. Move it first."),
    ] {
      tab.type("Last section", last)
      tab.click("Save sections")
      expect tab.is_visible(refusal)
    }

    tab.type("Last section", "120")
    tab.click("Save sections")
    expect tab.is_visible("Sections 101 to 120") and tab.count(css(".section")) == 20
  })
}
