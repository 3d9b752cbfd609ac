import test_tabs { css }
import server/scenarios
import ./account { signed_in }
import ./main { play }
import ./products

test "a manager can load the sample stadium, but not on top of another" with scenarios, test_tabs {
  play(() => {
    manager = signed_in("admin")
    tab = manager.open_tab("/manage")
    tab.click("Load a sample stadium")
    expect tab.count(css(".pin")) == 6 and not tab.is_visible("Load a sample stadium")
    expect manager.send(Server.sample.load()) fails e and e.kind is :invalid
    expect manager.send(Server.products.list()).size == 8
  })
}

test "README.md's steps take an order from seat to stand" with scenarios, test_tabs {
  play(() => {
    tab = signed_in("admin").open_tab("/")
    for button in ["Manage", "Load a sample stadium", "People", "Change admin@example.com"] {
      tab.click(button)
    }

    for button in ["Post to North Team Store", "Shop", "Add Matchday Scarf", "Find my stand"] {
      tab.click(button)
    }

    tab.type("Your section", "102")
    expect tab.texts(css(".stop h3")) == ["North Team Store"]
    tab.click("Reserve it")
    code = tab.texts(css(".code strong"))[0]

    tab.click("Counter")
    tab.click(css("button", text: "It's set aside"))
    tab.click(css(".lane .primary"))
    tab.type("The fan's code", code)
    for button in ["Cash", "Mark collected", "Orders"] { tab.click(button) }
    expect tab.texts(css(".badge")) == ["Collected"]
    tab.click("Manage")
    expect tab.texts(css(".stats dd")) == ["0", "0", "1", "$19.50"]
  })
}
