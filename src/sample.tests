import test_tabs { css }
import server/scenarios
import ./account { signed_in }
import ./main { play }
import ./products

test "a manager can load the sample stadium, but not on top of another" with scenarios, test_tabs {
  play(() => {
    manager = signed_in("admin")
    tab = manager.open_tab("/manage")
    tab.click("Load a sample stadium")
    expect tab.count(css(".pin")) == 6 and not tab.is_visible("Load a sample stadium")
    expect manager.send(Server.sample.load()) fails e and e.kind is :invalid
    expect manager.send(Server.products.list()).size == 8
  })
}
