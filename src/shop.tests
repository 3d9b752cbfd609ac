import test_tabs { css }
import server/scenarios { becomes_true }
import ./account { joined }
import ./main { play }
import ./products { edit_product }
import ./small_stadium { open_venue }
import ./stands { edit_stand }

with scenarios

test "a fan fills a bag with no more than the stands have, and it lasts through a reload"
    with test_tabs {
  play(() => {
    _ = open_venue()
    tab = joined("ann").open_tab("/")
    expect tab.texts(css(".product .number")) == ["$89.99", "$25.00", "$12.50"]
    expect tab.is_disabled("Jersey in XL")
    tab.click("Add Jersey")
    expect tab.is_visible("Pick a size first.") and not tab.is_visible("Find my stand")

    tab.click("Jersey in M")
    expect tab.is_visible("Only 3 left")
    tab.click("Add Jersey")
    for _ in 0..2 { tab.click("One more Jersey") }
    expect tab.is_disabled("One more Jersey")
    tab.click("Add Mug")
    tab.reload()
    expect tab.is_visible("4 items · $282.47")
    tab.click("One less Mug")
    expect tab.is_visible("3 items · $269.97") and tab.is_enabled("Add Mug")
  })
}

test "the shop leaves out what's off sale, and what only a closed stand has" with test_tabs {
  play(() => {
    venue = open_venue()
    tab = joined("ann").open_tab("/")
    edit_product(venue.manager, venue.cap.product_id, it => { it.is_on_sale = false })
    edit_stand(venue.manager, venue.west, it => { it.is_open = false })
    expect becomes_true(15s, () => tab.is_disabled("Add Mug"))
    expect tab.texts(css(".product h2")) == ["Jersey", "Mug"]
  })
}

test "an empty shop says so, and only shows a manager how to fill it" with test_tabs {
  play(() => {
    tab = joined("ann").open_tab("/")
    expect tab.is_visible("Nothing is on sale yet. Check back closer to the game.")
    expect not tab.is_visible("Set up the stadium") and not tab.is_visible("Manage")
    expect account.signed_in("admin").open_tab("/").is_visible("Set up the stadium")
  })
}
