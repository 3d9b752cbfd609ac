// Voiding a sale, at the till and on Sales.
import test_tabs { BrowserTab, css }
import server/scenarios { becomes_true, wait }
import ./main { play }
import ./people { worker_at }
import ./products { edit_product }
import ./sales
import ./stock { set_count }
import ./till { sell_to_walk_up }
import ./two_stands { open_two_stands }

with scenarios

pub fn void_on_screen(tab: BrowserTab, goods: Str) {
  tab.click("Void {goods}")
  tab.click("Void it")
}

test "the till lists its own stand's new sales, and asks before it voids one" with test_tabs {
  play(() => {
    venue = open_two_stands()
    _ = sell_to_walk_up(venue.eve, [(venue.large, 1)], :cash)
    wait(10m)
    _ = sell_to_walk_up(venue.eve, [(venue.medium, 2), (venue.add_caps(), 1)], :card)
    expect venue.sue.open_tab("/till").is_visible("No sales in the last 15 minutes.")
    till = worker_at(venue.a, "eli").open_tab("/till")
    expect till.texts(css(".recent li")) == [
      "2 × Tee (M), 1 × Cap 9:10 AM · eve · $68.00 by card Void",
      "1 × Tee (L) 9:00 AM · eve · $20.00 by cash Void",
    ]

    till.click("Void 1 × Tee (L)")
    till.click("Keep it")
    expect venue.counts() == [5, 1, 19]
    void_on_screen(till, "1 × Tee (L)")
    expect till.is_visible("The sale is voided, and its goods are back on the counts.")
    expect venue.counts() == [5, 1, 20] and till.texts(css(".recent .badge")) == ["Voided by eli"]

    wait(5m)
    expect becomes_true(15s, () => till.texts(css(".recent li")).size == 1)
  })
}

test "whoever voids is told which counts stay as they are" with test_tabs {
  play(() => {
    venue = open_two_stands()
    _ = sell_to_walk_up(venue.eve, [(venue.small, 1), (venue.large, 1)])
    _ = sell_to_walk_up(venue.eve, [(venue.small, 1), (venue.medium, 1)])
    for sku in [venue.small, venue.medium] { set_count(venue.manager, venue.a, sku, 9) }
    tab = if each(true, false) {
      venue.eve.open_tab("/till")
    } else {
      venue.manager.open_tab("/manage/sales")
    }

    void_on_screen(tab, "1 × Tee (S), 1 × Tee (L)")
    wait(1m)
    expect tab.is_visible("The sale is voided. The count of Tee (S) stays as it is.")
    void_on_screen(tab, "1 × Tee (S), 1 × Tee (M)")
    expect tab.is_visible("The sale is voided. The counts of Tee (S) and Tee (M) stay as they are.")
    expect venue.counts() == [9, 9, 20]
  })
}

test "a void whose reply is lost still says which counts stay" with test_tabs {
  play(() => {
    venue = open_two_stands()
    _ = sell_to_walk_up(venue.eve, [(venue.small, 1), (venue.large, 1)])
    set_count(venue.manager, venue.a, venue.small, 9)
    till = venue.eve.open_tab("/till")
    till.set_network(:lost_reply(1))
    void_on_screen(till, "1 × Tee (S), 1 × Tee (L)")
    wait(1m)
    expect till.is_visible("The sale is voided. The count of Tee (S) stays as it is.")
    expect venue.counts() == [9, 3, 20]
  })
}

test "a manager sees every stand's sales as they were made, and voids an old one" with test_tabs {
  set_time_limit(2m)
  play(() => {
    venue = open_two_stands()
    tab = venue.manager.open_tab("/manage")
    tab.click("Sales")
    expect tab.is_visible("Nothing has been sold over the counter yet.")

    set_count(venue.manager, venue.b, venue.medium, 2)
    _ = sell_to_walk_up(venue.eve, [(venue.large, 3)], :cash)
    wait(25h)
    id = sell_to_walk_up(venue.sue, [(venue.medium, 2)], :card)
    _ = venue.sue.send(Server.sales.void(id))
    _ = sell_to_walk_up(venue.eve, [(venue.small, 1), (venue.large, 1)], :card)
    edit_product(venue.manager, venue.large.product_id, it => { it.price = 30 })
    tab.reload()
    void_on_screen(tab, "3 × Tee (L)")
    expect tab.texts(css("tbody td")).chunks(7).map(row => row.join(" | ")) == [
      "Mar 2, 2027, 10:00 AM | A | eve | 1 × Tee (S), 1 × Tee (L) | $40.00 | Card | Void",
      "Mar 2, 2027, 10:00 AM | B | sue | 2 × Tee (M) | $40.00 | Card | Voided by sue",
      "Mar 1, 2027, 9:00 AM | A | eve | 3 × Tee (L) | $60.00 | Cash | Voided by Manager",
    ]

    expect venue.counts() == [4, 3, 19]
    expect venue.takings() == "cash 0.00, card 40.00, walk-up 40.00, collected 0"
  })
}
