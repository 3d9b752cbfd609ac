// A count that was entered before something happened to its product is never saved at the first
// press.
import calls { Edit }
import test_tabs { BrowserTab }
import server/scenarios { wait }
import ./account { joined }
import ./counter { order_one }
import ./main { play }
import ./moves { open_for_moves }
import ./stock { SizeCount, report_missing, saved_counts, set_count }
import ./till { sell_to_walk_up }
import ./two_stands { TwoStands }
import ./sales

with scenarios

fn open_counts(venue: TwoStands) -> BrowserTab {
  venue.manager.open_tab("/manage/stands/{venue.a}")
}

fn save(tab: BrowserTab) {
  tab.click("Save Tee")
  wait(2s)
}

test "a second report of a missing item stops a count or a confirmation once" with test_tabs {
  play(() => {
    (venue, is_typed) = (open_for_moves(), each(true, false))
    parts = ["ann", "bo"].map(name => order_one(joined(name), 102, venue.large))
    venue.eve.send(Server.counter.cancel_missing(parts[0].id, venue.large))
    tab = open_counts(venue)
    if is_typed { tab.type("Tee, L", "12") } else { tab.click("Confirm Tee, L") }
    venue.eve.send(Server.counter.cancel_missing(parts[1].id, venue.large))
    wait(each(0s, 1m))
    save(tab)
    expect venue.counts() == [5, 3, 20] and venue.free() == [5, 3, 0] and tab.is_visible("Recount")
    expect tab.value("Tee, L") == if is_typed { "12" } else { "20" }

    save(tab)
    expect venue.free() == [5, 3, if is_typed { 12 } else { 20 }]
  })
}

test "an old form's confirmation doesn't clear a report that came after someone else's" {
  play(() => {
    venue = open_for_moves()
    TwoStands { manager, a, medium, .. } = venue
    report_missing(venue, "ann", medium)
    opened = saved_counts(manager, a, medium.product_id)
    set_count(manager, a, medium, 3, is_confirmed: true)
    report_missing(venue, "bo", medium)
    ticked = opened.map(it => SizeCount { ..it, is_confirmed: it.size is :m })
    expect manager.send(Server.stock.recount(a, medium.product_id, Edit.of(opened, ticked))) fails e
      and e.code == "changed_elsewhere"
    expect venue.free() == [5, 0, 20]
  })
}

test "a void stops a late count even if it gives nothing back" with test_tabs {
  play(() => {
    venue = open_for_moves()
    id = sell_to_walk_up(venue.eve, [(venue.large, 1)])
    set_count(venue.manager, venue.a, venue.large, 18)
    tab = open_counts(venue)
    tab.type("Tee, L", "12")
    expect venue.eve.send(Server.sales.void(id)) == ["Tee (L)"]
    save(tab)
    expect venue.counts() == [5, 3, 18]
    save(tab)
    expect venue.counts() == [5, 3, 12]
  })
}
