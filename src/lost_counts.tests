// Whatever replies are lost, a count that a manager is told was saved has been saved exactly once.
import test_tabs
import server/scenarios { wait }
import ./main { play }
import ./moves { moving }
import ./outages { Loss, press_in_outage, says_earlier_try_was_saved }
import ./stock { set_count }
import ./till { sell_to_walk_up }
import ./two_stands { TwoStands, open_both_stocked }

with scenarios

test "a count that's typed again after its first try was saved is a new count" with test_tabs {
  play(() => {
    venue = open_both_stocked()
    tab = venue.manager.open_tab("/manage/stands/{venue.a}")
    tab.type("Tee, L", "25")
    press_in_outage(tab, "Save Tee")
    _ = sell_to_walk_up(venue.eve, [(venue.large, 5)])
    wait(10s)
    tab.click("Save Tee")
    expect says_earlier_try_was_saved(tab) and venue.counts() == [5, 3, 20]

    wait(2s)
    tab.type("Tee, L", "25")
    tab.click("Save Tee")
    expect venue.counts() == [5, 3, 25]
  })
}

test "a count that's typed again is new, however the shelf came back to where it was"
    with test_tabs {
  set_time_limit(5m)
  play(() => {
    venue = open_both_stocked()
    TwoStands { manager, a, b, large, .. } = venue
    tab = manager.open_tab("/manage/stands/{a}")
    tab.type("Tee, L", "25")
    outages.start_losing(tab, each(Loss.its_reply, Loss.all_replies))
    tab.click("Save Tee")
    wait(each(5s, 1m))  // The page is still trying after the first.
    match each("sold", "moved", "recounted") {
      "sold" => _ = sell_to_walk_up(venue.eve, [(large, 5)])
      "moved" => _ = manager.send(moving(5, large, a, b))
      else => set_count(manager, a, large, 20)
    }

    wait(1m)
    tab.set_network(:ok)
    wait(1m)
    if each(true, false) { tab.click("Save Tee") }
    wait(10s)
    expect venue.counts() == [5, 3, 20]
    tab.type("Tee, L", "25")
    for _ in 0..2 {
      if not tab.is_visible("Saved the count of Tee.") { tab.click("Save Tee") }
      wait(1s)
    }

    expect tab.is_visible("Saved the count of Tee.") and venue.counts() == [5, 3, 25]
  })
}

test "a count that never arrived stays entered, and the next press saves it" with test_tabs {
  play(() => {
    venue = open_both_stocked()
    stock.report_missing(venue, "ann", venue.large)
    (tab, is_typed) = (venue.manager.open_tab("/manage/stands/{venue.a}"), each(true, false))
    if is_typed { tab.type("Tee, L", "25") } else { tab.click("Confirm Tee, L") }
    press_in_outage(tab, "Save Tee", :its_request)
    expect venue.free() == [5, 3, 0]
    tab.click("Save Tee")
    expect venue.free() == [5, 3, if is_typed { 25 } else { 20 }]
  })
}
