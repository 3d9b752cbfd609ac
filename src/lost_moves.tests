// Whatever replies are lost, a move that a manager is told was saved has been saved exactly once.
import test_server
import test_tabs
import server/scenarios { wait }
import ./main { play }
import ./move_screen { fill_in }
import ./outages { press_in_outage, says_earlier_try_was_saved }
import ./two_stands { open_both_stocked }

with scenarios

// The page sends a move again by itself after a short gap, and the manager does after a long one.
// The last move leaves nothing, so it would be refused if it were taken for a new one.
test "a move whose reply is lost happens once, and so does the next box's" with test_tabs {
  play(() => {
    venue = open_both_stocked()
    (tab, is_long_gap) = (venue.manager.open_tab("/manage/stock"), each(false, true))
    for (quantity, left) in [("6", 14), ("6", 8), ("8", 0)] {
      fill_in(tab, quantity, "L", "A", "B")
      tab.set_network(:lost_reply(if is_long_gap { test_server.every_time } else { 1 }))
      tab.click("Move")
      wait(1m)
      tab.set_network(:ok)
      wait(1m)
      expect tab.is_visible("How many") == is_long_gap
      if is_long_gap { tab.click("Move") }
      expect not tab.is_visible("How many") and venue.both_counts() == [5, 3, left, 0, 2, 20 - left]
    }
  })
}

test "once a move without a reply is canceled, the same move is a second box" with test_tabs {
  play(() => {
    venue = open_both_stocked()
    tab = venue.manager.open_tab("/manage/stock")
    fill_in(tab, "6", "L", "A", "B")
    press_in_outage(tab, "Move")
    tab.click("Cancel")
    wait(3h)
    fill_in(tab, "6", "L", "A", "B")
    for _ in 0..2 {
      if tab.is_visible("How many") { tab.click("Move") }
      wait(1s)
    }

    expect tab.is_visible("Moved 6 × Tee (L) from A to B.")
    expect venue.both_counts() == [5, 3, 8, 0, 2, 12]
  })
}

test "after a reload, the manager is told whether a move without a reply was made" with test_tabs {
  play(() => {
    venue = open_both_stocked()
    (tab, has_arrived) = (venue.manager.open_tab("/manage/stock"), each(true, false))
    fill_in(tab, "6", "L", "A", "B")
    tab.set_network(if has_arrived { :lost_reply(test_server.every_time) } else { :offline })
    tab.click("Move")
    wait(1m)
    tab.set_network(:ok)
    tab.reload()
    expect tab.is_visible("The form that you sent before this page loaded was saved.")
      == has_arrived
    tab.click("Move stock")
    expect tab.value("How many") == if has_arrived { "" } else { "6" }
    tab.click("Move")
    expect venue.both_counts() == [5, 3, 14, 0, 2, 6]
  })
}

// How a manager leaves a move without a reply, before entering the same one again.
type Parting =
  | cancel
  | cancel_and_reload
  | cancel_while_waiting
  | reload
  | close_and_say_so
  | be_told

test "once a move without a reply is left behind, the same one entered again is new"
    with test_tabs {
  set_time_limit(5m)
  play(() => {
    venue = open_both_stocked()
    tab = venue.manager.open_tab("/manage/stock")
    fill_in(tab, "6", "L", "A", "B")
    parting = Parting.all[each(0..Parting.all.size)]
    if parting is not :cancel_while_waiting { press_in_outage(tab, "Move") }
    match parting {
      :cancel | :cancel_and_reload => tab.click("Cancel")
      // While every reply is lost, the page goes on waiting to hear.
      :cancel_while_waiting => {
        outages.start_losing(tab, :all_replies)
        tab.click("Move")
        wait(1m)
        tab.click("Cancel")
        tab.set_network(:ok)
        wait(1m)
      }
      :reload => {}
      :close_and_say_so => {
        tab.press("escape")
        for button in ["Move stock", "It was saved", "Cancel"] { tab.click(button) }
      }
      :be_told => {
        tab.type("How many", "5")
        tab.click("Move")
        expect says_earlier_try_was_saved(tab)
      }
    }

    if parting is :cancel_and_reload | :reload { tab.reload() }
    wait(2s)
    expect venue.both_counts() == [5, 3, 14, 0, 2, 6]
    if parting is :be_told { tab.type("How many", "6") } else { fill_in(tab, "6", "L", "A", "B") }
    for _ in 0..2 {
      if tab.is_visible("How many") { tab.click("Move") }
      wait(1s)
    }

    expect not tab.is_visible("How many") and venue.both_counts() == [5, 3, 8, 0, 2, 12]
  })
}

test "a move that's still entered is repeated, even if its dialog was closed" with test_tabs {
  play(() => {
    venue = open_both_stocked()
    tab = venue.manager.open_tab("/manage/stock")
    fill_in(tab, "6", "L", "A", "B")
    press_in_outage(tab, "Move")
    tab.press("escape")
    for button in ["Move stock", "It wasn't saved", "Move"] { tab.click(button) }
    expect not tab.is_visible("How many") and venue.both_counts() == [5, 3, 14, 0, 2, 6]
  })
}
