// Whatever replies are lost, what someone is told was saved has been saved exactly once.
import test_tabs { BrowserTab, css }
import server/scenarios { wait }
import ../share/status { Payment }
import ./main { play }
import ./move_screen { fill_in }
import ./moves { moving }
import ./outages { Loss, press_in_outage }
import ./sales
import ./stock { set_count }
import ./till { sell_to_walk_up }
import ./two_stands { TwoStands, open_both_stocked, open_two_stands }

with scenarios

// ## Sales

// What a worker does at the till between two presses. Each leaves an L picked.
type Handling =
  | nothing
  | add_and_take_out
  | empty_and_pick_again
  | swap_and_swap_back
  | add_another
  | other_payment

// `saved_try` is a sale that was saved with no reply, for as long as a press should repeat it.
data Counter { larges: Int = 0, payment: Payment = :cash, saved_try: (Int, Payment)? = none }

fn handle(till: BrowserTab, edit model: Counter, handling: Handling) {
  if model.larges == 0 {
    till.click("Pick Tee (L)")
    model.larges = 1
  }

  match handling {
    :nothing => {}
    :add_and_take_out => for button in ["Pick Tee (S)", "One less Tee (S)"] { till.click(button) }
    :empty_and_pick_again | :swap_and_swap_back => {
      if handling is :swap_and_swap_back { till.click("Pick Tee (S)") }
      for _ in 0..model.larges { till.click("One less Tee (L)") }
      till.click("Pick Tee (L)")
      if handling is :swap_and_swap_back { till.click("One less Tee (S)") }
      model = Counter { larges: 1, payment: model.payment }
    }
    :add_another => {
      till.click("Pick Tee (L)")
      model.larges += 1
    }
    :other_payment => {
      model.payment = if model.payment is :cash { :card } else { :cash }
      model.saved_try = none
    }
  }

  till.click(if model.payment is :cash { "Cash" } else { "Card" })
}

// Returns whether the till said "Sold".
fn record(venue: TwoStands, till: BrowserTab, edit model: Counter, loss: Loss?) -> Bool {
  entered = (model.larges, model.payment)
  is_repeat = model.saved_try == entered
  before = venue.manager.send(Server.sales.latest()).rows.size
  if loss is some(lost) {
    press_in_outage(till, "Record sale", lost)
  } else {
    till.click("Record sale")
  }

  wait(1s)

  rows = venue.manager.send(Server.sales.latest()).rows
  (added, is_told_sold) = (rows.size - before, till.has_text(css(".success"), "Sold"))
  expect added <= if is_repeat { 0 } else { 1 }
  if is_told_sold {
    expect is_repeat or added == 1
    expect rows[0].items == "{model.larges} × Tee (L)" and rows[0].payment == model.payment
    model = Counter {}
  } else if not is_repeat {
    expect added == 0 or loss is not none
    model.saved_try = if added == 1 { some(entered) } else { none }
  }

  is_told_sold
}

test "a press repeats a sale just while that's still entered, and otherwise makes a new one" (
  turns: [(Handling, Loss?); 3],
) with test_tabs {
  set_time_limit(5m)
  play(() => {
    venue = open_two_stands()
    till = venue.eve.open_tab("/till")
    var model = Counter {}
    handle(till, edit model, :nothing)
    _ = record(venue, till, edit model, :its_reply)
    for (handling, loss) in turns {
      handle(till, edit model, handling)
      _ = record(venue, till, edit model, loss)
    }

    // Once the network is back, a sale is stopped at most once.
    handle(till, edit model, :nothing)
    expect record(venue, till, edit model, none) or record(venue, till, edit model, none)
  })
}

// ## Moves

// How a manager leaves a move without a reply, before entering the same one again.
type Parting =
  | cancel
  | cancel_and_reload
  | cancel_while_waiting
  | reload
  | close_and_say_so
  | be_told

test "once a move without a reply is left behind, the same one entered again is new"
    with test_tabs {
  set_time_limit(5m)
  play(() => {
    venue = open_both_stocked()
    tab = venue.manager.open_tab("/manage/stock")
    fill_in(tab, "6", "L", "A", "B")
    parting = Parting.all[each(0..Parting.all.size)]
    if parting is not :cancel_while_waiting { press_in_outage(tab, "Move") }
    match parting {
      :cancel | :cancel_and_reload => tab.click("Cancel")
      // While every reply is lost, the page goes on waiting to hear.
      :cancel_while_waiting => {
        outages.start_losing(tab, :all_replies)
        tab.click("Move")
        wait(1m)
        tab.click("Cancel")
        tab.set_network(:ok)
        wait(1m)
      }
      :reload => {}
      :close_and_say_so => {
        tab.press("escape")
        for button in ["Move stock", "It was saved", "Cancel"] { tab.click(button) }
      }
      :be_told => {
        tab.type("How many", "5")
        tab.click("Move")
        expect outages.says_earlier_try_was_saved(tab)
      }
    }

    if parting is :cancel_and_reload | :reload { tab.reload() }
    wait(2s)
    expect venue.both_counts() == [5, 3, 14, 0, 2, 6]
    if parting is :be_told { tab.type("How many", "6") } else { fill_in(tab, "6", "L", "A", "B") }
    for _ in 0..2 {
      if tab.is_visible("How many") { tab.click("Move") }
      wait(1s)
    }

    expect not tab.is_visible("How many") and venue.both_counts() == [5, 3, 8, 0, 2, 12]
  })
}

test "a move that's still entered is repeated, even if its dialog was closed" with test_tabs {
  play(() => {
    venue = open_both_stocked()
    tab = venue.manager.open_tab("/manage/stock")
    fill_in(tab, "6", "L", "A", "B")
    press_in_outage(tab, "Move")
    tab.press("escape")
    for button in ["Move stock", "It wasn't saved", "Move"] { tab.click(button) }
    expect not tab.is_visible("How many") and venue.both_counts() == [5, 3, 14, 0, 2, 6]
  })
}

// ## Counts

test "a count that's typed again is new, however the shelf came back to where it was"
    with test_tabs {
  set_time_limit(5m)
  play(() => {
    venue = open_both_stocked()
    TwoStands { manager, a, b, large, .. } = venue
    tab = manager.open_tab("/manage/stands/{a}")
    tab.type("Tee, L", "25")
    outages.start_losing(tab, each(Loss.its_reply, Loss.all_replies))
    tab.click("Save Tee")
    wait(each(5s, 1m))  // The page is still trying after the first.
    match each("sold", "moved", "recounted") {
      "sold" => _ = sell_to_walk_up(venue.eve, [(large, 5)])
      "moved" => _ = manager.send(moving(5, large, a, b))
      else => set_count(manager, a, large, 20)
    }

    wait(1m)
    tab.set_network(:ok)
    wait(1m)
    if each(true, false) { tab.click("Save Tee") }
    wait(10s)
    expect venue.counts() == [5, 3, 20]
    tab.type("Tee, L", "25")
    for _ in 0..2 {
      if not tab.is_visible("Saved the count of Tee.") { tab.click("Save Tee") }
      wait(1s)
    }

    expect tab.is_visible("Saved the count of Tee.") and venue.counts() == [5, 3, 25]
  })
}

test "a count that never arrived stays entered, and the next press saves it" with test_tabs {
  play(() => {
    venue = open_both_stocked()
    stock.report_missing(venue, "ann", venue.large)
    (tab, is_typed) = (venue.manager.open_tab("/manage/stands/{venue.a}"), each(true, false))
    if is_typed { tab.type("Tee, L", "25") } else { tab.click("Confirm Tee, L") }
    press_in_outage(tab, "Save Tee", :its_request)
    expect venue.free() == [5, 3, 0]
    tab.click("Save Tee")
    expect venue.free() == [5, 3, if is_typed { 25 } else { 20 }]
  })
}
