// Whatever replies are lost, a sale that a worker is told was saved has been saved exactly once.
import test_server
import test_tabs { BrowserTab, css }
import server/scenarios { wait }
import ../share/status { Payment }
import ./main { play }
import ./outages { Loss, press_in_outage, says_earlier_try_was_saved }
import ./sales
import ./till_screen { picks, ring_up }
import ./two_stands { TwoStands, open_two_stands }

with scenarios

// The till sends a sale again by itself after a short gap, and the worker does after a long one.
test "a sale whose reply is lost is recorded once, and the next buyer's is too" with test_tabs {
  play(() => {
    venue = open_two_stands()
    (till, is_long_gap) = (venue.eve.open_tab("/till"), each(false, true))
    for left in [19, 18] {
      till.set_network(:lost_reply(if is_long_gap { test_server.every_time } else { 1 }))
      ring_up(till, ["Tee (L)"], "Cash")
      wait(1m)
      till.set_network(:ok)
      wait(1m)
      expect picks(till).size == if is_long_gap { 1 } else { 0 }
      if is_long_gap { till.click("Record sale") }
      expect picks(till).is_empty() and venue.counts() == [5, 3, left]
    }

    expect venue.takings() == "cash 40.00, card 0.00, walk-up 40.00, collected 0"
  })
}

test "once a sale without a reply is taken out, the same goods make a new sale" with test_tabs {
  play(() => {
    venue = open_two_stands()
    till = venue.eve.open_tab("/till")
    for button in ["Pick Tee (L)", "Cash"] { till.click(button) }
    press_in_outage(till, "Record sale")
    till.click("One less Tee (L)")
    wait(10m)
    ring_up(till, ["Tee (L)"], "Cash")
    expect till.is_visible("Sold 1 × Tee (L) for $20.00, by cash.")
    expect venue.manager.send(Server.sales.latest()).rows.size == 2
    expect venue.counts() == [5, 3, 18]
    expect venue.takings() == "cash 40.00, card 0.00, walk-up 40.00, collected 0"
  })
}

test "adding to a sale without a reply stops one press, to say that it was saved" with test_tabs {
  play(() => {
    venue = open_two_stands()
    till = venue.eve.open_tab("/till")
    for button in ["Pick Tee (L)", "Cash"] { till.click(button) }
    press_in_outage(till, "Record sale")
    for button in ["Pick Tee (S)", "Record sale"] { till.click(button) }
    expect says_earlier_try_was_saved(till) and venue.counts() == [5, 3, 19]

    wait(2s)
    for button in ["One less Tee (L)", "Record sale"] { till.click(button) }
    expect venue.counts() == [4, 3, 19]
  })
}

// ## Whatever the worker does between presses

// What a worker does at the till between two presses. Each leaves an L picked.
type Handling =
  | nothing
  | add_and_take_out
  | empty_and_pick_again
  | swap_and_swap_back
  | add_another
  | other_payment

// `saved_try` is a sale that was saved with no reply, for as long as a press should repeat it.
data TillModel { larges: Int = 0, payment: Payment = :cash, saved_try: (Int, Payment)? = none }

fn handle(till: BrowserTab, edit model: TillModel, handling: Handling) {
  if model.larges == 0 {
    till.click("Pick Tee (L)")
    model.larges = 1
  }

  match handling {
    :nothing => {}
    :add_and_take_out => for button in ["Pick Tee (S)", "One less Tee (S)"] { till.click(button) }
    :empty_and_pick_again | :swap_and_swap_back => {
      if handling is :swap_and_swap_back { till.click("Pick Tee (S)") }
      for _ in 0..model.larges { till.click("One less Tee (L)") }
      till.click("Pick Tee (L)")
      if handling is :swap_and_swap_back { till.click("One less Tee (S)") }
      model = TillModel { larges: 1, payment: model.payment }
    }
    :add_another => {
      till.click("Pick Tee (L)")
      model.larges += 1
    }
    :other_payment => {
      model.payment = if model.payment is :cash { :card } else { :cash }
      model.saved_try = none
    }
  }

  till.click(if model.payment is :cash { "Cash" } else { "Card" })
}

// Returns whether the till said "Sold".
fn record(venue: TwoStands, till: BrowserTab, edit model: TillModel, loss: Loss?) -> Bool {
  entered = (model.larges, model.payment)
  is_repeat = model.saved_try == entered
  before = venue.manager.send(Server.sales.latest()).rows.size
  if loss is some(lost) {
    press_in_outage(till, "Record sale", lost)
  } else {
    till.click("Record sale")
  }

  wait(1s)

  rows = venue.manager.send(Server.sales.latest()).rows
  (added, is_told_sold) = (rows.size - before, till.has_text(css(".success"), "Sold"))
  expect added <= if is_repeat { 0 } else { 1 }
  if is_told_sold {
    expect is_repeat or added == 1
    expect rows[0].items == "{model.larges} × Tee (L)" and rows[0].payment == model.payment
    model = TillModel {}
  } else if not is_repeat {
    expect added == 0 or loss is not none
    model.saved_try = if added == 1 { some(entered) } else { none }
  }

  is_told_sold
}

test "a press repeats a sale just while that's still entered, and otherwise makes a new one" (
  turns: [(Handling, Loss?); 3],
) with test_tabs {
  set_time_limit(5m)
  play(() => {
    venue = open_two_stands()
    till = venue.eve.open_tab("/till")
    var model = TillModel {}
    handle(till, edit model, :nothing)
    _ = record(venue, till, edit model, :its_reply)
    for (handling, loss) in turns {
      handle(till, edit model, handling)
      _ = record(venue, till, edit model, loss)
    }

    // Once the network is back, a sale is stopped at most once.
    handle(till, edit model, :nothing)
    expect record(venue, till, edit model, none) or record(venue, till, edit model, none)
  })
}
