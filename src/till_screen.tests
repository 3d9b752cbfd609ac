// The till, as a worker uses it.
import test_tabs { BrowserTab, css }
import server/scenarios { becomes_true, wait }
import ../share/goods { Sku, Usd }
import ../share/selling { terms_changed }
import ../share/status { Payment }
import ./account { joined }
import ./counter { order_one }
import ./main { play }
import ./planning { is_in_view }
import ./products { add_product, edit_product }
import ./stands { edit_stand }
import ./stock { report_missing, set_count }
import ./two_stands { open_two_stands }
import ./sample
import ./people
import ./sales

with scenarios

pub fn ring_up(till: BrowserTab, items: [Str], payment: Str) {
  for item in items { till.click("Pick {item}") }
  till.click(payment)
  till.click("Record sale")
}

pub fn picks(till: BrowserTab) -> List<Text> { till.texts(css(".picked-row")) }

fn total(till: BrowserTab) -> Text { till.texts(css(".total .number")).join("") }

test "a worker picks goods, sees the total, and records a sale" with test_tabs {
  play(() => {
    venue = open_two_stands()
    _ = venue.add_caps()
    till = venue.eve.open_tab("/counter")
    till.click("Till")
    expect till.texts(css(".till-product"))
      == ["Tee $20.00 S 5 free M 3 free L 20 free", "Cap $28.00 One size 4 free"]
    expect till.is_disabled("Record sale")

    for item in ["Tee (M)", "Tee (S)", "Cap", "Tee (M)"] { till.click("Pick {item}") }
    till.click("One less Tee (S)")
    till.click("Counter")
    till.click("Till")
    expect picks(till) == ["Tee (M) $40.00 2", "Cap $28.00 1"] and total(till) == "$68.00"
    till.click("Record sale")
    expect till.is_visible("Choose cash or card.") and venue.free() == [5, 3, 20]

    ring_up(till, [], "Card")
    expect till.is_visible("Sold 2 × Tee (M), 1 × Cap for $68.00, by card.")
    expect till.texts(css(".till-sizes small")) == ["5 free", "1 free", "20 free", "3 free"]
    expect picks(till).is_empty() and till.count(css("[aria-pressed=true]")) == 0
    expect venue.takings() == "cash 0.00, card 68.00, walk-up 68.00, collected 0"
    expect not joined("ann").open_tab("/").is_visible("Till")
  })
}

test "cash or card goes with the last pick, and stays while any is left" with test_tabs {
  play(() => {
    venue = open_two_stands()
    till = venue.eve.open_tab("/till")
    for button in ["Pick Tee (L)", "Card", "One less Tee (L)", "Pick Tee (S)", "Record sale"] {
      till.click(button)
    }

    expect till.is_visible("Choose cash or card.") and venue.counts() == [5, 3, 20]
    ring_up(till, [], "Cash")
    expect venue.takings() == "cash 20.00, card 0.00, walk-up 20.00, collected 0"

    for button in ["Pick Tee (M)", "Pick Tee (L)", "Card", "One less Tee (M)", "Counter", "Till"] {
      till.click(button)
    }

    expect picks(till) == ["Tee (L) $20.00 1"]
    expect till.texts(css("[aria-pressed=true]")) == ["Card"]
  })
}

test "a refusal names what's short, and keeps what was picked" with test_tabs {
  play(() => {
    venue = open_two_stands()
    _ = order_one(joined("ann"), 102, venue.medium, 2)
    till = venue.eve.open_tab("/till")
    expect till.texts(css(".till-sizes small")) == ["5 free", "1 free", "20 free"]
    ring_up(till, ["Tee (M)", "Tee (M)", "Tee (L)"], "Cash")
    expect till.is_visible("Tee (M) is short, with 1 free here.") and venue.counts() == [5, 3, 20]
    expect picks(till) == ["Tee (M) 1 free $40.00 2", "Tee (L) $20.00 1"]

    till.click("One less Tee (M)")
    till.click("Record sale")
    expect venue.counts() == [5, 2, 19] and till.is_disabled("Pick Tee (M)")
  })
}

test "a new price stops a sale once, whether or not the till has heard of it" with test_tabs {
  play(() => {
    venue = open_two_stands()
    (till, tee) = (venue.eve.open_tab("/till"), venue.large.product_id)
    till.click("Pick Tee (L)")
    till.click("Cash")
    edit_product(venue.manager, tee, it => { it.price = 25 })
    wait(each(0s, 3s))
    till.click("Record sale")
    expect till.is_visible(terms_changed)
    expect venue.counts() == [5, 3, 20] and total(till) == "$25.00"

    wait(1s)
    till.click("Record sale")
    edit_product(venue.manager, tee, it => { it.price = 30 })
    expect venue.takings() == "cash 25.00, card 0.00, walk-up 25.00, collected 0"
  })
}

test "the till shows why goods that were picked can no longer be sold" with test_tabs {
  play(() => {
    venue = open_two_stands()
    (cap, till) = (venue.add_caps(), venue.eve.open_tab("/till"))
    for item in ["Tee (S)", "Cap"] { till.click("Pick {item}") }
    report_missing(venue, "ann", venue.small)
    edit_product(venue.manager, cap.product_id, it => { it.is_on_sale = false })
    wait(3s)
    expect till.texts(css(".till-product")) == ["Tee $20.00 S Recount M 3 free L 20 free"]
    expect picks(till) == ["Tee (S) Recount $20.00 1", "Cap Off sale $28.00 1"]
    ring_up(till, [], "Cash")
    expect till.is_visible("Tee (S) is waiting for a recount. Cap is no longer on sale.")

    edit_stand(venue.manager, venue.a, it => { it.is_open = false })
    expect becomes_true(
      15s,
      () => till.is_visible("This stand is closed, so it can't sell anything."),
    )
  })
}

test "on a phone the total and its button stay in view, up to the limits on a sale" with test_tabs {
  play(() => {
    venue = open_two_stands()
    for n in 0..12 {
      sku = Sku {
        product_id: add_product(venue.manager, "Pin {n}", 5, [:one_size]),
        size: :one_size,
      }

      set_count(venue.manager, venue.a, sku, 1)
    }

    till = venue.eve.open_tab("/till")
    till.resize(390, 800)
    for _ in 0..11 { till.click("Pick Tee (L)") }
    expect till.is_visible("A sale can have up to 10 of each item.") and total(till) == "$200.00"
    wait(10s)
    for n in 0..12 { till.click("Pick Pin {n}") }
    expect till.is_visible("A sale can have up to 12 different items.") and total(till) == "$255.00"
    expect [css(".total"), "Cash", "Record sale"].all(target => is_in_view(till, target))
  })
}

test "on a phone a link brings the recent sales into view, and keeps what's picked" with test_tabs {
  play(() => {
    manager = account.signed_in("admin")
    manager.send(Server.sample.load())
    till = people.worker_at(manager.send(Server.stands.list())[0].id, "eve").open_tab("/till")
    till.resize(390, 800)
    (link, heading) = (css("a", text: "Recent sales"), css("h2", text: "Recent sales"))
    expect is_in_view(till, link)
    for _ in 0..each(1, 12) { ring_up(till, ["Classic Cap"], "Cash") }
    till.click("Card")
    for count in [1, 2] {
      till.click("Pick Home Jersey (S)")
      expect not is_in_view(till, heading)
      till.click(link)
      expect is_in_view(till, heading) and is_in_view(till, css(".recent li:first-child"))
      expect picks(till) == ["Home Jersey (S) ${Usd(89.99) * count} {count}"]
      expect till.texts(css("[aria-pressed=true]")) == ["Card"]
    }
  })
}

type Tap = pick(Bool) | take_out(Bool) | clear | pay(Payment) | visit_counter | record

// A buyer's turn ends when their sale is recorded, or when the last of their picks is taken out.
test "a sale's payment is the one that was last chosen in its own buyer's turn" (taps: [Tap; 24])
    with test_tabs {
  set_time_limit(5m)
  play(() => {
    venue = open_two_stands()
    set_count(venue.manager, venue.a, venue.small, 50)
    till = venue.eve.open_tab("/till")
    var picked = List<Text>(), chosen: Payment? = none, paid = List<Payment>()
    for tap in taps {
      had_picks = not picked.is_empty()
      match tap {
        :pick(is_large) => if picked.size < 10 {
          picked.push(if is_large { "Tee (L)" } else { "Tee (S)" })
          till.click("Pick {picked[picked.size - 1]}")
        }
        :take_out(is_first) => if had_picks {
          till.click("One less {picked.remove(if is_first { 0 } else { picked.size - 1 })}")
        }
        :clear => while picked.pop() is some(item) { till.click("One less {item}") }
        :pay(payment) => {
          till.click(if payment is :cash { "Cash" } else { "Card" })
          chosen = payment
        }
        :visit_counter => for link in ["Counter", "Till"] { till.click(link) }
        :record => if had_picks {
          till.click("Record sale")
          expect till.is_visible("Choose cash or card.") == (chosen is none)
          if chosen is some(payment) {
            paid.push(payment)
            picked.clear()
          }

          wait(1s)
        }
      }

      if had_picks and picked.is_empty() { chosen = none }
      expect till.texts(css("[aria-pressed=true]")).join("").lower_ascii() == (chosen?.name else "")
    }

    expect venue.manager.send(Server.sales.latest()).rows.map(it => it.payment).reversed() == paid
  })
}
