// "Move stock", as a manager uses it.
import test_tabs { BrowserTab, css }
import server/scenarios { becomes_true, wait }
import ./account { joined }
import ./counter { order_one }
import ./main { play }
import ./products { add_product }
import ./stock { report_missing }
import ./till { sell_to_walk_up }
import ./two_stands { open_both_stocked }
import ./moves

with scenarios

const fields = ["Product", "Size", "From", "To", "How many"]

pub fn fill_in(tab: BrowserTab, quantity: Str, size: Str, from: Str, to: Str) {
  tab.click("Move stock")
  tab.type("Product", "Tee")
  tab.type("Size", size)
  tab.type("From", from)
  tab.type("To", to)
  tab.type("How many", quantity)
}

fn counts_shown(tab: BrowserTab) -> List<Text> { tab.texts(css(".move-count")) }

test "a manager moves stock, which the sheet and an open till then show" with test_tabs {
  play(() => {
    venue = open_both_stocked()
    (tab, till) = (venue.manager.open_tab("/manage/stock"), venue.sue.open_tab("/till"))
    fill_in(tab, "6", "L", "A", "B")
    expect counts_shown(tab) == ["20 on hand", "0 on hand"]
    tab.click("Move")
    expect tab.is_visible("Moved 6 × Tee (L) from A to B.") and not tab.is_visible("How many")
    expect tab.texts(css("tbody td")).chunks(6).map(row => row.join(" "))
      == ["Tee S 5 0 5 0", "Tee M 5 0 3 2", "Tee L 20 0 14 6"]
    expect becomes_true(
      3s,
      () => till.texts(css(".till-sizes small")) == ["0 free", "2 free", "6 free"],
    )
  })
}

test "a fan who hasn't reserved is sent to the stand that a move has filled" with test_tabs {
  play(() => {
    venue = open_both_stocked()
    phone = joined("ann").open_tab("/")
    for button in ["Tee in M", "Add Tee", "Tee in L", "Add Tee", "Find my stand"] {
      phone.click(button)
    }

    phone.type("Your section", "116")
    expect phone.texts(css(".stop h3")) == ["A"]
    _ = venue.manager.send(moves.moving(1, venue.large, venue.a, venue.b))
    expect becomes_true(3s, () => phone.texts(css(".stop h3")) == ["B"])

    // A route that has changed under the fan stops one press.
    for _ in 0..2 {
      wait(2s)
      if phone.is_visible("Reserve it") { phone.click("Reserve it") }
    }

    expect venue.sue.send(Server.counter.board()).open.size == 1
    expect venue.eve.send(Server.counter.board()).open.is_empty()
  })
}

test "a refusal says why, and keeps what was entered" with test_tabs {
  play(() => {
    venue = open_both_stocked()
    tab = venue.manager.open_tab("/manage/stock")
    (quantity, size, from, to, reason) = each(
      ("0", "L", "A", "B", "Enter a whole number from 1 to 99999."),
      ("1.5", "L", "A", "B", "Enter a whole number."),
      ("21", "L", "A", "B", "A has 20 of Tee (L), which is too few."),
      ("1", "L", "A", "A", "Choose two different stands."),
      ("1", "S", "B", "A", "B has 0 of Tee (S), which is too few."),
    )

    fill_in(tab, quantity, size, from, to)
    entered = fields.map(field => tab.value(field))
    tab.click("Move")
    expect tab.texts(css(".field-error")) == [reason]
    expect fields.map(field => tab.value(field)) == entered
    expect venue.both_counts() == [5, 3, 20, 0, 2, 0]
  })
}

test "a sale while the form is open stops a move only if too few are left" with test_tabs {
  play(() => {
    venue = open_both_stocked()
    (tab, pause) = (venue.manager.open_tab("/manage/stock"), each(0s, 10s))
    fill_in(tab, "6", "L", "A", "B")
    _ = sell_to_walk_up(venue.eve, [(venue.large, 1)])
    wait(pause)
    tab.click("Move")
    expect venue.both_counts() == [5, 3, 13, 0, 2, 6]

    fill_in(tab, "3", "M", "A", "B")
    _ = sell_to_walk_up(venue.eve, [(venue.medium, 1)])
    wait(pause)
    tab.click("Move")
    expect tab.is_visible("A has 2 of Tee (M), which is too few.") and tab.value("How many") == "3"
    expect becomes_true(3s, () => counts_shown(tab) == ["2 on hand", "2 on hand"])
    tab.type("How many", "2")
    tab.click("Move")
    expect venue.both_counts() == [5, 0, 13, 0, 4, 6]
  })
}

test "the form shows what's held or reported, and offers only a product's own sizes"
    with test_tabs {
  play(() => {
    venue = open_both_stocked()
    _ = venue.add_caps()
    _ = add_product(venue.manager, "Top", 9, [:m, :xl])
    _ = order_one(joined("ann"), 101, venue.medium, 2)
    report_missing(venue, "bo", venue.medium)
    tab = venue.manager.open_tab("/manage/stock")
    fill_in(tab, "1", "M", "A", "B")
    expect counts_shown(tab) == ["3 on hand 2 held Recount", "2 on hand"]

    tab.type("Product", "Top")
    expect tab.value("Size") == "m" and counts_shown(tab) == ["0 on hand", "0 on hand"]
    tab.type("Product", "Cap")
    expect tab.value("Size") == "one_size" and counts_shown(tab) == ["4 on hand", "0 on hand"]
    tab.type("Product", "Tee")
    expect tab.value("Size") == "" and counts_shown(tab).is_empty()
    tab.click("Move")
    expect tab.count(css(".field-error")) == 1 and venue.both_counts() == [5, 3, 20, 0, 2, 0]
  })
}

test "the form starts blank after a move, and after Cancel" with test_tabs {
  play(() => {
    tab = open_both_stocked().manager.open_tab("/manage/stock")
    fill_in(tab, "6", "L", "A", "B")
    tab.click(each("Move", "Cancel"))
    tab.click("Move stock")
    expect fields.all(field => tab.value(field) == "")
  })
}
