// Counting stock, and the sheet. Counts that come late are in late_counts.tests.
import test_tabs { css }
import server/scenarios { TestClient, becomes_true, wait }
import ./account { signed_in }
import ./counter
import ./main { play }
import ./orders
import ./people
import ./products { add_product, edit_product }
import ./small_stadium
import ./stands { add_stand }
import ./two_stands { TwoStands, open_both_stocked, open_two_stands }

with scenarios

pub fn saved_counts(manager: TestClient, stand_id: Str, product_id: Str) -> ProductCounts {
  stocked = manager.send(Server.stock.at_stand(stand_id))
  (stocked.first_where(it => it.product.id == product_id) else panic("it isn't listed")).counts
}

pub fn on_hand(manager: TestClient, stand_id: Str, sku: Sku) -> Int {
  saved_counts(manager, stand_id, sku.product_id).sizes.filter(it => it.size == sku.size)[0].on_hand
}

// What a form that began with `opened` sends once one size has been entered.
pub fn entering(
  opened: ProductCounts,
  size: ItemSize,
  count: Count,
  is_confirmed: Bool = false,
) -> Edit<ProductCounts> {
  sizes = opened.sizes.map(it => if it.size == size {
    SizeCount { ..it, on_hand: count, is_confirmed }
  } else {
    it
  })

  Edit.of(opened, ProductCounts { ..opened, sizes })
}

pub fn set_count(
  manager: TestClient,
  stand_id: Str,
  sku: Sku,
  count: Count,
  is_confirmed: Bool = false,
) {
  saved = saved_counts(manager, stand_id, sku.product_id)
  change = entering(saved, sku.size, count, is_confirmed: is_confirmed)
  _ = manager.send(Server.stock.recount(stand_id, sku.product_id, change))
}

test "a manager counts each size at one stand, which leaves the others alone" with test_tabs {
  play(() => {
    manager = signed_in("admin")
    (north, south) = (add_stand(manager, "North", 101), add_stand(manager, "South", 117))
    product_id = add_product(manager, "Jersey", 90, [:s, :m])
    tab = manager.open_tab("/manage/stands/{north}")
    tab.type("Jersey, M", "-1")
    tab.click("Save Jersey")
    expect tab.is_visible("Enter a count from 0 to 99999.")
    tab.type("Jersey, M", "7")
    tab.click("Save Jersey")
    tab.reload()
    expect tab.value("Jersey, S") == "0" and tab.value("Jersey, M") == "7"
    expect on_hand(manager, south, Sku { product_id, size: :m }) == 0
  })
}

test "a count isn't saved for a size that the product doesn't come in" {
  play(() => {
    manager = signed_in("admin")
    (north, jersey) = (add_stand(manager, "North", 101), add_product(manager, "Jersey", 90, [:m]))
    fresh = saved_counts(manager, north, jersey)
    odd = Edit.of(fresh, ProductCounts { ..fresh, sizes: [SizeCount { size: :xl, on_hand: 9 }] })
    expect manager.send(Server.stock.recount(north, jersey, odd)) fails e and e.kind is :invalid
  })
}

test "a size can't be dropped while a stand has some" {
  play(() => {
    manager = signed_in("admin")
    north = add_stand(manager, "North", 101)
    product_id = add_product(manager, "Jersey", 90, [:s, :m, :l])
    set_count(manager, north, Sku { product_id, size: :m }, 4)
    expect edit_product(manager, product_id, it => { it.sizes = [:s] }) fails e
      and e.message == "North still has some in M. Set that count to 0 first."
    edit_product(manager, product_id, it => { it.sizes = [:m] })
  })
}

test "a manager sees what's on hand, held and free" with test_tabs {
  play(() => {
    venue = small_stadium.open_venue()
    _ = orders.order(account.joined("ann"), 129, [(venue.cap, 4)])
    tab = venue.manager.open_tab("/manage/stock")
    expect tab.texts(css("thead th"))[4..] == ["North", "East", "South", "West"]
    expect tab.texts(css("tbody td")).chunks(8).map(row => row.join(" ")) == [
      "Jersey M 3 0 2 1 0 0",
      "Jersey L 1 0 0 0 1 0",
      "Jersey XL 0 0 0 0 0 0",
      "Cap One size 6 4 0 1 1 0",
      "Mug One size 1 0 0 0 0 1",
    ]

    tab.visit("/manage/stands/{venue.east}")
    expect tab.value("Cap, One size") == "3" and tab.texts(css(".held")) == ["2 held"]
  })
}

test "the sheet marks 1 to 3 free as running low, and keeps up with orders" with test_tabs {
  play(() => {
    venue = open_both_stocked()
    _ = orders.order(account.joined("ann"), 102, [(venue.small, 1)])
    tab = venue.manager.open_tab("/manage/stock")
    expect tab.texts(css(".free-count")) == ["4", "0", "3", "2", "20", "0"]
    expect tab.texts(css(".free-count.low")) == ["3", "2"]

    _ = orders.order(account.joined("bo"), 102, [(venue.small, 1)])
    expect becomes_true(15s, () => tab.texts(css(".free-count"))[0] == "3")
    expect tab.texts(css(".free-count.low")) == ["3", "3", "2"]
  })
}

test "confirming a count that was right after all offers the item again" with test_tabs {
  play(() => {
    (venue, ann) = (small_stadium.open_venue(), account.joined("ann"))
    mug = counter.order_one(ann, 130, venue.mug)
    people.worker_at(venue.west, "wes").send(Server.counter.cancel_missing(mug.id, venue.mug))
    tab = venue.manager.open_tab("/manage/stands/{venue.west}")
    expect tab.is_visible("Recount") and orders.left_in_shop(ann, venue.mug) == 0
    tab.click("Confirm Mug, One size")
    tab.click("Save Mug")
    expect not tab.is_visible("Recount") and orders.left_in_shop(ann, venue.mug) == 1
  })
}

// A new fan orders one, and Eve can't find it.
pub fn report_missing(venue: TwoStands, fan_name: Str, sku: Sku) {
  part = counter.order_one(account.joined(fan_name), 101, sku)
  venue.eve.send(Server.counter.cancel_missing(part.id, sku))
}

test "restocking one size leaves each missing one off offer until it's counted" with test_tabs {
  play(() => {
    (venue, cy) = (open_two_stands(), account.joined("cy"))
    report_missing(venue, "ann", venue.small)
    report_missing(venue, "bo", venue.medium)
    tab = venue.manager.open_tab("/manage/stands/{venue.a}")
    tab.type("Tee, L", "25")
    for _ in 0..2 {
      tab.click("Save Tee")
      expect venue.free() == [0, 0, 25]
      expect tab.texts(css(".counts .danger")) == ["Recount", "Recount"]
      for sku in [venue.small, venue.medium] {
        expect orders.order(cy, 101, [(sku, 1)]) fails e and e.message.contains("sold out")
      }

      wait(2s)
    }

    expect tab.count(css(".confirm")) == 2
    expect not tab.is_checked("Confirm Tee, S") and not tab.is_checked("Confirm Tee, M")
    tab.click("Confirm Tee, M")
    tab.click("Save Tee")
    expect venue.free() == [0, 3, 25] and tab.texts(css(".counts .danger")) == ["Recount"]
    tab.type("Tee, S", "4")
    tab.click("Save Tee")
    expect venue.free() == [4, 3, 25] and not tab.is_visible("Recount")
  })
}

test "a size that's reported again doesn't start confirmed" with test_tabs {
  play(() => {
    venue = open_two_stands()
    report_missing(venue, "ann", venue.medium)
    tab = venue.manager.open_tab("/manage/stands/{venue.a}")
    tab.click("Confirm Tee, M")
    match each("here", "elsewhere") {
      "here" => tab.click("Save Tee")
      else => set_count(venue.manager, venue.a, venue.medium, 3, is_confirmed: true)
    }

    expect becomes_true(15s, () => not tab.is_visible("Recount"))
    report_missing(venue, "bo", venue.medium)
    expect becomes_true(15s, () => tab.is_visible("Recount"))
    expect not tab.is_checked("Confirm Tee, M")

    tab.click("Confirm Tee, M")
    tab.reload()
    expect not tab.is_checked("Confirm Tee, M")
  })
}

// `erased` is a forged form, which just says that the size needs no recount.
type Entry = left | raised | lowered | confirmed | erased

test "a save clears just the reports of the sizes that it changes or confirms" (
  sizes: [(Bool, Entry); 3],
) {
  play(() => {
    venue = open_two_stands()
    product_id = venue.small.product_id
    for i, sku in [venue.small, venue.medium, venue.large] {
      if sizes[i].0 { report_missing(venue, "fan{i}", sku) }
    }

    opened = saved_counts(venue.manager, venue.a, product_id)
    var typed = copy opened
    for i, (_, entry) in sizes {
      match entry {
        :left => {}
        :raised => typed.sizes[i].on_hand += 1
        :lowered => typed.sizes[i].on_hand -= 1
        :confirmed => typed.sizes[i].is_confirmed = true
        :erased => typed.sizes[i].needs_recount = false
      }
    }

    saved = venue.manager.send(Server.stock.recount(venue.a, product_id, Edit.of(opened, typed)))
    changed = sizes.count(((_, entry)) => entry is not :left | :erased)
    expect saved.events == opened.events + changed
    for i, (was_reported, entry) in sizes {
      SizeCount { size, on_hand: count, .. } = typed.sizes[i]
      needs_recount = was_reported and entry is :left | :erased
      recounts = opened.sizes[i].recounts + if entry is :left | :erased { 0 } else { 1 }
      expect saved.sizes[i] == SizeCount { size, on_hand: count, needs_recount, recounts }
      expect venue.free()[i] == if needs_recount { 0 } else { count }
    }
  })
}
