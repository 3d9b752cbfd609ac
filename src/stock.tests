import test_tabs { css }
import server/scenarios { TestClient, becomes_true, wait }
import ./account { signed_in }
import ./counter
import ./main { play }
import ./moves { moving }
import ./my_orders
import ./orders
import ./outages { press_in_outage, says_earlier_try_was_saved }
import ./people
import ./planning
import ./products { add_product, edit_product }
import ./sales
import ./small_stadium
import ./stands { add_stand }
import ./till { sell_to_walk_up }
import ./two_stands { TwoStands, open_both_stocked, open_two_stands }

with scenarios

pub fn saved_counts(manager: TestClient, stand_id: Str, product_id: Str) -> ProductCounts {
  stocked = manager.send(Server.stock.at_stand(stand_id))
  (stocked.first_where(it => it.product.id == product_id) else panic("it isn't listed")).counts
}

pub fn on_hand(manager: TestClient, stand_id: Str, sku: Sku) -> Int {
  saved_counts(manager, stand_id, sku.product_id).sizes.filter(it => it.size == sku.size)[0].on_hand
}

// What a form that began with `opened` sends once one size has been entered.
pub fn entering(
  opened: ProductCounts,
  size: ItemSize,
  count: Count,
  is_confirmed: Bool = false,
) -> Edit<ProductCounts> {
  sizes = opened.sizes.map(it => if it.size == size {
    SizeCount { ..it, on_hand: count, is_confirmed }
  } else {
    it
  })

  Edit.of(opened, ProductCounts { ..opened, sizes })
}

pub fn set_count(
  manager: TestClient,
  stand_id: Str,
  sku: Sku,
  count: Count,
  is_confirmed: Bool = false,
) {
  saved = saved_counts(manager, stand_id, sku.product_id)
  change = entering(saved, sku.size, count, is_confirmed: is_confirmed)
  _ = manager.send(Server.stock.recount(stand_id, sku.product_id, change))
}

test "a manager counts each size at one stand, which leaves the others alone" with test_tabs {
  play(() => {
    manager = signed_in("admin")
    (north, south) = (add_stand(manager, "North", 101), add_stand(manager, "South", 117))
    product_id = add_product(manager, "Jersey", 90, [:s, :m])
    tab = manager.open_tab("/manage/stands/{north}")
    tab.type("Jersey, M", "-1")
    tab.click("Save Jersey")
    expect tab.is_visible("Enter a count from 0 to 99999.")
    tab.type("Jersey, M", "7")
    tab.click("Save Jersey")
    tab.reload()
    expect tab.value("Jersey, S") == "0" and tab.value("Jersey, M") == "7"
    expect on_hand(manager, south, Sku { product_id, size: :m }) == 0
  })
}

test "a count isn't saved over a newer one, or for a size that the product doesn't come in" {
  play(() => {
    manager = signed_in("admin")
    (north, jersey) = (add_stand(manager, "North", 101), add_product(manager, "Jersey", 90, [:m]))
    stale = saved_counts(manager, north, jersey)
    set_count(manager, north, Sku { product_id: jersey, size: :m }, 4)
    late = entering(stale, :m, 9)
    expect manager.send(Server.stock.recount(north, jersey, late)) fails e
      and e.code == "changed_elsewhere"

    fresh = saved_counts(manager, north, jersey)
    odd = Edit.of(fresh, ProductCounts { ..fresh, sizes: [SizeCount { size: :xl, on_hand: 9 }] })
    expect manager.send(Server.stock.recount(north, jersey, odd)) fails e and e.kind is :invalid
  })
}

test "a size can't be dropped while a stand has some" {
  play(() => {
    manager = signed_in("admin")
    north = add_stand(manager, "North", 101)
    product_id = add_product(manager, "Jersey", 90, [:s, :m, :l])
    set_count(manager, north, Sku { product_id, size: :m }, 4)
    expect edit_product(manager, product_id, it => { it.sizes = [:s] }) fails e
      and e.message == "North still has some in M. Set that count to 0 first."
    edit_product(manager, product_id, it => { it.sizes = [:m] })
  })
}

test "a manager sees what's on hand, held and free" with test_tabs {
  play(() => {
    venue = small_stadium.open_venue()
    _ = orders.order(account.joined("ann"), 129, [(venue.cap, 4)])
    tab = venue.manager.open_tab("/manage/stock")
    expect tab.texts(css("thead th"))[4..] == ["North", "East", "South", "West"]
    expect tab.texts(css("tbody td")).chunks(8).map(row => row.join(" ")) == [
      "Jersey M 3 0 2 1 0 0",
      "Jersey L 1 0 0 0 1 0",
      "Jersey XL 0 0 0 0 0 0",
      "Cap One size 6 4 0 1 1 0",
      "Mug One size 1 0 0 0 0 1",
    ]

    tab.visit("/manage/stands/{venue.east}")
    expect tab.value("Cap, One size") == "3" and tab.texts(css(".held")) == ["2 held"]
  })
}

test "the sheet marks 1 to 3 free as running low, and keeps up with orders" with test_tabs {
  play(() => {
    venue = open_both_stocked()
    _ = orders.order(account.joined("ann"), 102, [(venue.small, 1)])
    tab = venue.manager.open_tab("/manage/stock")
    expect tab.texts(css(".free-count")) == ["4", "0", "3", "2", "20", "0"]
    expect tab.texts(css(".free-count.low")) == ["3", "2"]

    _ = orders.order(account.joined("bo"), 102, [(venue.small, 1)])
    expect becomes_true(15s, () => tab.texts(css(".free-count"))[0] == "3")
    expect tab.texts(css(".free-count.low")) == ["3", "3", "2"]
  })
}

test "confirming a count that was right after all offers the item again" with test_tabs {
  play(() => {
    (venue, ann) = (small_stadium.open_venue(), account.joined("ann"))
    mug = counter.order_one(ann, 130, venue.mug)
    people.worker_at(venue.west, "wes").send(Server.counter.cancel_missing(mug.id, venue.mug))
    tab = venue.manager.open_tab("/manage/stands/{venue.west}")
    expect tab.is_visible("Recount") and orders.left_in_shop(ann, venue.mug) == 0
    tab.click("Confirm Mug, One size")
    tab.click("Save Mug")
    expect not tab.is_visible("Recount") and orders.left_in_shop(ann, venue.mug) == 1
  })
}

test "a manager who is typing is told of an item that goes missing, before saving" with test_tabs {
  play(() => {
    (venue, ann) = (small_stadium.open_venue(), account.joined("ann"))
    (ned, part) =
      (people.worker_at(venue.north, "ned"), counter.order_one(ann, 103, venue.jersey_m))
    tab = venue.manager.open_tab("/manage/stands/{venue.north}")
    tab.type("Jersey, L", "5")
    ned.send(Server.counter.cancel_missing(part.id, venue.jersey_m))
    wait(each(0s, 10s))
    tab.click("Save Jersey")
    expect planning.answer(ann, 103, [(venue.jersey_m, 1)]) == "East: 1 Jersey (M)"
    expect tab.is_visible("Recount") and tab.value("Jersey, L") == "5"

    wait(2s)
    tab.type("Jersey, M", "1")
    tab.click("Save Jersey")
    expect planning.answer(ann, 103, [(venue.jersey_m, 1), (venue.jersey_l, 5)])
      == "North: 1 Jersey (M), 5 Jersey (L)"
    expect not tab.is_visible("Recount")
  })
}

// A new fan orders one, and Eve can't find it.
pub fn report_missing(venue: TwoStands, fan_name: Str, sku: Sku) {
  part = counter.order_one(account.joined(fan_name), 101, sku)
  venue.eve.send(Server.counter.cancel_missing(part.id, sku))
}

test "restocking one size leaves each missing one off offer until it's counted" with test_tabs {
  play(() => {
    (venue, cy) = (open_two_stands(), account.joined("cy"))
    report_missing(venue, "ann", venue.small)
    report_missing(venue, "bo", venue.medium)
    tab = venue.manager.open_tab("/manage/stands/{venue.a}")
    tab.type("Tee, L", "25")
    for _ in 0..2 {
      tab.click("Save Tee")
      expect venue.free() == [0, 0, 25]
      expect tab.texts(css(".counts .danger")) == ["Recount", "Recount"]
      for sku in [venue.small, venue.medium] {
        expect orders.order(cy, 101, [(sku, 1)]) fails e and e.message.contains("sold out")
      }

      wait(2s)
    }

    expect tab.count(css(".confirm")) == 2
    expect not tab.is_checked("Confirm Tee, S") and not tab.is_checked("Confirm Tee, M")
    tab.click("Confirm Tee, M")
    tab.click("Save Tee")
    expect venue.free() == [0, 3, 25] and tab.texts(css(".counts .danger")) == ["Recount"]
    tab.type("Tee, S", "4")
    tab.click("Save Tee")
    expect venue.free() == [4, 3, 25] and not tab.is_visible("Recount")
  })
}

test "a size that's reported again doesn't start confirmed" with test_tabs {
  play(() => {
    venue = open_two_stands()
    report_missing(venue, "ann", venue.medium)
    tab = venue.manager.open_tab("/manage/stands/{venue.a}")
    tab.click("Confirm Tee, M")
    match each("here", "elsewhere") {
      "here" => tab.click("Save Tee")
      else => set_count(venue.manager, venue.a, venue.medium, 3, is_confirmed: true)
    }

    expect becomes_true(15s, () => not tab.is_visible("Recount"))
    report_missing(venue, "bo", venue.medium)
    expect becomes_true(15s, () => tab.is_visible("Recount"))
    expect not tab.is_checked("Confirm Tee, M")

    tab.click("Confirm Tee, M")
    tab.reload()
    expect not tab.is_checked("Confirm Tee, M")
  })
}

// `erased` is a forged form, which just says that the size needs no recount.
type Entry = left | raised | lowered | confirmed | erased

test "a save clears just the reports of the sizes that it changes or confirms" (
  sizes: [(Bool, Entry); 3],
) {
  play(() => {
    venue = open_two_stands()
    product_id = venue.small.product_id
    for i, sku in [venue.small, venue.medium, venue.large] {
      if sizes[i].0 { report_missing(venue, "fan{i}", sku) }
    }

    opened = saved_counts(venue.manager, venue.a, product_id)
    var typed = copy opened
    for i, (_, entry) in sizes {
      match entry {
        :left => {}
        :raised => typed.sizes[i].on_hand += 1
        :lowered => typed.sizes[i].on_hand -= 1
        :confirmed => typed.sizes[i].is_confirmed = true
        :erased => typed.sizes[i].needs_recount = false
      }
    }

    saved = venue.manager.send(Server.stock.recount(venue.a, product_id, Edit.of(opened, typed)))
    changed = sizes.count(((_, entry)) => entry is not :left | :erased)
    expect saved.events == opened.events + changed
    for i, (was_reported, entry) in sizes {
      SizeCount { size, on_hand: count, .. } = typed.sizes[i]
      needs_recount = was_reported and entry is :left | :erased
      recounts = opened.sizes[i].recounts + if entry is :left | :erased { 0 } else { 1 }
      expect saved.sizes[i] == SizeCount { size, on_hand: count, needs_recount, recounts }
      expect venue.free()[i] == if needs_recount { 0 } else { count }
    }
  })
}

// Everything that can happen to a shelf while its form is open.
type Meanwhile = order | set_aside | sale | fan_cancels | no_show | missing | recount | new_price

test "a form that was opened earlier never undoes what has happened to a shelf since" {
  play(() => {
    (venue, ann) = (small_stadium.open_venue(), account.joined("ann"))
    (manager, north, medium) = (venue.manager, venue.north, venue.jersey_m)
    (ned, id) = (people.worker_at(north, "ned"), orders.order(ann, 103, [(medium, 1)]))
    part = my_orders.pickups_of(ann, id)[0]
    opened = saved_counts(manager, north, medium.product_id)
    meanwhile = Meanwhile.all[each(0..Meanwhile.all.size)]
    match meanwhile {
      :order => _ = orders.order(ann, 103, [(medium, 1)])
      :set_aside => ned.send(Server.counter.set_aside(part.id))
      :sale => counter.serve(ned, part)
      :fan_cancels => ann.send(Server.orders.cancel(id))
      :no_show => counter.wait_in_vain(ned, part)
      :missing => ned.send(Server.counter.cancel_missing(part.id, medium))
      :recount => set_count(manager, north, medium, 7)
      :new_price => edit_product(manager, medium.product_id, it => { it.price = 5 })
    }

    // Only the large size is edited, so the sheet's row for the medium one has to stay as it is.
    before = manager.send(Server.stock.everywhere()).rows[0]
    typed = entering(opened, :l, 5)
    _ = manager.post_call(Server.stock.recount(north, medium.product_id, typed))
    expect manager.send(Server.stock.everywhere()).rows[0] == before

    is_saved = on_hand(manager, north, venue.jersey_l) == 5
    expect is_saved == (meanwhile is not :sale | :missing | :recount)
  })
}

test "saving one size late leaves another's sale or void in place" with test_tabs {
  play(() => {
    venue = open_two_stands()
    (eve, is_void) = (venue.eve, each(false, true))
    earlier = sell_to_walk_up(eve, [(venue.small, 1)])
    tab = venue.manager.open_tab("/manage/stands/{venue.a}")
    is_typed_first = each(true, false)
    if is_typed_first { tab.type("Tee, M", "4") }
    id = sell_to_walk_up(eve, [(venue.large, 1)])
    if is_void { _ = eve.send(Server.sales.void(earlier)) }
    wait(each(0s, 10s))
    if not is_typed_first { tab.type("Tee, M", "4") }
    for _ in 0..2 {
      if venue.counts()[1] == 3 { tab.click("Save Tee") }
      wait(2s)
    }

    expect venue.counts() == [if is_void { 5 } else { 4 }, 4, 19]

    // That wasn't a recount of L, so the void still gives it back.
    expect eve.send(Server.sales.void(id)).is_empty() and venue.counts()[2] == 20
  })
}

test "a late count is stopped even if a void and a sale have left the same number" {
  play(() => {
    venue = open_two_stands()
    (manager, tee, one_large) = (venue.manager, venue.large.product_id, [(venue.large, 1)])
    mistake = sell_to_walk_up(venue.eve, one_large)

    // The manager finds 20 where the form says 19, and then one of those is really sold.
    opened = saved_counts(manager, venue.a, tee)
    typed = entering(opened, :l, 20)
    _ = venue.eve.send(Server.sales.void(mistake))
    _ = sell_to_walk_up(venue.eve, one_large)
    expect manager.send(Server.stock.recount(venue.a, tee, typed)) fails e
      and e.code == "changed_elsewhere"
    expect venue.counts() == [5, 3, 19]
  })
}

test "saving one size late leaves another's move in place, at either end" with test_tabs {
  play(() => {
    (venue, (deputy, _)) = (open_both_stocked(), people.invited("max", :manager))
    (stand_id, expected) = each((venue.b, [5, 3, 14, 0, 4, 6]), (venue.a, [5, 4, 14, 0, 2, 6]))
    tab = venue.manager.open_tab("/manage/stands/{stand_id}")
    is_typed_first = each(true, false)
    if is_typed_first { tab.type("Tee, M", "4") }
    _ = deputy.send(moving(6, venue.large, venue.a, venue.b))
    wait(each(0s, 10s))
    if not is_typed_first { tab.type("Tee, M", "4") }
    for _ in 0..2 {
      if on_hand(venue.manager, stand_id, venue.medium) != 4 { tab.click("Save Tee") }
      wait(2s)
    }

    expect venue.both_counts() == expected
  })
}

test "a late count is stopped even if moves and sales have left the same number" with test_tabs {
  play(() => {
    venue = open_both_stocked()
    TwoStands { manager, a, b, medium, .. } = venue
    tab = manager.open_tab("/manage/stands/{b}")
    tab.type("Tee, M", "1")
    _ = manager.send(moving(1, medium, a, b))
    match each("sold", "moved back") {
      "sold" => _ = sell_to_walk_up(venue.sue, [(medium, 1)])
      else => _ = manager.send(moving(1, medium, b, a))
    }

    wait(each(0s, 10s))
    tab.click("Save Tee")
    expect on_hand(manager, b, medium) == 2 and tab.value("Tee, M") == "1"
  })
}

test "a move stops a late count at either end, and at no other stand" {
  play(() => {
    venue = open_both_stocked()
    TwoStands { manager, a, b, small, medium, .. } = venue
    (c, tee) = (add_stand(manager, "C", 125), small.product_id)
    stand_id = each(a, b, c)
    opened = saved_counts(manager, stand_id, tee)
    _ = manager.send(moving(1, medium, a, b))

    // These put both counts back to what the form has.
    set_count(manager, a, medium, 3)
    set_count(manager, b, medium, 2)
    typed = entering(opened, :m, 9)
    _ = manager.post_call(Server.stock.recount(stand_id, tee, typed))
    expect (on_hand(manager, stand_id, medium) == 9) == (stand_id == c)
  })
}

test "a count that's typed again after its first try was saved is a new count" with test_tabs {
  play(() => {
    venue = open_both_stocked()
    tab = venue.manager.open_tab("/manage/stands/{venue.a}")
    tab.type("Tee, L", "25")
    press_in_outage(tab, "Save Tee")
    _ = sell_to_walk_up(venue.eve, [(venue.large, 5)])
    wait(10s)
    tab.click("Save Tee")
    expect says_earlier_try_was_saved(tab) and venue.counts() == [5, 3, 20]

    wait(2s)
    tab.type("Tee, L", "25")
    tab.click("Save Tee")
    expect venue.counts() == [5, 3, 25]
  })
}
