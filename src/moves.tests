import calls { ExportCall, Seen }
import tasks
import server/scenarios { kill, start }
import ./account { joined }
import ./counter { order_one }
import ./main { play }
import ./orders { order }
import ./overview
import ./people { invited }
import ./products { edit_product }
import ./sales
import ./stands { edit_stand }
import ./stock { report_missing, set_count }
import ./till { sell_to_walk_up }
import ./two_stands { TwoStands, open_both_stocked }

with scenarios

pub fn moving(quantity: MoveQuantity, sku: Sku, from_id: Str, to_id: Str) -> ExportCall<Text> {
  Sku { product_id, size } = sku
  Server.moves.add(MoveDetails { product_id, size, from_id, to_id, quantity })
}

test "a move changes its two counts and nothing else, and outlasts a restart" {
  play(() => {
    venue = open_both_stocked()
    TwoStands { manager, a, b, large, .. } = venue
    cap = venue.add_caps()
    _ = sell_to_walk_up(venue.eve, [(cap, 1)])
    overview = manager.send(Server.overview.today()).reports
    expect manager.send(moving(6, large, a, b)) == "Moved 6 × Tee (L) from A to B."
    for _ in 0..2 {
      expect venue.both_counts() == [5, 3, 14, 0, 2, 6]
      expect manager.send(Server.stock.everywhere()).rows.map(it => it.on_hand) == [5, 5, 20, 3]
      expect manager.send(Server.overview.today()).reports == overview
      kill()
      start([])
    }

    expect manager.send(moving(1, cap, a, b)) == "Moved 1 × Cap from A to B."
  })
}

test "a move can take a whole count, and goods that are off sale, to or from a closed stand" {
  play(() => {
    venue = open_both_stocked()
    TwoStands { manager, a, b, small, medium, .. } = venue
    _ = manager.send(moving(5, small, a, b))
    expect venue.both_counts() == [0, 3, 20, 5, 2, 0]

    edit_stand(manager, b, it => { it.is_open = false })
    edit_product(manager, small.product_id, it => { it.is_on_sale = false })
    _ = manager.send(moving(2, medium, b, a))
    expect venue.both_counts() == [0, 5, 20, 5, 0, 0]
    _ = manager.send(moving(1, medium, a, b))
    expect venue.both_counts() == [0, 4, 20, 5, 1, 0]
  })
}

test "a move that can't be made in full says why, and changes nothing" {
  play(() => {
    venue = open_both_stocked()
    TwoStands { manager, a, b, small, large, .. } = venue
    for (call, reason) in [
      (moving(21, large, a, b), "A has 20 of Tee (L), which is too few."),
      (moving(1, large, a, a), "Choose two different stands."),
      (moving(1, small, b, a), "B has 0 of Tee (S), which is too few."),
      (moving(1, Sku { ..large, size: :xl }, a, b), "Tee doesn't come in XL."),
      (moving(1, Sku { ..large, product_id: "other" }, a, b), "There's no such product."),
      (moving(1, large, a, "gone"), "That stand has been removed."),
      (moving(1, large, "gone", b), "That stand has been removed."),
    ] {
      expect manager.send(call) fails e and e.message == reason
    }

    for client in [venue.eve, joined("ann")] {
      expect client.send(moving(1, large, a, b)) fails e and e.kind is :forbidden
    }

    expect venue.both_counts() == [5, 3, 20, 0, 2, 0]
  })
}

test "a move takes a count up to 99,999 and no further" {
  play(() => {
    venue = open_both_stocked()
    TwoStands { manager, a, b, large, .. } = venue
    set_count(manager, b, large, 99_995)
    expect manager.send(moving(5, large, a, b)) fails e
      and e.message == "B has 99,995 of Tee (L), and no count may pass 99,999."
    _ = manager.send(moving(4, large, a, b))
    expect venue.both_counts() == [5, 3, 16, 0, 2, 99_999]

    set_count(manager, a, large, 0)
    _ = manager.send(moving(99_999, large, b, a))
    expect venue.both_counts() == [5, 3, 99_999, 0, 2, 0]
  })
}

test "goods that are held for a fan stay, whether or not they're set aside" {
  play(() => {
    venue = open_both_stocked()
    TwoStands { manager, a, b, medium, .. } = venue
    part = order_one(joined("ann"), 101, medium, 2)
    is_set_aside = each(false, true)
    if is_set_aside { venue.eve.send(Server.counter.set_aside(part.id)) }
    expect manager.send(moving(2, medium, a, b)) fails e
      and e.message == "A has 3 of Tee (M) and is holding 2 for fans, which leaves 1 to move."
    _ = manager.send(moving(1, medium, a, b))
    expect venue.both_counts() == [5, 2, 20, 0, 3, 0]

    if not is_set_aside { venue.eve.send(Server.counter.set_aside(part.id)) }
    expect venue.eve.send(Server.counter.hand_over(part.id, counter.code_of(part), :cash))
      is :collected
    expect venue.both_counts() == [5, 0, 20, 0, 3, 0]
  })
}

test "a move isn't a recount, so reports stay and voids still give goods back" {
  play(() => {
    venue = open_both_stocked()
    TwoStands { manager, a, b, medium, .. } = venue
    sold = [venue.eve, venue.sue].map(worker => sell_to_walk_up(worker, [(medium, 1)]))
    report_missing(venue, "ann", medium)
    _ = manager.send(moving(2, medium, a, b))
    _ = manager.send(moving(1, medium, b, a))
    expect venue.both_counts() == [5, 1, 20, 0, 2, 0]
    expect manager.send(Server.stock.everywhere()).rows[1].free == [0, 2]

    for id in sold { expect manager.send(Server.sales.void(id)).is_empty() }
    expect venue.both_counts() == [5, 2, 20, 0, 3, 0]
  })
}

test "a stand that has only had moves can still be removed, with its stock" {
  play(() => {
    venue = open_both_stocked()
    TwoStands { manager, a, b, large, .. } = venue
    _ = manager.send(moving(6, large, a, b))
    manager.send(Server.stands.remove(Seen.of(manager.send(Server.stands.one(b)))))
    kill()
    start([])
    expect manager.send(Server.stock.everywhere()).rows.map(it => it.on_hand) == [5, 3, 14]
  })
}

test "when two managers move the same goods at once, just one succeeds" {
  play(() => {
    (venue, (deputy, _)) = (open_both_stocked(), invited("max", :manager))
    TwoStands { manager, a, b, large, .. } = venue
    _ = manager.send(moving(12, large, a, b))
    simulate(only: [], () => {
      replies = tasks.map_index(2, i => [manager, deputy][i].post_call(moving(5, large, a, b)))
      expect replies.map(it => it.status()).sorted() == [200, 400]
      expect venue.both_counts() == [5, 3, 3, 0, 2, 17]
    })
  })
}

test "when a move, a sale and an order all want the same goods, just one gets them" {
  play(() => {
    (venue, ann) = (open_both_stocked(), joined("ann"))
    TwoStands { manager, a, b, eve, small, .. } = venue
    edit_stand(manager, b, it => { it.is_open = false })
    wanted = [(small, 3)]
    calls = [moving(3, small, a, b), till.selling(eve, wanted), orders.reserving(ann, 101, wanted)]
    simulate(only: [], () => {
      replies = tasks.map_index(3, i => [manager, eve, ann][i].post_call(calls[i]))
      expect replies.map(it => it.status()).sorted() == [200, 400, 400] and venue.free()[0] == 2
    })
  })
}

test "a move leaves room for what voids could give back" {
  play(() => {
    venue = open_both_stocked()
    TwoStands { manager, a, b, sue, medium, large, .. } = venue
    set_count(manager, b, large, 50)
    before_recount = sell_to_walk_up(sue, [(large, 10)])
    set_count(manager, b, large, 99_995)
    _ = sue.send(Server.sales.void(sell_to_walk_up(sue, [(large, 7)])))
    _ = sell_to_walk_up(venue.eve, [(large, 1)])
    standing = sell_to_walk_up(sue, [(medium, 1), (large, 3)])

    // Of all those, only the last three can still come back to B's count of L.
    expect manager.send(moving(5, large, a, b)) fails e
      and e.message
        == "B has 99,992 of Tee (L), and voids of its sales could give back 3 more. No count may pass 99,999."
    _ = manager.send(moving(4, large, a, b))
    expect manager.send(Server.sales.void(before_recount)) == ["Tee (L)"]
    expect manager.send(Server.sales.void(standing)).is_empty()
    expect venue.both_counts() == [5, 3, 15, 0, 2, 99_999]
  })
}
