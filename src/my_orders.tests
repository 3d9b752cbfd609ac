import test_tabs { css }
import server/scenarios { TestClient, becomes_true, kill, start, wait }
import ./account { joined }
import ./main { play }
import ./orders { left_in_shop, order }
import ./planning { open_bag_of_jerseys }
import ./products { edit_product }
import ./small_stadium { open_venue }
import ./two_stands { open_both_stocked }

with scenarios

pub fn pickups_of(fan: TestClient, order_id: Str) -> List<MyPickup> {
  fan.send(Server.my_orders.one(order_id)).order.pickups
}

test "a fan reserves a split order, and gets a code and a bill for each stand" with test_tabs {
  play(() => {
    (_, ann) = (open_venue(), joined("ann"))
    tab = open_bag_of_jerseys(ann, 2, ["Mug"])
    tab.type("Your section", "102")
    tab.click("Reserve it")
    expect tab.texts(css(".ticket h3")) == ["North", "West"]
    expect tab.texts(css(".total .number")) == ["$179.98", "$12.50"]
    codes = ann.send(Server.my_orders.list())[0].pickups.filter_map(part => part.code)
    expect codes.size == 2 and tab.texts(css(".code strong")) == codes

    tab.click("Bag")
    expect tab.is_visible("Your bag is empty.")
  })
}

test "an order is placed once, whatever the network does" with test_tabs {
  play(() => {
    (venue, ann) = (open_venue(), joined("ann"))
    tab = open_bag_of_jerseys(ann, 1, [])
    tab.type("Your section", "102")
    tab.set_network(each(:lost_request(1), :lost_reply(1), :repeat(5s)))
    tab.click("Reserve it")
    wait(45s)
    expect left_in_shop(ann, venue.jersey_m) == 2
    expect tab.texts(css(".ticket h3")) == ["North"] and tab.is_visible("Bag")
  })
}

test "what a fan adds while their order is on its way stays in the bag" with test_tabs {
  play(() => {
    (_, ann) = (open_venue(), joined("ann"))
    (tab, shop) = (open_bag_of_jerseys(ann, 1, []), ann.open_tab("/"))
    tab.type("Your section", "102")
    tab.set_network(:lost_reply(1))
    tab.click("Reserve it")
    shop.click("Add Mug")
    wait(45s)
    expect tab.texts(css(".what")) == ["1 × Jersey (M)"]
    tab.visit("/bag")
    expect tab.texts(css(".bag strong")) == ["Mug"]
  })
}

test "the bag loses just what was ordered, however it's edited meanwhile" with test_tabs {
  play(() => {
    (_, ann) = (open_venue(), joined("ann"))
    (tab, shop) = (open_bag_of_jerseys(ann, 2, ["Cap"]), ann.open_tab("/"))
    tab.type("Your section", "102")
    shop.click("Jersey in M")
    tab.set_network(:lost_request(1))
    tab.click("Reserve it")

    (jerseys, caps, mugs) = (each(1..=3), each(0..=2), each(0..=1))
    for (name, ordered, wanted) in [("Jersey", 2, jerseys), ("Cap", 1, caps)] {
      if wanted > ordered { shop.click("One more {name}") }
      if wanted < ordered { shop.click("One less {name}") }
    }

    if mugs > 0 { shop.click("Add Mug") }
    wait(45s)
    expect ann.send(Server.my_orders.list()).size == 1
    tab.visit("/bag")
    extra = [("Jersey (M)", jerseys - 2), ("Cap", caps - 1), ("Mug", mugs)].filter(it => it.1 > 0)
    expect tab.texts(css(".bag strong")) == extra.map(it => Text(it.0))
    expect tab.texts(css(".bag output")) == extra.map(it => "{it.1}")
  })
}

test "a fan whose stand changes while they look has to agree to the new one" with test_tabs {
  play(() => {
    (venue, ann) = (open_venue(), joined("ann"))
    tab = open_bag_of_jerseys(ann, 1, [])
    tab.type("Your section", "102")
    _ = order(joined("bo"), 103, [(venue.jersey_m, 2)])
    expect becomes_true(15s, () => tab.texts(css(".stop h3")) == ["East"])
    tab.click("Reserve it")
    expect tab.address() == "/bag" and ann.send(Server.my_orders.list()).is_empty()
    tab.click("Reserve it")
    expect tab.texts(css(".ticket h3")) == ["East"]
  })
}

test "a fan's own edits don't stop them from reserving" with test_tabs {
  play(() => {
    _ = open_venue()
    tab = open_bag_of_jerseys(joined("ann"), 1, [])
    tab.type("Your section", "109")
    tab.click("One more Jersey (M)")
    tab.click("Reserve it")
    expect tab.texts(css(".ticket h3")) == ["North"]
  })
}

test "a hold and its price last through a week, a restart and a rise in price" {
  play(() => {
    (venue, ann) = (open_venue(), joined("ann"))
    id = order(ann, 130, [(venue.mug, 1)])
    placed = pickups_of(ann, id)
    edit_product(venue.manager, venue.mug.product_id, it => { it.price = 99 })
    kill()
    wait(168h)
    start([])
    expect pickups_of(ann, id) == placed and left_in_shop(ann, venue.mug) == 0
  })
}

test "canceling an order puts all of it back on sale" with test_tabs {
  play(() => {
    (venue, ann) = (open_venue(), joined("ann"))
    id = order(ann, 102, [(venue.jersey_m, 2), (venue.mug, 1)])
    tab = ann.open_tab("/orders/{id}")
    tab.click("Cancel order")
    tab.click("Cancel it")
    expect tab.texts(css(".badge")) == ["Canceled", "Canceled"] and tab.count(css(".code")) == 0
    expect left_in_shop(ann, venue.jersey_m) == 3 and left_in_shop(ann, venue.mug) == 1
    expect ann.send(Server.orders.cancel(id)) fails e
      and e.message.contains("nothing left to cancel")
  })
}

test "a fan's list has their open orders first, and nobody else's" with test_tabs {
  play(() => {
    (venue, ann, bo) = (open_venue(), joined("ann"), joined("bo"))
    mug = order(ann, 130, [(venue.mug, 1)])
    ann.send(Server.orders.cancel(order(ann, 110, [(venue.cap, 2)])))
    _ = order(bo, 103, [(venue.jersey_m, 1)])
    tab = ann.open_tab("/orders")
    expect tab.texts(css(".what")) == ["1 × Mug", "2 × Cap"]
    expect tab.texts(css(".badge")) == ["Waiting", "Canceled"]

    for other in [bo, venue.manager] {
      expect pickups_of(other, mug) fails e and e.kind is :not_found
      expect other.send(Server.orders.cancel(mug)) fails e and e.kind is :not_found
    }
  })
}

test "a fan's list has an open order however old, and then their latest 40, newest first" {
  play(() => {
    (venue, ann) = (open_both_stocked(), joined("ann"))
    open = order(ann, 102, [(venue.small, 1)])
    canceled = List.filled_by(45, _ => {
      id = order(ann, 102, [(venue.large, 1)])
      ann.send(Server.orders.cancel(id))
      id
    })

    expect ann.send(Server.my_orders.list()).map(it => it.id) == [open] + canceled[5..].reversed()
  })
}
