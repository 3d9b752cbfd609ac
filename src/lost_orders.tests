// A fan whose reply is lost is told of their order, and never makes a second by accident.
import tasks
import test_tabs { BrowserTab, css }
import server/scenarios { TestClient, becomes_true, kill, start, wait }
import ./account { joined, sign_in_by_form }
import ./counter { wrong_code }
import ./main { play }
import ./my_orders { MyPickup, pickups_of }
import ./orders { order, reserving }
import ./outages { Loss, press_in_outage }
import ./stock { set_count }
import ./two_stands { open_both_stocked }
import ../share/plan

with scenarios

fn fill_bag(phone: BrowserTab, size: Str) {
  for button in ["Shop", "Tee in {size}", "Add Tee", "Find my stand"] { phone.click(button) }
  phone.type("Your section", "102")
}

fn open_bag_of_one_tee(fan: TestClient, size: Str) -> BrowserTab {
  phone = fan.open_tab("/")
  fill_bag(phone, size)
  phone
}

// What each of a fan's orders has, oldest first.
fn orders_of(fan: TestClient) -> List<Text> {
  listed = fan.send(Server.my_orders.list()).reversed()
  listed.map(order => plan.summary(order.pickups.flat_map(it => it.stop.lines)))
}

fn is_at_order(phone: BrowserTab) -> Bool { phone.address().starts_with("/orders/") }

// Follows the link to the fan's latest order, which the page has to be showing.
fn see_order(fan: TestClient, phone: BrowserTab) {
  latest = fan.send(Server.my_orders.list())[0]
  phone.click("See order {latest.tag}")
  expect phone.address() == "/orders/{latest.id}"
}

test "after a lost reply and a reload, a fan is led to their order, and can order again"
    with test_tabs {
  play(() => {
    (venue, ann) = (open_both_stocked(), joined("ann"))
    phone = open_bag_of_one_tee(ann, "L")
    press_in_outage(phone, "Reserve it")
    phone.reload()
    if phone.is_visible("Reserve it") { phone.click("Reserve it") }
    expect venue.free() == [5, 3, 19]
    see_order(ann, phone)

    fill_bag(phone, "L")
    expect not phone.screen().contains("See order")
    phone.click("Reserve it")
    expect venue.free() == [5, 3, 18] and orders_of(ann).size == 2
  })
}

test "a fan whose request never arrived can reserve after a reload" with test_tabs {
  play(() => {
    (venue, ann) = (open_both_stocked(), joined("ann"))
    phone = open_bag_of_one_tee(ann, "L")
    press_in_outage(phone, "Reserve it", :its_request)
    phone.reload()
    phone.click("Reserve it")
    expect venue.free() == [5, 3, 19] and is_at_order(phone)
  })
}

test "a fan who took the last one is told of their order, and another that it's sold out"
    with test_tabs {
  play(() => {
    (venue, ann) = (open_both_stocked(), joined("ann"))
    set_count(venue.manager, venue.a, venue.small, 1)
    (phone, other) = (open_bag_of_one_tee(ann, "S"), open_bag_of_one_tee(joined("bo"), "S"))
    press_in_outage(phone, "Reserve it")
    expect not phone.screen().contains("sold out") and not phone.screen().contains("You had typed")
    expect other.is_visible("Tee (S) has sold out. Take it out to go on.")
    see_order(ann, phone)
  })
}

test "an order is told of in the shop and the bag until it's seen, and takes only its own goods"
    with test_tabs {
  play(() => {
    (_, ann) = (open_both_stocked(), joined("ann"))
    phone = open_bag_of_one_tee(ann, "M")
    phone.click("One more Tee (M)")
    outages.start_losing(phone, :all_replies)
    phone.click("Reserve it")
    wait(1m)
    phone.click("One more Tee (M)")
    phone.close()

    later = ann.open_tab("/orders")
    later.set_network(:ok)
    later.reload()
    tag = ann.send(Server.my_orders.list())[0].tag
    for screen in ["Shop", "Bag (1)"] {
      later.click(screen)
      later.reload()
      expect later.texts(css(".alert.success"))
        == ["Your order of 2 × Tee (M) went through. See order {tag}"]
    }

    see_order(ann, later)
    later.click("Bag (1)")
    expect later.count(css(".alert.success")) == 0
    later.click("Reserve it")
    expect orders_of(ann) == ["2 × Tee (M)", "1 × Tee (M)"]
  })
}

test "of several requests for one bag just one is ordered, and only its fan can find it" {
  play(() => {
    (venue, ann, bo) = (open_both_stocked(), joined("ann"), joined("bo"))
    call = reserving(ann, 102, [(venue.large, 1)], bag_id: "a bag")
    simulate(only: [], () => {
      expect tasks.map_index(3, _ => ann.post_call(call)).count(it => it.status() == 200) == 1
    })

    id = ann.send(Server.my_orders.list())[0].id
    ann.send(Server.orders.cancel(id))
    kill()
    start([])
    expect ann.send(reserving(ann, 102, [(venue.small, 1)], bag_id: "a bag")) fails e
      and e.message == "Your earlier try was saved, so nothing more was ordered."
    expect ann.send(Server.my_orders.from_bag("a bag"))?.id == id
    expect ann.send(Server.my_orders.from_bag("another bag")) is none
    expect bo.send(Server.my_orders.from_bag("a bag")) is none
    expect bo.send(call) != id and venue.free() == [5, 3, 19]
  })
}

type Comeback = same_page | reload | closed_tab | second_tab

test "however a try goes astray and the fan comes back, their bag is ordered once" with test_tabs {
  set_time_limit(5m)
  play(() => {
    (venue, ann) = (open_both_stocked(), joined("ann"))
    first = open_bag_of_one_tee(ann, "L")
    var phone = copy first
    match each("its reply", "all replies", "its request", "late request") {
      "its reply" => outages.start_losing(phone, :its_reply)
      "all replies" => outages.start_losing(phone, :all_replies)
      "its request" => outages.start_losing(phone, :its_request)
      else => phone.set_network(:late_request(2m))
    }

    phone.click("Reserve it")
    wait(each(1s, 1m))  // The page is still trying after the first.
    phone.set_network(:ok)
    has_seen_it = is_at_order(first)  // A late request is overtaken by the page's next try.
    comeback = Comeback.all[each(0..Comeback.all.size)]
    match comeback {
      :same_page => wait(30s)
      :reload => phone.reload()
      :closed_tab => {
        phone.close()
        phone = ann.open_tab("/bag")
      }
      :second_tab => phone = ann.open_tab("/bag")
    }

    for _ in 0..2 {
      if phone.is_visible("Reserve it") { phone.click("Reserve it") }
      wait(1s)
    }

    wait(2m)
    expect orders_of(ann) == ["1 × Tee (L)"] and venue.free() == [5, 3, 19]
    expect phone.is_visible("Bag")
    if has_seen_it or is_at_order(phone) or (comeback is :second_tab and is_at_order(first)) {
      return
    }

    see_order(ann, phone)
  })
}

test "a split order whose reply is lost empties the bag, and is led to after a reload"
    with test_tabs {
  play(() => {
    (_, ann) = (open_both_stocked(), joined("ann"))
    phone = open_bag_of_one_tee(ann, "M")
    for _ in 0..3 { phone.click("One more Tee (M)") }
    press_in_outage(phone, "Reserve it")
    phone.reload()
    wait(1s)
    expect phone.is_visible("Your bag is empty.")
    see_order(ann, phone)
    expect phone.texts(css(".ticket h3")) == ["A", "B"]
    expect orders_of(ann) == ["3 × Tee (M), 1 × Tee (M)"]
  })
}

test "the next fan on a phone isn't told of the last one's order, and can order the same"
    with test_tabs {
  play(() => {
    (venue, ann, bo) = (open_both_stocked(), joined("ann"), joined("bo"))
    phone = open_bag_of_one_tee(ann, "L")
    press_in_outage(phone, "Reserve it")
    for button in ["Your account", "Sign out"] { phone.click(button) }
    sign_in_by_form(phone, "bo", "a-password")
    phone.click("Bag")
    expect phone.is_visible("Your bag is empty.") and phone.count(css(".alert.success")) == 0

    fill_bag(phone, "L")
    phone.click("Reserve it")
    expect is_at_order(phone) and orders_of(bo) == ["1 × Tee (L)"] and venue.free() == [5, 3, 18]
  })
}

// ## New codes

fn lock(worker: TestClient, part: MyPickup) {
  for _ in 0..5 {
    _ = worker.send(Server.counter.hand_over(part.id, wrong_code(part), :cash))
  }
}

test "a code that's locked again after a lost reply is renewed again" with test_tabs {
  play(() => {
    (venue, ann) = (open_both_stocked(), joined("ann"))
    id = order(ann, 102, [(venue.large, 1)])
    first = pickups_of(ann, id)[0]
    venue.eve.send(Server.counter.set_aside(first.id))
    lock(venue.eve, first)
    phone = ann.open_tab("/orders/{id}")
    press_in_outage(phone, "Get a new code")
    second = pickups_of(ann, id)[0]
    expect not second.is_locked

    lock(venue.eve, second)
    expect becomes_true(15s, () => phone.is_visible("Get a new code"))
    phone.click("Get a new code")
    shown = phone.texts(css(".code strong"))[0]
    expect shown != second.code
    expect venue.eve.send(Server.counter.hand_over(first.id, shown, :cash)) is :collected
  })
}
