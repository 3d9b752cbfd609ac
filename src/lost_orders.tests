// A fan whose reply is lost is told of their order, and never makes a second by accident.
import test_tabs { BrowserTab, css }
import server/scenarios { TestClient, wait }
import ./account { joined }
import ./main { play }
import ./moves { open_for_moves }
import ./my_orders
import ./outages { Loss, press_in_outage }
import ./stock { set_count }
import ../share/plan

with scenarios

fn fill_bag(phone: BrowserTab, size: Str) {
  for button in ["Shop", "Tee in {size}", "Add Tee", "Find my stand"] { phone.click(button) }
  phone.type("Your section", "102")
}

fn open_bag(fan: TestClient, size: Str) -> BrowserTab {
  phone = fan.open_tab("/")
  fill_bag(phone, size)
  phone
}

// What each of a fan's orders has, oldest first.
fn orders_of(fan: TestClient) -> List<Text> {
  listed = fan.send(Server.my_orders.list()).reversed()
  listed.map(order => plan.summary(order.pickups.flat_map(it => it.stop.lines)))
}

// Follows the link to the fan's latest order, which the page has to be showing.
fn see_order(fan: TestClient, phone: BrowserTab) {
  latest = fan.send(Server.my_orders.list())[0]
  phone.click("See order {latest.tag}")
  expect phone.address() == "/orders/{latest.id}"
}

test "after a lost reply and a reload, a fan is led to their order, and can order again"
    with test_tabs {
  play(() => {
    (venue, ann) = (open_for_moves(), joined("ann"))
    phone = open_bag(ann, "L")
    press_in_outage(phone, "Reserve it")
    phone.reload()
    if phone.is_visible("Reserve it") { phone.click("Reserve it") }
    expect venue.free() == [5, 3, 19]
    see_order(ann, phone)

    fill_bag(phone, "L")
    expect not phone.screen().contains("See order")
    phone.click("Reserve it")
    expect venue.free() == [5, 3, 18] and orders_of(ann).size == 2
  })
}

test "a fan whose request never arrived can reserve after a reload" with test_tabs {
  play(() => {
    (venue, ann) = (open_for_moves(), joined("ann"))
    phone = open_bag(ann, "L")
    press_in_outage(phone, "Reserve it", :its_request)
    phone.reload()
    phone.click("Reserve it")
    expect venue.free() == [5, 3, 19] and phone.address().starts_with("/orders/")
  })
}

test "a fan who took the last one is told of their order, and another that it's sold out"
    with test_tabs {
  play(() => {
    (venue, ann) = (open_for_moves(), joined("ann"))
    set_count(venue.manager, venue.a, venue.small, 1)
    (phone, other) = (open_bag(ann, "S"), open_bag(joined("bo"), "S"))
    press_in_outage(phone, "Reserve it")
    expect not phone.screen().contains("sold out")
    expect other.is_visible("Tee (S) has sold out. Take it out to go on.")
    see_order(ann, phone)
  })
}

type Comeback = same_page | reload | closed_tab | second_tab

test "however a try goes astray and the fan comes back, their bag is ordered once" with test_tabs {
  set_time_limit(5m)
  play(() => {
    (venue, ann) = (open_for_moves(), joined("ann"))
    var phone = open_bag(ann, "L")
    match each("its reply", "all replies", "its request", "late request") {
      "its reply" => outages.start_losing(phone, :its_reply)
      "all replies" => outages.start_losing(phone, :all_replies)
      "its request" => outages.start_losing(phone, :its_request)
      else => phone.set_network(:late_request(2m))
    }

    phone.click("Reserve it")
    wait(each(1s, 1m))  // The page is still trying after the first.
    phone.set_network(:ok)
    match Comeback.all[each(0..Comeback.all.size)] {
      :same_page => wait(30s)
      :reload => phone.reload()
      :closed_tab => {
        phone.close()
        phone = ann.open_tab("/bag")
      }
      :second_tab => phone = ann.open_tab("/bag")
    }

    for _ in 0..2 {
      if phone.is_visible("Reserve it") { phone.click("Reserve it") }
      wait(1s)
    }

    wait(2m)
    expect orders_of(ann) == ["1 × Tee (L)"] and venue.free() == [5, 3, 19]
    expect phone.is_visible("Bag")
    if not phone.address().starts_with("/orders/") { see_order(ann, phone) }
  })
}
