import calls { ExportCall }
import tasks
import test_tabs { BrowserTab, css }
import server/scenarios { TestClient, becomes_true }
import ./account { joined }
import ./main { play }
import ./my_orders { MyPickup, pickups_of }
import ./orders { left_in_shop, order }
import ./people { id_of, worker_at }
import ./planning { answer }
import ./put_back { bags_to_put_back }
import ./small_stadium { open_venue }
import ./stands { edit_stand }
import ./stock { on_hand, set_count }
import ./two_stands { open_two_stands }
import ./overview

with scenarios

// Orders from one stand, and returns the pickup as its fan sees it.
pub fn order_one(fan: TestClient, seat: Int, sku: Sku, quantity: Int = 1) -> MyPickup {
  pickups_of(fan, order(fan, seat, [(sku, quantity)]))[0]
}

pub fn code_of(part: MyPickup) -> Digits { part.code else panic("it's finished") }

pub fn wrong_code(part: MyPickup) -> Digits {
  if part.code == "0000" { "0001" } else { "0000" }
}

fn handing_over(part: MyPickup, payment: Payment = :card) -> ExportCall<Handover> {
  Server.counter.hand_over(part.id, code_of(part), payment)
}

pub fn serve(worker: TestClient, part: MyPickup, payment: Payment = :card) {
  worker.send(Server.counter.set_aside(part.id))
  expect worker.send(handing_over(part, payment)) is :collected
}

pub fn wait_in_vain(worker: TestClient, part: MyPickup) {
  worker.send(Server.counter.set_aside(part.id))
  worker.send(Server.counter.cancel_no_show(part.id))
}

test "goods are set aside and then handed over, once, and only then leave the count" {
  play(() => {
    (venue, ann) = (open_venue(), joined("ann"))
    (eve, caps) = (worker_at(venue.east, "eve"), order_one(ann, 110, venue.cap, 2))
    expect eve.send(handing_over(caps)) fails e and e.message == "Set the goods aside first."
    eve.send(Server.counter.set_aside(caps.id))
    expect eve.send(Server.counter.set_aside(caps.id)) fails e and e.message.contains("already set")
    expect on_hand(venue.manager, venue.east, venue.cap) == 3 and left_in_shop(ann, venue.cap) == 4

    edit_stand(venue.manager, venue.east, it => { it.is_open = false })
    expect eve.send(handing_over(caps)) is :collected
    expect eve.send(handing_over(caps)) fails e and e.message.contains("already been collected")
    expect eve.send(Server.counter.cancel_no_show(caps.id)) fails e and e.kind is :invalid
    expect on_hand(venue.manager, venue.east, venue.cap) == 1
  })
}

test "only a stand's own workers see or touch its pickups" {
  play(() => {
    (venue, ann) = (open_venue(), joined("ann"))
    (eve, wes) = (worker_at(venue.east, "eve"), worker_at(venue.west, "wes"))
    cap = order_one(ann, 110, venue.cap)
    expect wes.send(Server.counter.board()).open.is_empty()
    expect eve.send(Server.counter.board()).open.map(it => it.fan_name) == ["ann"]

    venue.manager.send(Server.people.post(id_of(venue.manager, "eve"), venue.north))
    expect eve.send(Server.counter.board()).open.is_empty()
    for (other, kind) in [
      (wes, calls.CallErrorKind.not_found),
      (eve, calls.CallErrorKind.not_found),
      (ann, calls.CallErrorKind.forbidden),
      (venue.manager, calls.CallErrorKind.forbidden),
    ] {
      expect other.send(Server.counter.set_aside(cap.id)) fails e and e.kind == kind
      expect other.send(handing_over(cap)) fails e and e.kind == kind
      expect other.send(Server.counter.cancel_no_show(cap.id)) fails e and e.kind == kind
      expect other.send(Server.counter.cancel_unprepared(cap.id)) fails e and e.kind == kind
      expect other.send(Server.counter.cancel_missing(cap.id, venue.cap)) fails e and e.kind == kind
    }
  })
}

test "five wrong tries lock a code, until its fan gets a new one" {
  play(() => {
    (venue, ann) = (open_venue(), joined("ann"))
    (eve, order_id) = (worker_at(venue.east, "eve"), order(ann, 110, [(venue.cap, 1)]))
    cap = pickups_of(ann, order_id)[0]
    eve.send(Server.counter.set_aside(cap.id))
    for left in reverse 0..5 {
      expect eve.send(Server.counter.hand_over(cap.id, wrong_code(cap), :cash)) == :wrong_code(left)
    }

    expect eve.send(handing_over(cap)) fails e and e.message.contains("locked")
    expect eve.send(Server.orders.renew_code(cap.id)) fails e and e.kind is :not_found
    ann.send(Server.orders.renew_code(cap.id))
    expect eve.send(handing_over(cap)) == :wrong_code(4)
    expect eve.send(handing_over(pickups_of(ann, order_id)[0])) is :collected
  })
}

test "of eight guesses that are made at once, just five are answered" {
  play(() => {
    venue = open_venue()
    workers = [worker_at(venue.east, "eve"), worker_at(venue.east, "eli")]
    cap = order_one(joined("ann"), 110, venue.cap)
    workers[0].send(Server.counter.set_aside(cap.id))
    guessing = Server.counter.hand_over(cap.id, wrong_code(cap), :cash)
    simulate(only: [], () => {
      replies = tasks.map_index(8, i => workers[i % 2].post_call(guessing))
      expect replies.count(reply => reply.status() == 200) == 5
      expect workers[0].send(handing_over(cap)) fails e and e.message.contains("locked")
    })
  })
}

test "each half of a split order has its own code, and canceling leaves what was collected" {
  play(() => {
    (venue, ann) = (open_venue(), joined("ann"))
    (ned, id) =
      (worker_at(venue.north, "ned"), order(ann, 102, [(venue.jersey_m, 1), (venue.mug, 1)]))
    [jersey, mug] = pickups_of(ann, id) else panic("it's split")
    expect jersey.code != mug.code
    expect ned.send(Server.counter.board()).open.flat_map(it => it.lines) == jersey.stop.lines
    serve(ned, jersey, :cash)
    ann.send(Server.orders.cancel(id))
    expect pickups_of(ann, id).map(it => it.status) == [Status.collected(:cash), :canceled(:by_fan)]
    expect left_in_shop(ann, venue.jersey_m) == 2 and left_in_shop(ann, venue.mug) == 1
  })
}

test "when two workers hand over as the fan cancels, just one of the three succeeds" {
  play(() => {
    (venue, ann) = (open_venue(), joined("ann"))
    workers = [worker_at(venue.east, "eve"), worker_at(venue.east, "eli")]
    id = order(ann, 110, [(venue.cap, 1)])
    cap = pickups_of(ann, id)[0]
    workers[0].send(Server.counter.set_aside(cap.id))
    canceler = each(0..3)
    simulate(only: [], () => {
      replies = tasks.map_index(3, i => {
        if i == canceler {
          ann.post_call(Server.orders.cancel(id))
        } else {
          workers[i % 2].post_call(handing_over(cap))
        }
      })

      expect replies.count(reply => reply.status() == 200) == 1
      is_collected = pickups_of(ann, id)[0].status is :collected(_)
      expect is_collected == (replies[canceler].status() != 200)
      expect on_hand(venue.manager, venue.east, venue.cap) == if is_collected { 2 } else { 3 }
    })
  })
}

test "a handover counts once, even if the server crashes or its disk fails" {
  play(() => {
    venue = open_venue()
    (eve, cap) = (worker_at(venue.east, "eve"), order_one(joined("ann"), 110, venue.cap))
    eve.send(Server.counter.set_aside(cap.id))
    same_call = eve.with_header("idempotency-key", "handover")
    _ = simulate(() => same_call.post_call(handing_over(cap)))
    expect same_call.send(handing_over(cap)) is :collected
    expect on_hand(venue.manager, venue.east, venue.cap) == 2
  })
}

test "a no-show's goods go back on sale, but missing ones wait for a recount" {
  play(() => {
    (venue, ann) = (open_venue(), joined("ann"))
    eve = worker_at(venue.east, "eve")
    wait_in_vain(eve, order_one(ann, 110, venue.cap, 3))
    cap = order_one(ann, 110, venue.cap)
    expect eve.send(Server.counter.cancel_missing(cap.id, venue.mug)) fails e and e.kind is :invalid
    eve.send(Server.counter.cancel_missing(cap.id, venue.cap))
    expect answer(ann, 110, [(venue.cap, 1)]) == "South: 1 Cap"
    set_count(venue.manager, venue.east, venue.cap, 1)
    expect answer(ann, 110, [(venue.cap, 1)]) == "East: 1 Cap"
  })
}

test "a fan who was told to stay seated can't be told that nobody came" {
  play(() => {
    venue = open_two_stands()
    tees = order_one(joined("ann"), 101, venue.medium, 2)
    expect venue.eve.send(Server.counter.cancel_no_show(tees.id)) fails e and e.kind is :invalid
  })
}

test "no two bags at a busy stand have the same tag" {
  play(() => {
    venue = open_venue()
    set_count(venue.manager, venue.east, venue.cap, 300)
    for n in 0..100 {
      fan = joined("fan{n}")
      for _ in 0..3 { _ = order_one(fan, 110, venue.cap) }
    }

    open = worker_at(venue.east, "eve").send(Server.counter.board()).open
    expect Set.of(open.map(it => it.tag)).size == 300
  })
}

// ## Through the page

fn first_tag(worker: TestClient) -> Text { worker.send(Server.counter.board()).open[0].tag }

fn enter_code(tab: BrowserTab, code: Str) {
  tab.type("The fan's code", code)
  tab.click("Mark collected")
}

test "a worker serves a fan, whose screen keeps up" with test_tabs {
  play(() => {
    (venue, ann) = (open_venue(), joined("ann"))
    eve = worker_at(venue.east, "eve")
    desk = eve.open_tab("/counter")
    id = order(ann, 112, [(venue.jersey_m, 1), (venue.cap, 2)])
    (phone, part, tag) = (ann.open_tab("/orders/{id}"), pickups_of(ann, id)[0], first_tag(eve))
    expect becomes_true(15s, () => desk.is_visible("To set aside (1)"))
    expect desk.texts(css(".what")) == ["1 × Jersey (M)", "2 × Cap"]
      and phone.is_visible("Order {tag}")

    desk.click("Set aside {tag}")
    expect desk.texts(css(".lane h2")) == ["To set aside (0)", "Ready for the fan (1)"]
    expect becomes_true(15s, () => phone.is_visible("Ready"))
    expect desk.texts(css(".lane .primary")) == ["Hand over · $139.99"]
    desk.click("Hand over {tag}")
    expect desk.texts(css(".total .number")) == ["$139.99"]
    desk.click("Cash")
    enter_code(desk, "12")
    expect desk.is_visible("A code has four digits.")
    enter_code(desk, wrong_code(part))
    expect desk.is_visible("That's the wrong code. 4 tries left.")
    enter_code(desk, phone.texts(css(".code strong"))[0])
    expect desk.has_text(css(".finished"), "Paid by cash, $139.99")
      and desk.count(css(".handover")) == 0
    expect becomes_true(15s, () => phone.texts(css(".total span")) == ["Paid by cash", "$139.99"])
  })
}

test "a fan whose code is locked gets a new one" with test_tabs {
  play(() => {
    (venue, ann) = (open_venue(), joined("ann"))
    (eve, id) = (worker_at(venue.east, "eve"), order(ann, 110, [(venue.cap, 1)]))
    part = pickups_of(ann, id)[0]
    eve.send(Server.counter.set_aside(part.id))
    for _ in 0..5 {
      _ = eve.send(Server.counter.hand_over(part.id, wrong_code(part), :cash))
    }

    phone = ann.open_tab("/orders/{id}")
    expect phone.count(css(".code")) == 0
    phone.click("Get a new code")
    shown = phone.texts(css(".code strong"))[0]
    expect eve.send(Server.counter.hand_over(part.id, shown, :cash)) is :collected
  })
}

test "a worker is told if the fan cancels during a handover" with test_tabs {
  play(() => {
    (venue, ann) = (open_venue(), joined("ann"))
    (eve, id) = (worker_at(venue.east, "eve"), order(ann, 110, [(venue.cap, 1)]))
    (desk, part, tag) = (eve.open_tab("/counter"), pickups_of(ann, id)[0], first_tag(eve))
    desk.click("Set aside {tag}")
    desk.click("Hand over {tag}")
    ann.send(Server.orders.cancel(id))
    expect becomes_true(15s, () => desk.is_visible("This pickup is finished. The fan canceled."))
    desk.click("Card")
    enter_code(desk, code_of(part))
    expect desk.is_visible("Order {tag} has been canceled, so there's nothing to pay.")
  })
}

test "the board is oldest first, and can be searched" with test_tabs {
  play(() => {
    venue = open_venue()
    for name in ["zed", "ann"] { _ = order_one(joined(name), 110, venue.cap) }
    _ = order_one(joined("bo"), 130, venue.cap)
    desk = worker_at(venue.east, "eve").open_tab("/counter")
    expect desk.texts(css(".lane h3")) == ["zed", "ann"]
    desk.type("Find a pickup", "ANN")
    expect desk.texts(css(".lane h3")) == ["ann"]
  })
}

test "if one stand can't find its half, the fan is told and keeps the other" with test_tabs {
  play(() => {
    (venue, ann) = (open_venue(), joined("ann"))
    (ned, id) =
      (worker_at(venue.north, "ned"), order(ann, 102, [(venue.jersey_m, 1), (venue.mug, 1)]))
    desk = ned.open_tab("/counter")
    desk.click("Problem with {first_tag(ned)}")
    desk.click("Can't find Jersey (M)")
    desk.click("Cancel it")
    phone = ann.open_tab("/orders/{id}")
    expect phone.texts(css(".badge")) == ["Canceled", "Waiting"]
    expect phone.has_text(css("main"), "the stand couldn't find Jersey (M)")
    expect phone.is_visible("Section 130 · 4 sections from your seat, toward 101")
  })
}

test "before a pickup is set aside, its stand can say that it can't prepare it" with test_tabs {
  play(() => {
    (venue, ann) = (open_two_stands(), joined("ann"))
    id = order(ann, 101, [(venue.medium, 2)])
    desk = venue.eve.open_tab("/counter")
    desk.click("Problem with {first_tag(venue.eve)}")
    expect not desk.is_visible("Nobody came for it")
    desk.click("We can't prepare it")
    desk.click("Cancel it")

    expect ann.open_tab("/orders/{id}").is_visible("Sorry, the stand couldn't prepare this.")
    expect desk.has_text(css(".finished"), "The stand couldn't prepare it")
    expect venue.manager.open_tab("/manage/pickups").is_visible("The stand couldn't prepare it")
    expect venue.free() == [5, 3, 20] and bags_to_put_back(venue.eve).is_empty()
    expect venue.manager.send(Server.overview.today()).reports.all(it => it.to_recount.is_empty())
  })
}

test "once a pickup is set aside, its stand can say that nobody came instead" with test_tabs {
  play(() => {
    (venue, ann) = (open_two_stands(), joined("ann"))
    id = order(ann, 101, [(venue.medium, 2)])
    (eve, tees) = (venue.eve, pickups_of(ann, id)[0])
    eve.send(Server.counter.set_aside(tees.id))
    expect eve.send(Server.counter.cancel_unprepared(tees.id)) fails e and e.kind is :invalid
    expect pickups_of(ann, id)[0].status is :ready

    desk = eve.open_tab("/counter")
    desk.click("Problem with {first_tag(eve)}")
    expect not desk.is_visible("We can't prepare it")
    desk.click("Nobody came for it")
    desk.click("Cancel it")
    phone = ann.open_tab("/orders/{id}")
    expect phone.is_visible("The stand canceled this because nobody came for it.")
    expect bags_to_put_back(eve) == [tees.id]
  })
}

test "the board shows its own stand's latest finished pickups, newest first" with test_tabs {
  play(() => {
    (venue, ann) = (open_venue(), joined("ann"))
    eve = worker_at(venue.east, "eve")
    for _ in 0..12 { wait_in_vain(eve, order_one(ann, 110, venue.cap)) }

    serve(eve, order_one(ann, 110, venue.cap))
    ann.send(Server.orders.cancel(order(ann, 130, [(venue.mug, 1)])))
    badges = eve.open_tab("/counter").texts(css(".finished .badge"))
    expect badges.size == 12 and badges[0] == "Collected"
  })
}
