import calls { ExportCall }
import tasks
import server/scenarios { TestClient, kill, start, wait }
import ../share/goods { Sku }
import ./account { joined }
import ./main { play }
import ./planning { request_from }
import ./products { edit_product }
import ./small_stadium { open_venue }
import ./stands { edit_stand }
import ./stock { set_count }
import ./shop
import ../share/ring

with scenarios

// Gets a plan as the bag would, and returns the call that reserves it.
pub fn reserving(
  fan: TestClient,
  seat: Int,
  wanted: [(Sku, Int)],
  bag_id: Text? = none,
) -> ExportCall<Text> {
  request = request_from(seat, wanted)
  match fan.send(Server.planning.quote(request)).outcome {
    :planned(found) => Server.orders.place(request, Seen.of(found), bag_id)
    :refused(reason) => fail calls.invalid(reason)
  }
}

pub fn order(fan: TestClient, seat: Int, wanted: [(Sku, Int)]) -> Text {
  fan.send(reserving(fan, seat, wanted))
}

// How many the shop says are left, at all the stands together.
pub fn left_in_shop(fan: TestClient, sku: Sku) -> Int {
  listed = fan.send(Server.shop.catalog()).products.filter(it => it.id == sku.product_id)
  listed[0].offers.filter(it => it.size == sku.size)[0].left
}

test "goods that are held for one fan aren't offered to another" {
  play(() => {
    (venue, ann, bo) = (open_venue(), joined("ann"), joined("bo"))
    _ = order(ann, 103, [(venue.jersey_m, 2), (venue.mug, 1)])
    expect left_in_shop(bo, venue.jersey_m) == 1
    expect planning.answer(bo, 103, [(venue.jersey_m, 1)]) == "East: 1 Jersey (M)"
    expect order(bo, 103, [(venue.mug, 1)]) fails e and e.message.contains("Mug has sold out")
  })
}

test "nothing is ordered if the stand or the price isn't the one that the fan saw" {
  play(() => {
    (venue, ann, bo) = (open_venue(), joined("ann"), joined("bo"))
    stale = reserving(ann, 130, [(venue.cap, 1)])
    match each("taken", "closed", "dearer") {
      "taken" => _ = order(bo, 130, [(venue.cap, 2)])
      "closed" => edit_stand(venue.manager, venue.west, it => { it.is_open = false })
      else => edit_product(venue.manager, venue.cap.product_id, it => { it.price = 30 })
    }

    before = left_in_shop(ann, venue.cap)
    expect ann.send(stale) fails e and e.message.contains("have just changed")
    expect left_in_shop(ann, venue.cap) == before
  })
}

test "five fans race for two caps at one stand, and exactly two get them" {
  play(() => {
    venue = open_venue()
    fans = ["ann", "bo", "cy", "di", "ed"].map(name => joined(name))
    call = reserving(fans[0], 130, [(venue.cap, 1)])
    simulate(only: [], () => {
      replies = tasks.map_index(fans.size, i => fans[i].post_call(call))
      expect replies.count(reply => reply.status() == 200) == 2
      expect left_in_shop(fans[0], venue.cap) == 4
    })
  })
}

test "a split order is saved whole and once, even if the server crashes or its disk fails" {
  play(() => {
    (venue, ann) = (open_venue(), joined("ann"))
    call = reserving(ann, 102, [(venue.jersey_m, 1), (venue.mug, 1)])
    same_call = ann.with_header("idempotency-key", "first-order")
    _ = simulate(() => same_call.post_call(call))
    _ = same_call.send(call)
    expect left_in_shop(ann, venue.jersey_m) == 2 and left_in_shop(ann, venue.mug) == 0
  })
}

test "a fan can have three orders open, and a split one counts once" {
  play(() => {
    (venue, ann) = (open_venue(), joined("ann"))
    _ = order(ann, 102, [(venue.jersey_m, 1), (venue.mug, 1)])
    for _ in 0..2 { _ = order(ann, 110, [(venue.cap, 1)]) }
    expect order(ann, 110, [(venue.cap, 1)]) fails e and e.message.contains("You have 3 orders")
    _ = order(joined("bo"), 110, [(venue.cap, 1)])
  })
}

test "a fan can order 50 times in any 24 hours, even if each order is split and canceled" {
  play(() => {
    (venue, ann) = (open_venue(), joined("ann"))
    split = reserving(ann, 102, [(venue.jersey_m, 1), (venue.mug, 1)])
    ann.send(Server.orders.cancel(ann.send(split)))
    wait(1h)
    for _ in 1..50 { ann.send(Server.orders.cancel(ann.send(split))) }
    kill()
    wait(22h)
    start([])
    expect ann.send(split) fails e and e.message.contains("50 orders in the last 24 hours")
    _ = order(joined("bo"), 110, [(venue.cap, 1)])

    wait(90m)
    ann.send(Server.orders.cancel(ann.send(split)))
    expect ann.send(split) fails e and e.message.contains("50 orders in the last 24 hours")
  })
}

test "a manager can't take away goods that are held, or move the stand that has them" {
  play(() => {
    venue = open_venue()
    manager = venue.manager
    _ = order(joined("ann"), 110, [(venue.cap, 2)])
    expect set_count(manager, venue.east, venue.cap, 1) fails e
      and e.message == "Fans are waiting for 2 of Cap. To count fewer, cancel their pickups first."
    set_count(manager, venue.east, venue.cap, 2)

    expect edit_stand(manager, venue.east, it => { it.section = 111 }) fails e
      and e.message.contains("Fans are on their way")
    edit_stand(manager, venue.north, it => { it.section = 104 })
    removing = Server.stands.remove(Seen.of(manager.send(Server.stands.one(venue.east))))
    expect manager.send(removing) fails e and e.message.contains("Close it instead")
    renumbering = Server.stands.renumber(calls.Edit.of(ring.Ring {}, ring.Ring { last: 140 }))
    expect manager.send(renumbering) fails e and e.message.contains("East has open pickups")
  })
}

test "a stand can't be removed even once its pickups are finished" {
  play(() => {
    (venue, ann) = (open_venue(), joined("ann"))
    ann.send(Server.orders.cancel(order(ann, 110, [(venue.cap, 1)])))
    removing = Server.stands.remove(Seen.of(venue.manager.send(Server.stands.one(venue.east))))
    expect venue.manager.send(removing) fails e and e.message.contains("Close it instead")
  })
}

test "two codes have four digits, and differ even if the same number is drawn for both" {
  number = each(0, 41, 9_998)
  drawn = two_codes(number, number)
  expect drawn.first.digits == number.zero_pad(4)
    and drawn.second.digits == (number + 1).zero_pad(4)
  expect two_codes(9_999, 0).second.digits == "0000"
}

// The rules only compare codes, so they'd all hold even if every fan had the same one.
test "codes are spread over all 10,000, so that five guesses seldom find one" {
  drawn = List.filled_by(5_000, _ => random_codes())
  for codes in [drawn.map(it => it.first.digits), drawn.map(it => it.second.digits)] {
    // Fair draws give about 3,935 different ones, give or take 25.
    expect 3_750 < Set.of(codes).size < 4_120
  }
}
