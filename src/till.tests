import calls { ExportCall }
import json
import tasks
import server/scenarios { TestClient, kill, start }
import ./account { joined }
import ./counter { code_of, order_one }
import ./main { play }
import ./orders { order, reserving }
import ./people { id_of, worker_at }
import ./planning { answer }
import ./products { add_product, edit_product }
import ./stands { edit_stand }
import ./stock { on_hand, report_missing, set_count }
import ./two_stands { TwoStands, open_two_stands }

with scenarios

// Picks these goods as the till would, at the prices that it shows now.
pub fn basket_of(worker: TestClient, wanted: [(Sku, Int)]) -> Basket {
  till = worker.send(Server.till.goods_on_sale())
  lines = wanted.map(((sku, quantity)) => {
    TillProduct { name, kind, color, price, .. } =
      till.products.first_where(it => it.id == sku.product_id) else panic("it isn't on sale")
    Line { sku, name, kind, color, price, quantity }
  })

  Basket { stand_id: till.stand_id, lines }
}

pub fn selling(
  worker: TestClient,
  wanted: [(Sku, Int)],
  payment: Payment = :cash,
) -> ExportCall<Text> {
  Server.till.sell(Seen.of(basket_of(worker, wanted)), payment)
}

pub fn sell_to_walk_up(worker: TestClient, wanted: [(Sku, Int)], payment: Payment = :cash) -> Text {
  worker.send(selling(worker, wanted, payment))
}

// How many of each size of each product a worker's till says are free.
pub fn free_at_till(worker: TestClient) -> List<Int> {
  worker.send(Server.till.goods_on_sale()).products.flat_map(it => it.sizes.map(size => size.free))
}

test "a sale lowers its own stand's counts at once, and for good" {
  play(() => {
    (venue, ann) = (open_two_stands(), joined("ann"))
    cap = venue.add_caps()
    set_count(venue.manager, venue.b, venue.medium, 2)
    _ = sell_to_walk_up(venue.eve, [(venue.medium, 2), (cap, 1)], :card)
    for _ in 0..2 {
      expect venue.counts() == [5, 1, 20] and on_hand(venue.manager, venue.a, cap) == 3
      expect free_at_till(venue.eve) == [5, 1, 20, 3] and free_at_till(venue.sue) == [0, 2, 0, 0]
      expect venue.takings() == "cash 0.00, card 68.00, walk-up 68.00, collected 0"
      expect answer(ann, 102, [(venue.medium, 2)]) == "B: 2 Tee (M)"
      kill()
      start([])
    }
  })
}

test "only a stand's own workers sell there" {
  play(() => {
    venue = open_two_stands()
    set_count(venue.manager, venue.b, venue.medium, 2)
    at_a = selling(venue.eve, [(venue.medium, 1)])
    for other in [joined("ann"), venue.manager] {
      expect other.send(at_a) fails e and e.kind is :forbidden
      expect other.send(Server.till.goods_on_sale()) fails e and e.kind is :forbidden
    }

    venue.manager.send(Server.people.post(id_of(venue.manager, "eve"), venue.b))
    for other in [venue.sue, venue.eve] {
      expect other.send(at_a) fails e and e.message == terms_changed
    }

    expect venue.counts() == [5, 3, 20] and free_at_till(venue.sue) == [0, 2, 0]
  })
}

test "goods that are held for a fan aren't sold, whether or not they're set aside" {
  play(() => {
    (venue, ann) = (open_two_stands(), joined("ann"))
    (eve, tees) = (venue.eve, order_one(ann, 102, venue.medium, 2))
    is_set_aside = each(true, false)
    if is_set_aside { eve.send(Server.counter.set_aside(tees.id)) }
    expect free_at_till(eve) == [5, 1, 20]
    expect sell_to_walk_up(eve, [(venue.medium, 2), (venue.large, 1)]) fails e
      and e.message == "Tee (M) is short, with 1 free here."
    expect sell_to_walk_up(eve, [(venue.small, 6), (venue.large, 1), (venue.medium, 2)]) fails e
      and e.message == "Tee (S) is short, with 5 free here. Tee (M) is short, with 1 free here."
    expect venue.counts() == [5, 3, 20]
    _ = sell_to_walk_up(eve, [(venue.medium, 1)])
    expect venue.counts() == [5, 2, 20] and free_at_till(eve) == [5, 0, 20]

    if not is_set_aside { eve.send(Server.counter.set_aside(tees.id)) }
    expect eve.send(Server.counter.hand_over(tees.id, code_of(tees), :card)) is :collected
    expect venue.counts() == [5, 0, 20]
    expect venue.takings() == "cash 20.00, card 40.00, walk-up 20.00, collected 1"
  })
}

test "a sale is refused, and says why, if anything has changed since its goods were picked" {
  play(() => {
    venue = open_two_stands()
    (manager, cap) = (venue.manager, venue.add_caps())
    stale = selling(venue.eve, [(venue.large, 1), (venue.small, 1), (cap, 1)])
    change = each("price", "missing", "off sale", "closed")
    match change {
      "price" => edit_product(manager, venue.large.product_id, it => { it.price = 25 })
      "missing" => report_missing(venue, "ann", venue.small)
      "off sale" => edit_product(manager, cap.product_id, it => { it.is_on_sale = false })
      else => edit_stand(manager, venue.a, it => { it.is_open = false })
    }

    expect venue.eve.send(stale) fails e
      and e.kind is :invalid
      and e.message == match change {
        "price" => terms_changed
        "missing" => "Tee (S) is waiting for a recount."
        "off sale" => "Cap is no longer on sale."
        else => "This stand is closed, so it can't sell anything."
      }

    expect venue.counts() == [5, 3, 20] and on_hand(manager, venue.a, cap) == 4
  })
}

test "a sale has 1 to 12 different items, and 1 to 10 of each" {
  play(() => {
    venue = open_two_stands()
    (eve, large) = (venue.eve, venue.large)
    expect sell_to_walk_up(eve, []) fails e and e.message == "Pick something to sell first."
    expect sell_to_walk_up(eve, [(large, 10), (large, 1)]) fails e and e.message.contains("twice")
    for (quantity, status) in [(0, 400), (11, 400), (10, 200)] {
      expect eve.post("/_calls/till/sell", forged_sale(venue, quantity)).status() == status
    }

    pins = List.filled_by(13, n => {
      sku = Sku { product_id: add_product(venue.manager, "Pin {n}", 5, [:m]), size: :m }
      set_count(venue.manager, venue.a, sku, 10)
      (sku, 10)
    })

    expect sell_to_walk_up(eve, pins) fails e and e.message.contains("up to 12 different items")
    _ = sell_to_walk_up(eve, pins[..12])
    expect free_at_till(eve) == [5, 3, 10] + List.filled(12, 0) + [10]
  })
}

// A call's own types wouldn't let it have such a quantity of L.
fn forged_sale(venue: TwoStands, quantity: Int) -> Text {
  line = json.encode(basket_of(venue.eve, [(venue.large, 1)]).lines[0])
  lines = line.replace(`"quantity":1`, "\"quantity\":{quantity}")
  "\{\"payment\":\"cash\",\"seen\":\{\"stand_id\":\"{venue.a}\",\"lines\":[{lines}]}}"
}

test "sales don't count toward a worker's own limits on orders" {
  play(() => {
    venue = open_two_stands()
    set_count(venue.manager, venue.a, venue.large, 200)
    one_large = selling(venue.eve, [(venue.large, 1)])
    for _ in 0..101 { _ = venue.eve.send(one_large) }
    for _ in 0..3 { _ = order(venue.eve, 102, [(venue.small, 1)]) }
    _ = venue.eve.send(one_large)
    expect venue.free() == [2, 3, 98]
  })
}

test "when three fans and two tills go for four caps at once, just four succeed" {
  play(() => {
    venue = open_two_stands()
    (cap, eli) = (venue.add_caps(), worker_at(venue.a, "eli"))
    people = [joined("ann"), joined("bo"), joined("cy"), venue.eve, eli]
    (reserve, sale) = (reserving(people[0], 102, [(cap, 1)]), selling(eli, [(cap, 1)]))
    simulate(only: [], () => {
      statuses =
        tasks.map_index(5, i => people[i].post_call(if i < 3 { reserve } else { sale }).status())
      expect statuses.sorted() == [200, 200, 200, 200, 400]
      row = venue.manager.send(Server.stock.everywhere()).rows[3]
      expect row.free == [0, 0] and row.on_hand == row.held
      expect row.held == statuses[..3].count(it => it == 200)
    })
  })
}
