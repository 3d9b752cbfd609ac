import calls { ExportCall }
import extra/data_table { Query }
import server/access_test { Customer }
import server/scenarios { TestClient, anonymous }
import server/two_worlds
import ../share/goods { ItemSize, Sku }
import ./account { joined, signed_in }
import ./main { play }
import ./orders { order }
import ./people { invited }
import ./products
import ./stock
import ./stands
import ./shop
import ./counter
import ./sample
import ./moves
import ./my_orders
import ./till
import ./sales

// This fails if a user can see or change what's another's, or use what's only for managers. It
// finds each export by itself.
test "each route keeps users apart" with scenarios {
  set_time_limit(5m)
  access_test.run(play_with_stock, set_up_users, [
    :shared("/_calls/account/join"),
    :shared("/_calls/reset/*"),
    :shared("/_calls/shop/*"),  // Every fan sees the same goods.
    :shared("/_calls/planning/quote"),
  ])
}

// The test above lets a `:shared` route send anything. This one plays a scene twice, changing only
// a secret, and fails if any route then sends an outsider something different.
test "only a manager can tell what a member's email address is" with scenarios {
  set_time_limit(5m)
  two_worlds.run(play_with_stock, worlds => {
    (admin, (bo, _)) = (signed_in("admin"), invited("bo"))
    _ = worlds.secretly_either(
      owner: admin,
      outsiders: [bo, anonymous()],
      () => admin.post_call(Server.people.invite("Ann", "ann@example.com", :member)),
      () => admin.post_call(Server.people.invite("Ann", "amy@example.com", :member)),
    )

    ann_id = admin.send(Server.people.list(Query { search: "Ann" })).rows[0].id
    (placing, part) =
      (orders.reserving(bo, 101, [(only_item(bo), 1)]), counter.order_one(bo, 101, only_item(bo)))
    selling = selling_at_north(admin)
    for outsider in [bo, anonymous()] {
      _ = outsider.post_call(selling)
      _ = outsider.post_call(moving_south(admin))
      _ = outsider.post_call(Server.people.withdraw(ann_id))
      _ = outsider.post_call(Server.sample.load())
      _ = outsider.post_call(placing)
      _ = outsider.post_call(Server.counter.hand_over(part.id, counter.code_of(part), :cash))
    }
  })
}

// two_worlds would give hand_over the code from Ann's own screen, which is meant to work. So that's
// left out, and the outsiders try a wrong one here. privacy.stet proves that no wrong one tells.
test "only the fan can tell what their code is" with scenarios {
  set_time_limit(5m)
  two_worlds.run(
    play_with_stock,
    worlds => {
      (manager, ann) = (signed_in("admin"), joined("ann"))
      ned = people.worker_at(north_id(manager), "ned")
      part = counter.order_one(ann, 101, only_item(ann))
      ned.send(Server.counter.set_aside(part.id))
      renewing = Server.orders.renew_code(part.id)
      (bo, _) = invited("bo")
      _ = worlds.secretly(owner: ann, outsiders: [ned, manager, bo], () => ann.post_call(renewing))

      manager.send(Server.people.invite("Cy", "cy@example.com", :member))
      waiting = counter.order_one(ann, 101, only_item(ann))
      withdrawing = Server.people.withdraw(people.id_of(manager, "cy"))
      for outsider in [ned, manager, bo] {
        _ = outsider.post_call(withdrawing)
        _ = outsider.post_call(moving_south(manager))
        _ = outsider.post_call(Server.counter.cancel_unprepared(waiting.id))
        _ = outsider.post_call(Server.sample.load())
        _ = outsider.post_call(Server.counter.hand_over(part.id, counter.wrong_code(part), :cash))
      }
    },
    except: ["POST /_calls/counter/hand_over"],
  )
}

// The stock is the same in both worlds, since anyone can see that goods are held.
test "a fan can't tell where another fan sits" with scenarios {
  set_time_limit(5m)
  two_worlds.run(play_with_stock, worlds => {
    (ann, (bo, _)) = (joined("ann"), invited("bo"))
    wanted = [(only_item(ann), 1)]
    (near, far) = (orders.reserving(ann, 101, wanted), orders.reserving(ann, 105, wanted))
    _ = worlds.secretly_either(
      owner: ann,
      outsiders: [bo],
      () => ann.post_call(near),
      () => ann.post_call(far),
    )

    theirs = ann.send(Server.my_orders.list())[0]
    part = theirs.pickups[0]
    _ = bo.post_call(near)
    _ = bo.post_call(selling_at_north(signed_in("admin")))
    _ = bo.post_call(Server.orders.cancel(theirs.id))
    _ = bo.post_call(Server.orders.renew_code(part.id))
    _ = bo.post_call(Server.counter.hand_over(part.id, counter.code_of(part), :cash))
  })
}

test "another stand's worker can't tell how a fan's pickup is going" with scenarios {
  set_time_limit(5m)
  two_worlds.run(play_with_stock, worlds => {
    (manager, ann) = (signed_in("admin"), joined("ann"))
    ned = people.worker_at(north_id(manager), "ned")
    sue = people.worker_at(manager.send(Server.stands.list())[1].id, "sue")
    part = counter.order_one(ann, 101, only_item(ann))
    setting_aside = Server.counter.set_aside(part.id)
    _ = worlds.secretly(
      owner: ned,
      outsiders: [sue, anonymous()],
      () => ned.post_call(setting_aside),
    )
    _ = sue.post_call(till.selling(sue, [(only_item(sue), 1)]))
    _ = sue.post_call(Server.counter.hand_over(part.id, counter.code_of(part), :cash))
  })
}

// The stock is the same in both worlds, since anyone can see how many are free.
test "only its stand and a manager can tell how a sale was paid for" with scenarios {
  set_time_limit(5m)
  two_worlds.run(play_with_stock, worlds => {
    (manager, (ann, _)) = (signed_in("admin"), invited("ann"))
    ned = people.worker_at(north_id(manager), "ned")
    sue = people.worker_at(manager.send(Server.stands.list())[1].id, "sue")
    wanted = [(only_item(ann), 1)]
    (by_cash, by_card) = (till.selling(ned, wanted, :cash), till.selling(ned, wanted, :card))
    _ = worlds.secretly_either(
      owner: ned,
      outsiders: [sue, ann, anonymous()],
      () => ned.post_call(by_cash),
      () => ned.post_call(by_card),
    )

    (voiding, part) = (
      Server.sales.void(ned.send(Server.sales.recent())[0].id),
      counter.order_one(ann, 117, only_item(ann)),
    )
    for outsider in [sue, ann] {
      _ = outsider.post_call(voiding)
      _ = outsider.post_call(by_cash)
      _ = outsider.post_call(Server.counter.hand_over(part.id, counter.code_of(part), :cash))
    }
  })
}

fn north_id(manager: TestClient) -> Text { manager.send(Server.stands.list())[0].id }

fn selling_at_north(manager: TestClient) -> ExportCall<Text> {
  till.selling(people.worker_at(north_id(manager), "vic"), [(only_item(manager), 1)])
}

fn moving_south(manager: TestClient) -> ExportCall<Text> {
  listed = manager.send(Server.stands.list())
  moves.moving(1, only_item(manager), listed[0].id, listed[1].id)
}

fn only_item(fan: TestClient) -> Sku {
  Sku { product_id: fan.send(Server.shop.catalog()).products[0].id, size: :one_size }
}

// Starts a server on which North and South have plenty of caps.
fn play_with_stock(scene: fn()) {
  play(() => {
    manager = signed_in("admin")
    cap = Sku { product_id: products.add_product(manager, "Cap", 25, [:one_size]), size: :one_size }
    stock.set_count(manager, stands.add_stand(manager, "North", 101), cap, 500)
    stock.set_count(manager, stands.add_stand(manager, "South", 117), cap, 500)
    scene()
  })
}

// A route that's added later is refused too, unless it's listed after `except`.
const only_for_managers = """
  /_calls/* except /_calls/account/* /_calls/reset/* /_calls/session /_calls/sign_out
  /_calls/shop/* /_calls/planning/* /_calls/orders/* /_calls/my_orders/* /_calls/counter/*
  /_calls/till/* /_calls/sales/recent /_calls/sales/void
  """

// Returns a worker at North, who has served the fan once, made two sales and voided one.
fn staffed_stand(manager: TestClient, fan: TestClient, name: Str, cap: Sku) -> TestClient {
  worker = people.worker_at(north_id(manager), name)

  // The access test needs a count that it can send again, which one that clears a report isn't.
  stock.set_count(manager, north_id(manager), cap, 500)
  counter.serve(worker, counter.order_one(fan, 101, cap))
  _ = worker.send(Server.sales.void(till.sell_to_walk_up(worker, [(cap, 1)])))
  _ = till.sell_to_walk_up(worker, [(cap, 1)])
  worker.send(Server.counter.cancel_missing(counter.order_one(fan, 101, cap).id, cap))
  stock.set_count(manager, north_id(manager), cap, 500, is_confirmed: true)
  worker
}

// The access test tries each size, and learns from these calls how to make one work.
fn order_every_size(manager: TestClient, fan: TestClient, worker: TestClient, name: Str) {
  product_id = products.add_product(manager, "Tee for {name}", 20, ItemSize.all)
  for size in ItemSize.all {
    sku = Sku { product_id, size }
    stock.set_count(manager, north_id(manager), sku, 500)
    worker.send(Server.counter.cancel_missing(counter.order_one(fan, 101, sku).id, sku))
    stock.set_count(manager, north_id(manager), sku, 500, is_confirmed: true)
  }
}

// This is called for each of two users, on one server.
fn set_up_users(name: Str) -> Customer {
  (user, signed_out, admin) = (joined(name), joined("old-{name}"), signed_in("admin"))
  expect signed_out.post("/_calls/sign_out", "").status() == 204
  (leaver, leaver_id) = invited("left-{name}", :manager)
  cap = only_item(user)
  _ = order(user, 101, [(cap, 1)])
  clerk = staffed_stand(admin, user, "clerk-{name}", cap)
  order_every_size(admin, user, clerk, name)
  Customer {
    people: [user],
    staff: [copy admin, copy clerk],  // They may see a fan's pickups.
    staff_only: [
      "/_calls/all_pickups/*", "/_calls/counter/*", "/_calls/overview/*", "/_calls/people/*",
      "/_calls/products/*", "/_calls/sample/*", "/_calls/stands/*", "/_calls/stock/*",
      "/_calls/till/*", "/_calls/sales/*", "/_calls/moves/*",
    ],
    refused: [(signed_out, "/_calls/account/me"), (clerk, only_for_managers)],
    leavers: [(leaver, admin.new_call(Server.people.set_disabled(leaver_id, true)))],
  }
}
