// Plays generated days on the real server and on a plain model, and compares them after each step.
// The model has no index, and adds up what's held from its list of tickets each time.
import calls { Seen }
import server/scenarios { TestClient, kill, start, wait }
import ../share/goods { Sku, Usd }
import ../share/plan { Line }
import ../share/ring { Ring }
import ../share/status { Payment, Status }
import ./account { joined }
import ./counter
import ./main { play }
import ./moves { moving }
import ./my_orders { MyPickup, pickups_of }
import ./people { worker_at }
import ./planning { Request }
import ./planning_model { Kiosk, bag_of, best_trips, trip_of }
import ./products { add_product, edit_product }
import ./stands { add_stand, edit_stand }
import ./stock { set_count }
import ./till { Basket }
import ./orders
import ./sales
import ./all_pickups
import ./overview

with scenarios

type Fan = Int where 0 <= it <= 1
type StandNumber = Int where 0 <= it <= 2
type Item = Int where 0 <= it <= 1
type Seat = Int where 101 <= it <= 132
type Amount = Int where 0 <= it <= 5
type Dollars = Int where 1 <= it <= 99
type Age = Int where 0 <= it <= 3  // 0 is the latest pickup or sale.
type Few = Int where 0 <= it <= 2

type Chore =
  | recount(StandNumber, Item, Amount)
  | save_unchanged(stand: StandNumber, item: Item, is_confirmed: Bool)
  | open_or_close(StandNumber)
  | start_or_stop_selling(Item)
  | reprice(Item, Dollars)
  | restart
  | wait_eight_minutes

type Canceler = fan | manager | no_show | unprepared | missing(Item)

// `serve` sets a pickup aside, or hands it over if that has been done.
type Deed =
  | serve(Payment)
  | hand_over(Payment)
  | guess(Amount)
  | renew
  | cancel(Canceler)
  | put_back

data WalkUp { stand: StandNumber, counts: [Few; 2], payment: Payment }

type Boxful = Int where 1 <= it <= 4

data Errand { from: StandNumber, to: StandNumber, item: Item, count: Boxful }

type Voider = own_worker | other_worker | manager

// Someone tries to order in every turn, and someone walks up, so that the rest has pickups and
// sales to work on.
data Turn {
  fan: Fan,
  seat: Seat,
  counts: [Amount; 2],
  deeds: [(Age, Deed); 3],
  walk_up: WalkUp,
  errand: Errand?,
  chore: Chore,
  void: (Age, Voider)?,
}

const sections = [103, 111, 127]
const item_names = ["Cap", "Mug"]

// ## The model

data Ticket {
  fan: Int,
  order_id: Text,
  part: MyPickup,  // as its fan last saw it
  stand: Int,
  counts: List<Int>,
  dollars: Int,
  status: Status = :waiting,
  wrong_tries: Int = 0,
  was_set_aside: Bool = false,
  was_put_back: Bool = false,
}

fn Ticket.is_open(self) -> Bool { @status is :waiting | :ready }

fn Ticket.is_to_put_back(self) -> Bool {
  @status is :canceled(_) and @was_set_aside and not @was_put_back
}

data Receipt {
  id: Text,
  stand: Int,
  counts: List<Int>,
  dollars: Int,
  payment: Payment,
  minutes_old: Int = 0,
  is_recounted: List<Bool> = [false, false],  // by item, since the sale
  is_voided: Bool = false,
}

data Model {
  on_hand: List<List<Int>> = [[4, 2], [4, 4], [1, 5]],  // by stand and item
  is_missing: List<List<Bool>> = List.filled(3, [false, false]),
  is_open: List<Bool> = [true, true, true],
  is_on_sale: List<Bool> = [true, true],
  dollars: List<Int> = [25, 12],
  tickets: List<Ticket> = [],
  receipts: List<Receipt> = [],
}

fn Model.held(self, stand: Int, item: Int) -> Int {
  @tickets.filter(it => it.stand == stand and it.is_open()).sum(it => it.counts[item])
}

fn Model.free(self, stand: Int, item: Int) -> Int {
  if @is_missing[stand][item] { 0 } else { @on_hand[stand][item] - @held(stand, item) }
}

fn Model.note_recount(edit self, stand: Int, item: Int) {
  @is_missing[stand][item] = false
  for edit receipt in @receipts {
    if receipt.stand == stand { receipt.is_recounted[item] = true }
  }
}

fn Model.kiosks(self) -> List<Kiosk> {
  List.filled_by(3, stand => Kiosk {
    section: sections[stand],
    is_open: @is_open[stand],
    free: [@free(stand, 0), @free(stand, 1)],
  })
}

// ## Taking a step in both

data Cast {
  manager: TestClient,
  fans: List<TestClient>,
  workers: List<TestClient>,
  stand_ids: List<Text>,
  skus: List<Sku>,
}

fn set_up(model: Model) -> Cast {
  manager = account.signed_in("admin")
  stand_ids = sections.map(section => add_stand(manager, "At {section}", section))
  skus = List.filled_by(2, item => {
    price = Usd.units(100 * model.dollars[item])
    Sku { product_id: add_product(manager, item_names[item], price, [:one_size]), size: :one_size }
  })

  for stand, id in stand_ids {
    for item, sku in skus { set_count(manager, id, sku, model.on_hand[stand][item]) }
  }

  workers = List.filled_by(3, stand => worker_at(stand_ids[stand], "worker{stand}"))
  Cast { manager, fans: [joined("ann"), joined("bo")], workers, stand_ids, skus }
}

// A refusal has to be one that explains itself, and not a broken rule or a panic.
fn is_accepted(call: fn() fails calls.CallError) -> Bool {
  call() catch e {
    expect e.kind is :invalid
    return false
  }

  true
}

fn order(cast: Cast, edit model: Model, fan: Int, seat: Int, wanted: [Int]) {
  client = cast.fans[fan]
  is_sold = wanted.sum() > 0 and [0, 1].all(item => wanted[item] == 0 or model.is_on_sale[item])
  allowed = best_trips(Ring { first: 101, last: 132 }, model.kiosks(), seat, wanted)
  request = Request { seat, bag: bag_of(cast.skus, wanted) }
  :planned(found) = client.send(Server.planning.quote(request)).outcome else {
    expect allowed.is_empty() or not is_sold
    return
  }

  expect is_sold and allowed == [trip_of(found, cast.stand_ids, cast.skus)]
  open = Set.of(model.tickets.filter(it => it.fan == fan and it.is_open()).map(it => it.order_id))
  var order_id = ""
  is_placed = is_accepted(() => {
    order_id = client.send(Server.orders.place(request, Seen.of(found)))
  })

  expect is_placed == (open.size < 3)
  if not is_placed { return }

  parts = pickups_of(client, order_id)
  expect parts.map(it => it.stop) == found.stops
  for i, visit in allowed[0] {
    dollars = [0, 1].sum(item => visit.counts[item] * model.dollars[item])
    (stand, counts) = (visit.kiosk, visit.counts)
    model.tickets.push(Ticket { fan, order_id, part: parts[i], stand, counts, dollars })
  }
}

fn set_aside(cast: Cast, edit ticket: Ticket) {
  is_done =
    is_accepted(() => cast.workers[ticket.stand].send(Server.counter.set_aside(ticket.part.id)))
  expect is_done == (ticket.status is :waiting)
  if not is_done { return }
  ticket.status = :ready
  ticket.was_set_aside = true
}

fn put_back(cast: Cast, edit ticket: Ticket) {
  is_done =
    is_accepted(() => cast.workers[ticket.stand].send(Server.counter.put_back(ticket.part.id)))
  expect is_done == ticket.is_to_put_back()
  if is_done { ticket.was_put_back = true }
}

fn try_code(cast: Cast, edit model: Model, at: Int, is_right: Bool, payment: Payment) {
  edit ticket = model.tickets[at]
  code = if is_right { counter.code_of(ticket.part) } else { counter.wrong_code(ticket.part) }
  (worker, call) =
    (cast.workers[ticket.stand], Server.counter.hand_over(ticket.part.id, code, payment))
  if ticket.status is not :ready or ticket.wrong_tries == 5 {
    expect worker.send(call) fails e and e.kind is :invalid
  } else if is_right {
    expect worker.send(call) is :collected
    ticket.status = :collected(payment)
    for item, count in ticket.counts { model.on_hand[ticket.stand][item] -= count }
  } else {
    ticket.wrong_tries += 1
    expect worker.send(call) == :wrong_code(5 - ticket.wrong_tries)
  }
}

fn renew(cast: Cast, edit ticket: Ticket) {
  (client, id) = (cast.fans[ticket.fan], copy ticket.part.id)
  expect is_accepted(() => client.send(Server.orders.renew_code(id))) == ticket.is_open()
  if not ticket.is_open() { return }
  ticket.part = pickups_of(client, ticket.order_id).filter(it => it.id == id)[0]
  ticket.wrong_tries = 0
}

fn cancel(cast: Cast, edit model: Model, at: Int, canceler: Canceler) {
  ticket = copy model.tickets[at]
  (id, worker, is_open) = (ticket.part.id, cast.workers[ticket.stand], ticket.is_open())
  match canceler {
    :fan => {
      is_done = is_accepted(() => cast.fans[ticket.fan].send(Server.orders.cancel(ticket.order_id)))
      expect is_done == model.tickets.any(it => it.order_id == ticket.order_id and it.is_open())
      for edit other in model.tickets {
        if other.order_id == ticket.order_id and other.is_open() {
          other.status = :canceled(:by_fan)
        }
      }
    }
    :manager => {
      expect cast.manager.send(Server.all_pickups.cancel([id, id])) == if is_open { 1 } else { 0 }
      if is_open { model.tickets[at].status = :canceled(:by_manager) }
    }
    :no_show => {
      is_done = is_accepted(() => worker.send(Server.counter.cancel_no_show(id)))
      expect is_done == (ticket.status is :ready)
      if is_done { model.tickets[at].status = :canceled(:no_show) }
    }
    :unprepared => {
      is_done = is_accepted(() => worker.send(Server.counter.cancel_unprepared(id)))
      expect is_done == (ticket.status is :waiting)
      if is_done { model.tickets[at].status = :canceled(:unprepared) }
    }
    :missing(item) => {
      is_done = is_accepted(() => worker.send(Server.counter.cancel_missing(id, cast.skus[item])))
      expect is_done == (is_open and ticket.counts[item] > 0)
      if is_done {
        model.tickets[at].status = :canceled(:missing(item_names[item]))
        model.is_missing[ticket.stand][item] = true
      }
    }
  }
}

fn do_deed(cast: Cast, edit model: Model, at: Int, deed: Deed) {
  match deed {
    :serve(_) if model.tickets[at].status is not :ready => set_aside(cast, edit model.tickets[at])
    :serve(payment) | :hand_over(payment) => try_code(cast, edit model, at, true, payment)
    :guess(times) => for _ in 0..=times { try_code(cast, edit model, at, false, :cash) }
    :renew => renew(cast, edit model.tickets[at])
    :cancel(canceler) => cancel(cast, edit model, at, canceler)
    :put_back => put_back(cast, edit model.tickets[at])
  }
}

fn sell(cast: Cast, edit model: Model, walk_up: WalkUp) {
  WalkUp { stand, counts, payment } = walk_up
  items = [0, 1].filter(item => counts[item] > 0)
  lines = items.map(item => Line {
    sku: cast.skus[item],
    name: item_names[item],
    kind: :jersey,
    color: :navy,
    price: Usd.units(100 * model.dollars[item]),
    quantity: counts[item],
  })

  selling = Server.till.sell(Seen.of(Basket { stand_id: cast.stand_ids[stand], lines }), payment)
  var id = ""
  is_done = is_accepted(() => { id = cast.workers[stand].send(selling) })
  are_free = items.all(item => model.is_on_sale[item] and counts[item] <= model.free(stand, item))
  expect is_done == (model.is_open[stand] and not items.is_empty() and are_free)
  if not is_done { return }

  for item in items { model.on_hand[stand][item] -= counts[item] }
  dollars = items.sum(item => counts[item] * model.dollars[item])
  model.receipts.push(Receipt { id, stand, counts: counts.map(it => Int(it)), dollars, payment })
}

fn move_stock(cast: Cast, edit model: Model, errand: Errand) {
  Errand { from, to, item, count } = errand
  call = moving(count, cast.skus[item], cast.stand_ids[from], cast.stand_ids[to])
  is_done = is_accepted(() => { _ = cast.manager.send(call) })
  expect is_done == (from != to and count <= model.on_hand[from][item] - model.held(from, item))
  if not is_done { return }

  model.on_hand[from][item] -= count
  model.on_hand[to][item] += count
}

fn void(cast: Cast, edit model: Model, at: Int, voider: Voider) {
  receipt = copy model.receipts[at]
  voiding = Server.sales.void(receipt.id)
  if voider is :other_worker {
    expect cast.workers[(receipt.stand + 1) % 3].send(voiding) fails e and e.kind is :not_found
    return
  }

  client = if voider is :manager { cast.manager } else { cast.workers[receipt.stand] }
  var told = List<Text>()
  is_done = is_accepted(() => { told = client.send(voiding) })
  expect is_done == (not receipt.is_voided and (voider is :manager or receipt.minutes_old < 15))
  if not is_done { return }

  model.receipts[at].is_voided = true
  staying = [0, 1].filter(item => receipt.counts[item] > 0 and receipt.is_recounted[item])
  expect told == staying.map(item => "{item_names[item]}")
  for item, count in receipt.counts {
    if not staying.has(item) { model.on_hand[receipt.stand][item] += count }
  }
}

fn do_chore(cast: Cast, edit model: Model, chore: Chore) {
  Cast { manager, stand_ids, skus, .. } = cast
  match chore {
    :recount(stand, item, count) => {
      is_done = is_accepted(() => set_count(manager, stand_ids[stand], skus[item], count))
      expect is_done == (count >= model.held(stand, item))
      if is_done and count != model.on_hand[stand][item] {
        model.on_hand[stand][item] = count
        model.note_recount(stand, item)
      }
    }
    :save_unchanged(stand, item, is_confirmed) => {
      count = model.on_hand[stand][item]
      set_count(manager, stand_ids[stand], skus[item], count, is_confirmed: is_confirmed)
      if is_confirmed { model.note_recount(stand, item) }
    }
    :open_or_close(stand) => {
      model.is_open[stand] = not model.is_open[stand]
      edit_stand(manager, stand_ids[stand], it => { it.is_open = model.is_open[stand] })
    }
    :start_or_stop_selling(item) => {
      model.is_on_sale[item] = not model.is_on_sale[item]
      edit_product(manager, skus[item].product_id, it => { it.is_on_sale = model.is_on_sale[item] })
    }
    :reprice(item, dollars) => {
      model.dollars[item] = dollars
      edit_product(manager, skus[item].product_id, it => { it.price = Usd.units(100 * dollars) })
    }
    :restart => {
      kill()
      start([])
    }
    :wait_eight_minutes => {
      wait(8m)
      for edit receipt in model.receipts { receipt.minutes_old += 8 }
    }
  }
}

// ## Comparing them

fn compare_stock(cast: Cast, model: Model) {
  for item, row in cast.manager.send(Server.stock.everywhere()).rows {
    expect row.free == [0, 1, 2].map(stand => model.free(stand, item))
    expect row.held == [0, 1, 2].sum(stand => model.held(stand, item))
    expect row.on_hand == [0, 1, 2].sum(stand => model.on_hand[stand][item])
  }
}

fn compare_screens(cast: Cast, model: Model) {
  for fan, client in cast.fans {
    seen = client.send(Server.my_orders.list()).flat_map(it => it.pickups).sorted_by(it => it.id)
    expect seen == model.tickets.filter(it => it.fan == fan).map(it => MyPickup {
      ..it.part,
      status: it.status,
      code: if it.is_open() { it.part.code } else { none },
      is_locked: it.wrong_tries == 5,
    })
  }

  for stand, report in cast.manager.send(Server.overview.today()).reports {
    here = model.tickets.filter(it => it.stand == stand)
    board = cast.workers[stand].send(Server.counter.board())
    expect board.open.map(it => it.id) == here.filter(it => it.is_open()).map(it => it.part.id)
    expect board.to_put_back.map(it => it.id).sorted()
      == here.filter(it => it.is_to_put_back()).map(it => it.part.id)
    expect board.to_put_back == board.to_put_back.sorted_by(it => it.status_at)
    expect board.finished.size == min(here.count(it => not it.is_open()), 12)
    receipts = model.receipts.filter(it => it.stand == stand)
    expect cast.workers[stand].send(Server.sales.recent()).map(it => it.id)
      == receipts.filter(it => it.minutes_old < 15).map(it => it.id).reversed()
    expect till.free_at_till(cast.workers[stand])
      == [0, 1].filter(item => model.is_on_sale[item]).map(item => model.free(stand, item))
    standing = receipts.filter(it => not it.is_voided)
    expect report.walk_up.units == 100 * standing.sum(it => it.dollars)
    expect report.collected == here.count(it => it.status is :collected(_))
    for (payment, taken) in [(Payment.cash, report.cash), (Payment.card, report.card)] {
      paid = here.filter(it => it.status == :collected(payment))
      sold = standing.filter(it => it.payment == payment)
      expect taken.units == 100 * (paid.sum(it => it.dollars) + sold.sum(it => it.dollars))
    }
  }

  listed = cast.manager.send(Server.sales.latest()).rows.reversed()
  expect listed.map(it => (it.id, it.total.units, it.payment, it.voided_by is not none))
    == model.receipts.map(it => (it.id, 100 * it.dollars, it.payment, it.is_voided))
}

test "the server agrees with a plain model through a day of orders, sales, moves and recounts" (
  turns: [Turn; 10],
) {
  set_time_limit(5m)
  play(() => {
    var model = Model {}
    cast = set_up(model)
    for turn in turns {
      order(cast, edit model, turn.fan, turn.seat, turn.counts.map(count => Int(count)))
      compare_stock(cast, model)
      for (age, deed) in turn.deeds {
        if model.tickets.is_empty() { break }
        do_deed(cast, edit model, max(model.tickets.size - 1 - age, 0), deed)
        compare_stock(cast, model)
      }

      sell(cast, edit model, turn.walk_up)
      compare_stock(cast, model)
      if turn.errand is some(errand) {
        move_stock(cast, edit model, errand)
        compare_stock(cast, model)
      }

      do_chore(cast, edit model, turn.chore)
      compare_stock(cast, model)
      if turn.void is some((age, voider)) and not model.receipts.is_empty() {
        void(cast, edit model, max(model.receipts.size - 1 - age, 0), voider)
        compare_stock(cast, model)
      }

      compare_screens(cast, model)
    }
  })
}
