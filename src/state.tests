// These tests break each rule on purpose. The mutations never do, so nothing else would notice if a
// rule were weakened or removed.
import ../share/plan { Line }
import ../share/status { Status }
import ./sale { Void }

const cap = Product { name: "Cap", price: 25, kind: :cap, color: :red, sizes: [:one_size] }

const one_cap = Sku { product_id: "cap", size: :one_size }

fn caps_for(
  fan: Str,
  quantity: Int,
  status: Status = :waiting,
  stand_id: Str = "north",
  wrong_codes: Int = 0,
  needs_put_back: Bool = false,
) -> Private<Pickup> {
  line = Line { sku: one_cap, name: "Cap", kind: :cap, color: :red, price: 25, quantity }
  at = Moment.epoch()
  Private(fan, Pickup {
    order_id: "o",
    tag: fan,
    seat: 101,
    stand_id,
    lines: [line],
    placed_at: at,
    status,
    status_at: at,
    wrong_codes,
    needs_put_back,
  })
}

fn bos_cap(wrong_codes: Int) -> Private<Pickup> {
  caps_for("bo", 1, status: :ready, wrong_codes: wrong_codes)
}

fn code_for(owner: Str, digits: Str) -> Private<Code> { Private(owner, Code { digits }) }

fn order(edit db: State, added: Private<Pickup>) {
  db.pickups.put("new", added)
  db.codes.put("new", code_for(added.owner, "4321"))
}

fn set_caps(edit db: State, on_hand: Count) {
  db.shelves.put(shelf_key("north", one_cap), Shelf { on_hand })
}

fn recount_caps(edit db: State, on_hand: Count, stand_id: Str = "north") {
  db.shelves.put(shelf_key(stand_id, one_cap), Shelf { on_hand, recounts: 1 })
}

// North has five caps. It holds two for Ann, and has set one aside for Bo. Cy has collected one,
// and Di has canceled one. Ned works at North, and Sue at South.
fn sample_state(bos_wrong_codes: Int) -> State {
  var sample = State {}
  sample.stands.insert("north", Stand { name: "North", section: 101 })
  sample.stands.insert("south", Stand { name: "South", section: 117 })
  sample.products.insert("cap", cap)
  set_caps(edit sample, 5)
  sample.pickups.insert("ann's", caps_for("ann", 2))
  sample.pickups.insert("bo's", bos_cap(bos_wrong_codes))
  sample.pickups.insert("cy's", caps_for("cy", 1, status: :collected(:cash)))
  sample.pickups.insert("di's", caps_for("di", 1, status: :canceled(:by_fan)))
  sample.postings.insert("ned", "north")
  sample.postings.insert("sue", "south")
  sample.codes.insert("ann's", code_for("ann", "1234"))
  sample.codes.insert("bo's", code_for("bo", "5678"))
  sample
}

// Returns the name of the rule that stops this edit of the sample, or none if it's allowed. The
// user "boss" is a manager.
fn broken_rule(user_id: Str, make_edit: fn(edit State), bos_wrong_codes: Int = 0) -> Text? {
  broken_from(sample_state(bos_wrong_codes), user_id, make_edit)
}

fn broken_from(before: State, user_id: Str, make_edit: fn(edit State)) -> Text? {
  role: Role = if user_id == "boss" { :manager } else { :member }
  var after = copy before, tx = saved_state.fake_tx(user_id, Moment.epoch(), role.rank())
  make_edit(edit after)
  saved_state.run_rules(before, after, edit tx)
  tx.broken_rule.map(rule => "{rule.text()}")
}

// ## The stadium

test "only a manager can set someone else's name" {
  expect broken_rule(each("ann", "boss"), db => db.names.put("ann", "Ann")) is none
  expect broken_rule("bo", db => db.names.put("ann", "Ann"))
    == "only a manager can set someone else's name"
}

test "only a manager changes the stadium and its products" {
  rule = "only a manager changes the stadium and its products"
  east = Stand { name: "East", section: 109 }
  expect broken_rule("boss", db => db.stands.put("east", east)) is none
  expect broken_rule("ann", db => db.stands.put(each("east", "north"), east)) == rule
  expect broken_rule("ann", db => { db.ring = Ring { last: 140 } }) == rule
  expect broken_rule("ann", db => db.products.put("cap", Product { ..cap, price: 1 })) == rule
}

test "only a manager says who works where" {
  expect broken_rule("boss", db => db.postings.put("ann", "north")) is none
  expect broken_rule("ann", db => db.postings.put("ann", "north"))
    == "only a manager says who works where"
}

test "a stand stays where fans were sent" {
  rule = "a stand stays where fans were sent"
  moved = Stand { name: "Moved", section: 105 }
  expect broken_rule("boss", db => db.stands.put("south", moved)) is none
  expect broken_rule("boss", db => db.stands.put("north", moved)) == rule
  expect broken_rule("boss", db => db.stands.remove("north")) == rule
  expect broken_rule("boss", db => { db.ring = Ring { last: 140 } }) == rule
}

test "a stand that has had a pickup isn't removed" {
  var before = sample_state(0)
  expect broken_from(before, "boss", db => db.stands.remove("south")) is none
  before.pickups.put("ed's", caps_for("ed", 1, status: :canceled(:by_fan), stand_id: "south"))
  expect broken_from(before, "boss", db => db.stands.remove("south"))
    == "a stand that has had a pickup isn't removed"
}

test "a stand that has had a sale isn't removed" {
  var before = sample_state(0)
  before.sales.put("sale", Private("south", caps_sold(1, worker_id: "sue")))
  expect broken_from(before, "boss", db => db.stands.remove("south"))
    == "a stand that has had a sale isn't removed"
}

// Cancels the open pickups too, since they'd stop it.
fn renumber(edit db: State, last: Section) {
  db.pickups.put("ann's", caps_for("ann", 2, status: :canceled(:by_manager)))
  db.pickups.put("bo's", caps_for("bo", 1, status: :canceled(:by_manager), needs_put_back: true))
  db.ring = Ring { last }
}

test "every stand is on the ring" {
  rule = "every stand is on the ring"
  outside = Stand { name: "Car park", section: each(100, 133) }
  expect broken_rule("boss", db => db.stands.put("outside", outside)) == rule
  expect broken_rule("boss", db => renumber(edit db, 116)) == rule
  expect broken_rule("boss", db => renumber(edit db, 117)) is none
}

// ## Shelves

// Marks Bo's one cap as collected from Ned, and leaves this many at the stand.
fn collect(edit db: State, on_hand: Count, wrong_codes: Int = 0) {
  db.pickups.put("bo's", caps_for("bo", 1, status: :collected(:card), wrong_codes: wrong_codes))
  db.codes_given.put("bo's", code_for("ned", "5678"))
  set_caps(edit db, on_hand)
}

test "a count follows handovers, sales and moves, unless a manager recounts" {
  rule = "a count follows handovers, sales and moves, unless a manager recounts"
  expect broken_rule("boss", db => recount_caps(edit db, 9)) is none
  expect broken_rule(each("ann", "ned", "boss"), db => set_caps(edit db, each(4, 9))) == rule
  expect broken_rule("ned", db => recount_caps(edit db, 9)) == rule
  expect broken_rule("ned", db => collect(edit db, 4)) is none
  expect broken_rule("ned", db => collect(edit db, each(3, 5))) == rule
}

test "recounting or removing one stand's stock doesn't let a manager change another's" {
  rule = "a count follows handovers, sales and moves, unless a manager recounts"
  var before = sample_state(0)
  before.shelves.put(shelf_key("south", one_cap), Shelf { on_hand: 2, needs_recount: true })
  expect broken_from(before, "boss", db => db.shelves.remove(shelf_key("south", one_cap))) == rule

  (is_removed, at_north) = (each(true, false), each(5, 6))
  broken = broken_from(before, "boss", db => {
    if is_removed {
      db.shelves.remove(shelf_key("south", one_cap))
      db.stands.remove("south")
    } else {
      recount_caps(edit db, 9, stand_id: "south")
    }

    set_caps(edit db, at_north)
  })

  expect if at_north == 5 { broken is none } else { broken == rule }
}

fn mark_caps(edit db: State, needs_recount: Bool) {
  db.shelves.put(shelf_key("north", one_cap), Shelf { on_hand: 5, needs_recount })
}

test "only its stand reports an item missing, and only a recount clears that" {
  rule = "only its stand reports an item missing, and only a recount clears that"
  expect broken_rule("ned", db => mark_caps(edit db, true)) is none
  expect broken_rule(each("ann", "sue", "boss"), db => mark_caps(edit db, true)) == rule

  var before = sample_state(0)
  mark_caps(edit before, true)
  expect broken_from(before, "boss", db => recount_caps(edit db, 5)) is none
  expect broken_from(before, "ned", db => recount_caps(edit db, 5)) == rule
  expect broken_from(before, each("ann", "ned", "boss"), db => mark_caps(edit db, false)) == rule
}

test "only a manager recounts, and it's never forgotten" {
  rule = "only a manager recounts, and it's never forgotten"
  expect broken_rule("ned", db => recount_caps(edit db, 5)) == rule
  var before = sample_state(0)
  recount_caps(edit before, 5)
  expect broken_from(before, each("ned", "boss"), db => set_caps(edit db, 5)) == rule
}

test "a stand never holds more than it has" {
  rule = "a stand never holds more than it has"
  expect broken_rule("di", db => order(edit db, caps_for("di", 2))) is none
  expect broken_rule("di", db => order(edit db, caps_for("di", 3))) == rule
  expect broken_rule("di", db => order(edit db, caps_for("di", 1, stand_id: "south"))) == rule
  expect broken_rule("boss", db => recount_caps(edit db, 3)) is none
  expect broken_rule("boss", db => recount_caps(edit db, 2)) == rule
}

// ## Pickups

test "a fan orders only for themselves" {
  rule = "a fan orders only for themselves"
  expect broken_rule("di", db => order(edit db, caps_for("di", 1))) is none
  expect broken_rule(each("ann", "boss"), db => order(edit db, caps_for("di", 1))) == rule
  expect broken_rule("di", db => order(edit db, caps_for("di", 1, status: :ready))) == rule
}

test "an order is of goods that an open stand offers, at today's prices" {
  var before = sample_state(0)
  expect broken_from(before, "di", db => order(edit db, caps_for("di", 1))) is none
  match each("closed", "gone", "recount", "unlisted", "off sale", "size", "price", "name") {
    "closed" => before.stands.put("north", Stand { name: "North", section: 101, is_open: false })
    "gone" => before.stands.remove("north")
    "recount" => mark_caps(edit before, true)
    "unlisted" => before.products.remove("cap")
    "off sale" => before.products.put("cap", Product { ..cap, is_on_sale: false })
    "size" => before.products.put("cap", Product { ..cap, sizes: [:m] })
    "price" => before.products.put("cap", Product { ..cap, price: 26 })
    else => before.products.put("cap", Product { ..cap, name: "Hat" })
  }

  expect broken_from(before, "di", db => order(edit db, caps_for("di", 1)))
    == "an order is of goods that an open stand offers, at today's prices"
}

test "a new pickup's tag is on no other bag at its stand" {
  // In these tests a pickup's tag is its fan's name.
  expect broken_rule("cy", db => order(edit db, caps_for("cy", 1))) is none
  fan = each("ann", "bo")
  expect broken_rule(fan, db => order(edit db, caps_for(fan, 1)))
    == "a new pickup's tag is on no other bag at its stand"

  var before = sample_state(0)
  cancel(edit before, "di", 1, needs_put_back: true)
  expect broken_from(before, "di", db => order(edit db, caps_for("di", 1)))
    == "a new pickup's tag is on no other bag at its stand"
}

test "a fan adds at most 100 pickups in a day" {
  var before = sample_state(0)
  for n in 0..99 {
    before.pickups.put("{n}", caps_for("ed", 1, status: :canceled(:by_fan)))
  }

  expect broken_from(before, "ed", db => order(edit db, caps_for("ed", 1))) is none

  before.pickups.put("99", caps_for("ed", 1, status: :canceled(:by_fan)))
  expect broken_from(before, "di", db => order(edit db, caps_for("di", 1))) is none
  expect broken_from(before, "ed", db => order(edit db, caps_for("ed", 1)))
    == "a fan adds at most 100 pickups in a day"
}

test "what was ordered never changes" {
  rule = "what was ordered never changes"
  changed = each(caps_for("ann", 1), caps_for("di", 2), caps_for("ann", 2, stand_id: "south"))
  expect broken_rule("boss", db => db.pickups.put("ann's", changed)) == rule
  expect broken_rule("ann", db => db.pickups.remove("ann's")) == rule
}

test "a pickup is set aside before it's collected, and is finished once" {
  rule = "a pickup is set aside before it's collected, and is finished once"
  expect broken_rule("ned", db => {
    db.pickups.put("ann's", caps_for("ann", 2, status: :collected(:cash)))
    set_caps(edit db, 3)
  }) == rule

  expect broken_rule(
    "ned",
    db => db.pickups.put("cy's", caps_for("cy", 1, status: :collected(:card))),
  ) == rule
  expect broken_rule("ned", db => db.pickups.put("di's", caps_for("di", 1))) == rule
}

test "a reason for canceling fits how far the pickup got" {
  rule = "a reason for canceling fits how far the pickup got"
  ending = each(Status.canceled(:no_show), Status.canceled(:unprepared))
  anns = caps_for("ann", 2, status: ending)
  bos = caps_for("bo", 1, status: ending, needs_put_back: true)
  if_waiting = broken_rule("ned", db => db.pickups.put("ann's", anns))
  if_ready = broken_rule("ned", db => db.pickups.put("bo's", bos))
  if ending is :canceled(:no_show) {
    expect if_waiting == rule and if_ready is none
  } else {
    expect if_waiting is none and if_ready == rule
  }
}

test "only its stand serves a pickup, and only it, its fan or a manager cancels one" {
  rule = "only its stand serves a pickup, and only it, its fan or a manager cancels one"
  (ready, canceled) =
    (caps_for("ann", 2, status: :ready), caps_for("ann", 2, status: :canceled(:by_fan)))
  expect broken_rule("ned", db => db.pickups.put("ann's", ready)) is none
  expect broken_rule(each("ann", "sue", "boss"), db => db.pickups.put("ann's", ready)) == rule
  expect broken_rule(each("bo", "sue", "boss"), db => collect(edit db, 4)) == rule
  expect broken_rule(each("ann", "ned", "boss"), db => db.pickups.put("ann's", canceled)) is none
  expect broken_rule(each("bo", "sue"), db => db.pickups.put("ann's", canceled)) == rule
}

fn cancel(edit db: State, fan: Str, quantity: Int, needs_put_back: Bool) {
  canceled = caps_for(fan, quantity, status: :canceled(:by_fan), needs_put_back: needs_put_back)
  db.pickups.put("{fan}'s", canceled)
}

test "a canceled bag is listed until its stand puts it back" {
  rule = "a canceled bag is listed until its stand puts it back"
  expect broken_rule("bo", db => cancel(edit db, "bo", 1, needs_put_back: true)) is none
  expect broken_rule("bo", db => cancel(edit db, "bo", 1, needs_put_back: false)) == rule
  expect broken_rule("ann", db => cancel(edit db, "ann", 2, needs_put_back: true)) == rule
  expect broken_rule("di", db => order(edit db, caps_for("di", 1, needs_put_back: true))) == rule
  expect broken_rule("ned", db => cancel(edit db, "di", 1, needs_put_back: true))
    == "a pickup is set aside before it's collected, and is finished once"

  var before = sample_state(0)
  cancel(edit before, "di", 1, needs_put_back: true)
  for user in ["ned", "di", "boss"] {
    broken = broken_from(before, user, db => cancel(edit db, "di", 1, needs_put_back: false))
    expect if user == "ned" { broken is none } else { broken == rule }
  }
}

// ## Codes

test "a new pickup has a code" {
  expect broken_rule("di", db => db.pickups.put("new", caps_for("di", 1)))
    == "a new pickup has a code"
}

test "only the fan sets their code" {
  (rule, code) = ("only the fan sets their code", Code { digits: "0000" })
  expect broken_rule("ann", db => db.codes.put("ann's", Private("ann", code))) is none
  expect broken_rule("boss", db => db.codes.put("ann's", Private(each("ann", "boss"), code)))
    == rule
  expect broken_rule("ann", db => db.codes.remove("ann's")) == rule
  expect broken_rule("ann", db => db.codes.put(each("cy's", "nobody's"), Private("ann", code)))
    == rule
}

test "wrong tries add up until the fan gets a new code" {
  rule = "wrong tries add up until the fan gets a new code"
  expect broken_rule("ned", db => db.pickups.put("bo's", bos_cap(5)), bos_wrong_codes: 4) is none
  expect broken_rule(
    "ned",
    db => db.pickups.put("bo's", bos_cap(each(-1, 0, 2, 5))),
    bos_wrong_codes: 3,
  ) == rule
  expect broken_rule("ned", db => db.pickups.put("bo's", bos_cap(6)), bos_wrong_codes: 5) == rule
  expect broken_rule("bo", db => db.pickups.put("bo's", bos_cap(1))) == rule
  expect broken_rule("ned", db => db.pickups.put("ann's", caps_for("ann", 2, wrong_codes: 1)))
    == rule
  expect broken_rule("di", db => order(edit db, caps_for("di", 1, wrong_codes: -9))) == rule

  expect broken_rule("bo", db => renew(edit db, "9999", 0), bos_wrong_codes: 5) is none
  expect broken_rule("bo", db => renew(edit db, "5678", 0), bos_wrong_codes: 5) == rule
  expect broken_rule("bo", db => renew(edit db, "9999", -1), bos_wrong_codes: 5) == rule
}

fn renew(edit db: State, digits: Str, wrong_codes: Int) {
  db.pickups.put("bo's", bos_cap(wrong_codes))
  db.codes.put("bo's", code_for("bo", digits))
}

test "nothing is handed over after five wrong tries" {
  expect broken_rule("ned", db => collect(edit db, 4, wrong_codes: 4), bos_wrong_codes: 4) is none
  expect broken_rule("ned", db => collect(edit db, 4, wrong_codes: 5), bos_wrong_codes: 5)
    == "nothing is handed over after five wrong tries"
}

test "nothing is handed over without the fan's code" {
  rule = "nothing is handed over without the fan's code"
  expect broken_rule("ned", db => collect(edit db, 4)) is none
  expect broken_rule("ned", db => {
    collect(edit db, 4)
    match each("none", "Ann's", "copied") {
      "none" => db.codes_given.remove("bo's")
      "Ann's" => db.codes_given.put("bo's", code_for("ned", "1234"))
      else => db.codes_given.put("bo's", code_for("bo", "5678"))
    }
  }) == rule
}

// ## Sales

fn caps_sold(quantity: Int, worker_id: Str = "ned") -> Sale {
  Sale {
    worker_id,
    lines: [Line { sku: one_cap, name: "Cap", kind: :cap, color: :red, price: 25, quantity }],
    payment: :cash,
    sold_at: Moment.epoch(),
    recounts: [(one_cap, 0)],
  }
}

// Records a sale at North, and leaves this many caps there.
fn sell(edit db: State, sold: Sale, on_hand: Count) {
  db.sales.put("sale", Private("north", sold))
  set_caps(edit db, on_hand)
}

test "a sale lowers its own stand's count by just what was sold" {
  rule = "a count follows handovers, sales and moves, unless a manager recounts"
  expect broken_rule("ned", db => sell(edit db, caps_sold(1), 4)) is none
  expect broken_rule("ned", db => sell(edit db, caps_sold(1), each(3, 5))) == rule
  expect broken_rule("sue", db => {
    db.sales.put("sale", Private("south", caps_sold(1, worker_id: "sue")))
    set_caps(edit db, 4)
  }) == rule
}

test "goods that are held for a fan are never sold" {
  expect broken_rule("ned", db => sell(edit db, caps_sold(2), 3)) is none
  expect broken_rule("ned", db => sell(edit db, caps_sold(3), 2))
    == "a stand never holds more than it has"
}

test "only a stand's workers sell there, in their own name" {
  rule = "only a stand's workers sell there, in their own name"
  other = each("ann", "sue", "boss")
  expect broken_rule(other, db => sell(edit db, caps_sold(1, worker_id: other), 4)) == rule
  expect broken_rule("ned", db => sell(edit db, caps_sold(1, worker_id: other), 4)) == rule
  postdated = Sale { ..caps_sold(1), sold_at: Moment.epoch() + 1h }
  expect broken_rule("ned", db => sell(edit db, postdated, 4)) == rule
}

test "a sale is of goods that an open stand offers, at today's prices" {
  var before = sample_state(0), sold = caps_sold(1), left = 4
  match each("closed", "off sale", "size", "price", "empty", "long") {
    "closed" => before.stands.put("north", Stand { name: "North", section: 101, is_open: false })
    "off sale" => before.products.put("cap", Product { ..cap, is_on_sale: false })
    "size" => before.products.put("cap", Product { ..cap, sizes: [:m] })
    "price" => before.products.put("cap", Product { ..cap, price: 26 })
    "empty" => (sold.lines, left) = ([], 5)
    else => {
      set_caps(edit before, 17)
      sold.lines = sold.lines.flat_map(line => List.filled(13, line))
    }
  }

  expect broken_from(before, "ned", db => sell(edit db, sold, left))
    == "a sale is of goods that an open stand offers, at today's prices"
}

test "goods that are waiting for a recount aren't sold" {
  var before = sample_state(0)
  mark_caps(edit before, true)
  expect broken_from(before, "ned", db => {
    db.sales.put("sale", Private("north", caps_sold(1)))
    db.shelves.put(shelf_key("north", one_cap), Shelf { on_hand: 4, needs_recount: true })
  }) == "a sale is of goods that an open stand offers, at today's prices"
}

test "a sale notes the recounts that came before it" {
  choices: List<List<(Sku, Int)>> = [[], [(one_cap, 1)], [(one_cap, 0), (one_cap, 1)]]
  recounts = choices[each(0..3)]
  expect broken_rule("ned", db => sell(edit db, Sale { ..caps_sold(1), recounts }, 4))
    == "a sale notes the recounts that came before it"
}

// Ned has sold one of North's five caps.
fn after_sale() -> State {
  var sample = sample_state(0)
  sell(edit sample, caps_sold(1), 4)
  sample
}

test "what was sold never changes" {
  var sold = caps_sold(1), left = 4
  match each("goods", "price", "payment", "worker", "time", "recounts") {
    "goods" => (sold, left) = (caps_sold(2), 3)
    "price" => sold.lines[0].price = 1
    "payment" => sold.payment = :card
    "worker" => sold.worker_id = "sue"
    "time" => sold.sold_at += 1h
    else => sold.recounts = [(one_cap, 1)]
  }

  (user, rule) = (each("ned", "boss"), "what was sold never changes")
  expect broken_from(after_sale(), user, db => sell(edit db, sold, left)) == rule
  expect broken_from(after_sale(), user, db => {
    db.sales.remove("sale")
    set_caps(edit db, 5)
  }) == rule
}

// Voids Ned's sale, and says that this many caps went back on the count.
fn void(edit db: State, user_id: Str, returned: Int, sold: Sale = caps_sold(1)) {
  lines: List<Line> = if returned == 0 { [] } else { caps_sold(returned).lines }
  voided = Void { user_id, at: Moment.epoch(), returned: lines }
  db.sales.put("sale", Private("north", Sale { ..sold, voided }))
  shelf = db.shelf("north", one_cap)
  db.shelves.put(shelf_key("north", one_cap), Shelf { ..shelf, on_hand: shelf.on_hand + returned })
}

test "a void raises its stand's count by just what it says went back" {
  expect broken_from(after_sale(), "ned", db => void(edit db, "ned", 1)) is none
  expect broken_from(after_sale(), "ned", db => {
    void(edit db, "ned", 1)
    set_caps(edit db, each(4, 6))
  }) == "a count follows handovers, sales and moves, unless a manager recounts"
}

test "a sale is voided once, and stays so" {
  var before = after_sale()
  void(edit before, "ned", 1)
  rule = "a sale is voided once, and stays so"
  expect broken_from(before, "boss", db => sell(edit db, caps_sold(1), 4)) == rule
  expect broken_from(before, "boss", db => {
    void(edit db, "boss", 1)
    set_caps(edit db, 5)
  }) == rule
}

test "only a manager voids a sale, or its stand within 15 minutes" {
  (user, age) = (each("ned", "sue", "ann", "boss"), each(15m - 1ms, 15m))
  var before = sample_state(0)
  sold = Sale { ..caps_sold(1), sold_at: Moment.epoch() - age }
  sell(edit before, sold, 4)
  rule = "only a manager voids a sale, or its stand within 15 minutes"
  broken = broken_from(before, user, db => void(edit db, user, 1, sold: sold))
  expect if user == "boss" or (user == "ned" and age < 15m) {
    broken is none
  } else {
    broken == rule
  }

  expect broken_from(before, user, db => void(edit db, "someone else", 1, sold: sold)) == rule
}

test "a void gives back what's still listed and hasn't been recounted" {
  var before = after_sale()
  since = each("nothing", "recount", "dropped")
  if since == "recount" { recount_caps(edit before, 9) }
  if since == "dropped" { before.products.put("cap", Product { ..cap, sizes: [:m] }) }
  (user, returned) = (each("ned", "boss"), each(0, 1, 2))
  broken = broken_from(before, user, db => void(edit db, user, returned))
  if returned == if since == "nothing" { 1 } else { 0 } {
    expect broken is none
  } else {
    expect broken == "a void gives back what's still listed and hasn't been recounted"
  }
}

// ## Moves

const two_caps_south = Move { sku: one_cap, from_id: "north", to_id: "south", quantity: 2 }

// Records a move, and leaves this many of its item at each end.
fn carry(edit db: State, moved: Move, left: Count, arrived: Count) {
  db.moves.put("move", moved)
  db.shelves.put(shelf_key(moved.from_id, moved.sku), Shelf { on_hand: left })
  db.shelves.put(shelf_key(moved.to_id, moved.sku), Shelf { on_hand: arrived })
}

test "a move changes its two counts by just its number, and no others" {
  rule = "a count follows handovers, sales and moves, unless a manager recounts"
  (left, arrived) = (each(3, 4, 5), each(0, 1, 2, 3))
  broken = broken_rule("boss", db => carry(edit db, two_caps_south, left, arrived))
  expect if (left, arrived) == (3, 2) { broken is none } else { broken == rule }

  expect broken_rule("boss", db => {
    carry(edit db, two_caps_south, 3, 2)
    match each("unrecorded", "another size", "recounted") {
      "unrecorded" => db.moves.remove("move")
      "another size" =>
        db.shelves.put(shelf_key("south", Sku { ..one_cap, size: :m }), Shelf { on_hand: 2 })
      else => recount_caps(edit db, 9, stand_id: "south")
    }
  }) == rule
}

test "a move that changes no count is refused" {
  expect broken_rule("boss", db => db.moves.put("move", two_caps_south))
    == "a count follows handovers, sales and moves, unless a manager recounts"
}

test "only a manager moves stock" {
  expect broken_rule(each("ann", "ned", "sue"), db => carry(edit db, two_caps_south, 3, 2))
    == "only a manager moves stock"
}

test "goods that are held for a fan are never moved" {
  expect broken_rule("boss", db => carry(edit db, Move { ..two_caps_south, quantity: 3 }, 2, 3))
    == "a stand never holds more than it has"
}

test "a move clears no report, at either end" {
  var before = sample_state(0)
  (stand_id, on_hand) = each(("north", 5), ("south", 0))
  before.shelves.put(shelf_key(stand_id, one_cap), Shelf { on_hand, needs_recount: true })
  expect broken_from(before, "boss", db => carry(edit db, two_caps_south, 3, 2))
    == "only its stand reports an item missing, and only a recount clears that"
}

test "a move is never changed or forgotten" {
  var before = sample_state(0)
  carry(edit before, two_caps_south, 3, 2)
  rule = "a move is never changed or forgotten"
  smaller = Move { ..two_caps_south, quantity: 1 }
  expect broken_from(before, "boss", db => carry(edit db, smaller, 4, 1)) == rule
  expect broken_from(before, "boss", db => {
    carry(edit db, two_caps_south, 5, 0)
    db.moves.remove("move")
  }) == rule
}

test "a move is of a listed item, between two stands" {
  var before = sample_state(0), moved = two_caps_south, left = 3, arrived = 2
  match each("same", "from", "to", "product", "size") {
    "same" => (moved.to_id, left, arrived) = ("north", 5, 5)
    "from" => before.stands.remove("north")
    "to" => moved.to_id = "nowhere"
    "product" => before.products.remove("cap")
    else => before.products.put("cap", Product { ..cap, sizes: [:m] })
  }

  expect broken_from(before, "boss", db => carry(edit db, moved, left, arrived))
    == "a move is of a listed item, between two stands"
}
