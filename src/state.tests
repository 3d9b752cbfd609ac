// These tests break each rule on purpose. The mutations never do, so nothing else would notice if a
// rule were weakened or removed.

const cap = Product { name: "Cap", price: 25, kind: :cap, color: :red, sizes: [:one_size] }

fn sample_state() -> State {
  var sample = State {}
  sample.stands.insert("north", Stand { name: "North", section: 101 })
  sample.stands.insert("south", Stand { name: "South", section: 117 })
  sample.products.insert("cap", cap)
  sample
}

// Returns the name of the rule that stops this edit of the sample, or none if it's allowed. The
// user "boss" is a manager.
fn broken_rule(user_id: Str, make_edit: fn(edit State)) -> Text? {
  before = sample_state()
  role: Role = if user_id == "boss" { :manager } else { :member }
  var after = copy before, tx = saved_state.fake_tx(user_id, Moment.epoch(), role.rank())
  make_edit(edit after)
  saved_state.run_rules(before, after, edit tx)
  tx.broken_rule.map(rule => "{rule.text()}")
}

test "only a manager can set someone else's name" {
  expect broken_rule(each("ann", "boss"), db => db.names.put("ann", "Ann")) is none
  expect broken_rule("bo", db => db.names.put("ann", "Ann"))
    == "only a manager can set someone else's name"
}

test "only a manager changes the stadium and its products" {
  rule = "only a manager changes the stadium and its products"
  east = Stand { name: "East", section: 109 }
  expect broken_rule("boss", db => db.stands.put("east", east)) is none
  expect broken_rule("ann", db => db.stands.put(each("east", "north"), east)) == rule
  expect broken_rule("ann", db => { db.ring = Ring { last: 140 } }) == rule
  expect broken_rule("ann", db => db.products.put("cap", Product { ..cap, price: 1 })) == rule
}

test "every stand is on the ring" {
  rule = "every stand is on the ring"
  outside = Stand { name: "Car park", section: each(100, 133) }
  expect broken_rule("boss", db => db.stands.put("outside", outside)) == rule
  expect broken_rule("boss", db => { db.ring = Ring { last: 116 } }) == rule
  expect broken_rule("boss", db => { db.ring = Ring { last: 117 } }) is none
}

test "only a manager changes a count" {
  key = shelf_key("north", Sku { product_id: "cap", size: :one_size })
  expect broken_rule("boss", db => db.shelves.put(key, Shelf { on_hand: 9 })) is none
  expect broken_rule("ann", db => db.shelves.put(key, Shelf { on_hand: 9 }))
    == "only a manager changes a count"
}
