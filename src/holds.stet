// How many of an item a stand holds for fans, worked out from the pickups themselves.
//
// The index has that total too, as `State.held`, but a proof can't see how the store adds it up. So
// a mutation that promises goods counts them here. Screens and the check at each save use the
// index, which is quicker, and which a slip here can't change.
import server/private_rows { Private }
import ../share/goods { Sku }
import ./pickup { Pickup }
import ./private_row { inside }
import ./shelf { Shelf, shelf_key }
import ./shelf_spec { on_hand, quantity_in }
import ./state { State }

// ## What the brief asks for

// A pickup holds its goods until it's collected or canceled.
pub spec fn held_by(row: Private<Pickup>?, stand_id: Str, sku: Sku) -> Int {
  saved = inside(row) else return 0
  if saved.stand_id == stand_id and saved.status is :waiting | :ready {
    quantity_in(saved.lines, sku)
  } else {
    0
  }
}

// This goes through every pickup, and uses no index.
pub spec fn promised(db: State, stand_id: Str, sku: Sku) -> Int {
  db.pickups.sum(row => held_by(row, stand_id, sku))
}

// Whether every shelf that had enough for its open pickups still has.
pub spec fn stays_covered(before: State, after: State) -> Bool {
  every stand_id: Text {
    every sku: Sku {
      if promised(before, stand_id, sku) <= on_hand(before, stand_id, sku) {
        promised(after, stand_id, sku) <= on_hand(after, stand_id, sku)
      }
    }
  }
}

// `State.rules` proves `stays_covered` of every change, so this stays true.
pub proof fn starts_covered(stand_id: Str, sku: Sku) {
  claim promised(State {}, stand_id, sku) <= on_hand(State {}, stand_id, sku)
}

// ## Counting

// How many of a shelf's goods no fan is waiting for, whether or not it needs a recount. Each
// caller has read the shelf already, and reading it again would slow a large order by a tenth.
pub fn unheld(db: State, stand_id: Str, sku: Sku, shelf: Shelf) -> Int {
  proved require shelf == db.shelf(stand_id, sku)
  claim result == on_hand(db, stand_id, sku) - promised(db, stand_id, sku)

  Int(shelf.on_hand) - count(db, stand_id, sku)
}

// This looks inside other fans' pickups, and gives away only the total.
pub fn count(db: State, stand_id: Str, sku: Sku) -> Size {
  claim result == promised(db, stand_id, sku)

  ids = db.pickups.all_with_key(it => it.held, shelf_key(stand_id, sku)).keys()
  var total: Size = 0
  for done, id in ids {
    invariant total == ids[..done].sum(it => held_by(db.pickups.row(it), stand_id, sku))

    total += count_in(db.pickups.get(id) else panic("the index lists saved rows"), stand_id, sku)
  }

  proof others_add_nothing(db.pickups.contents(), ids, stand_id, sku)
  total
}

fn count_in(stored: Private<Pickup>, stand_id: Str, sku: Sku) -> Size {
  claim result == held_by(stored, stand_id, sku)

  saved = stored.read(private_rows.read_as(stored.owner)) else panic("an owner can read their row")
  if saved.stand_id != stand_id or not saved.status.is_open() { return 0 }
  saved.lines.sum(line => if line.sku == sku { Int(line.quantity) } else { 0 })
}

// A sum over some of the rows is the sum over all of them, if the rest hold none of the item.
pub proof fn others_add_nothing(
  rows: SpecMap<Text, Private<Pickup>>,
  ids: [Text],
  stand_id: Str,
  sku: Sku,
) {
  require every i in 0..ids.size {
    every j in 0..i { ids[i] != ids[j] }
  }

  require every id: Text { ids.has(id) or held_by(rows.get(id), stand_id, sku) == 0 }
  claim ids.sum(id => held_by(rows.get(id), stand_id, sku))
    == rows.entry_list().sum(entry => held_by(entry.value, stand_id, sku))

  if ids.first() is some(first) {
    others_add_nothing(rows.without(first), ids[1..], stand_id, sku)
    sum_same(
      ids[1..],
      id => held_by(rows.get(id), stand_id, sku),
      id => held_by(rows.without(first).get(id), stand_id, sku),
    )
  }
}
