// How many of an item a stand holds for fans, worked out from the pickups themselves.
//
// The index has that total too, as `State.held`, but a proof can't see how the store adds it up. So
// a mutation that promises goods counts them here. Screens and the check at each save use the
// index, which is quicker, and which a slip here can't change.
import server/private_rows { Private }
import ../share/goods { Sku }
import ../share/plan { Line }
import ./move { Move }
import ./pickup { Pickup, shelf_key }
import ./sale { Sale }
import ./shelf_rules
import ./state { State }

// ## What the brief asks for

pub spec fn quantity_in(lines: [Line], sku: Sku) -> Int {
  claim result >= 0
  claim (result > 0) == any line in lines { line.sku == sku }

  lines.sum(line => if line.sku == sku { line.quantity } else { 0 })
}

// A pickup holds its goods until it's collected or canceled.
pub spec fn held_by(row: Private<Pickup>?, stand_id: Str, sku: Sku) -> Int {
  saved = pickup.inside(row) else return 0
  if saved.stand_id == stand_id and saved.status is :waiting | :ready {
    quantity_in(saved.lines, sku)
  } else {
    0
  }
}

// This goes through every pickup, and uses no index.
pub spec fn promised(db: State, stand_id: Str, sku: Sku) -> Int {
  db.pickups.sum(row => held_by(row, stand_id, sku))
}

pub spec fn on_hand(db: State, stand_id: Str, sku: Sku) -> Int {
  db.shelves.row(shelf_key(stand_id, sku))?.on_hand else 0
}

// Whether every shelf that had enough for its open pickups still has.
pub spec fn stays_covered(before: State, after: State) -> Bool {
  every stand_id: Text {
    every sku: Sku {
      if promised(before, stand_id, sku) <= on_hand(before, stand_id, sku) {
        promised(after, stand_id, sku) <= on_hand(after, stand_id, sku)
      }
    }
  }
}

// `State.rules` proves `stays_covered` of every change, so this stays true.
pub proof fn starts_covered(stand_id: Str, sku: Sku) {
  claim promised(State {}, stand_id, sku) <= on_hand(State {}, stand_id, sku)
}

spec fn sold_in(row: Private<Pickup>?, stand_id: Str, sku: Sku) -> Int {
  saved = pickup.inside(row) else return 0
  if saved.stand_id == stand_id and saved.status is :collected(_) {
    quantity_in(saved.lines, sku)
  } else {
    0
  }
}

// What a walk-up sale took, less what its void gave back.
spec fn taken_by(row: Private<Sale>?, stand_id: Str, sku: Sku) -> Int {
  saved = pickup.inside(row) else return 0
  if row?.owner != stand_id { return 0 }
  void = saved.voided else return quantity_in(saved.lines, sku)
  quantity_in(saved.lines, sku) - quantity_in(void.returned, sku)
}

// What a move took from a stand, which is negative at the stand that it went to.
spec fn moved_from(moved: Move, stand_id: Str, sku: Sku) -> Int {
  if moved.sku != sku { return 0 }
  spec left: Int = if moved.from_id == stand_id { moved.quantity } else { 0 }
  spec arrived: Int = if moved.to_id == stand_id { moved.quantity } else { 0 }
  left - arrived
}

// Whether every count has fallen by just what was handed over, sold or moved away, or else was
// recounted.
pub spec fn counts_follow_goods(before: State, after: State, may_recount: Bool) -> Bool {
  every stand_id: Text {
    every sku: Sku {
      spec gone = after.pickups.sum(row => sold_in(row, stand_id, sku))
        - before.pickups.sum(row => sold_in(row, stand_id, sku))
        + after.sales.sum(row => taken_by(row, stand_id, sku))
        - before.sales.sum(row => taken_by(row, stand_id, sku))
        + after.moves.sum(row => moved_from(row, stand_id, sku))
        - before.moves.sum(row => moved_from(row, stand_id, sku))
      on_hand(before, stand_id, sku) - on_hand(after, stand_id, sku) == gone
        or (may_recount
          and gone == 0
          and shelf_rules.is_counted_afresh(before, after, shelf_key(stand_id, sku)))
    }
  }
}

// How many of an item a void owes its stand's count. That's never more than the sale took, and is
// nothing once the shelf has been recounted.
pub spec fn due_back(db: State, stand_id: Str, sold: Sale, sku: Sku) -> Int {
  opaque

  spec is_listed = db.products.row(sku.product_id) is some(product) and product.sizes.has(sku.size)
  spec recounts = db.shelves.row(shelf_key(stand_id, sku))?.recounts else 0
  if is_listed and sold.recounts.has((sku, recounts)) { quantity_in(sold.lines, sku) } else { 0 }
}

// Whether each new void gives back just what's due.
pub spec fn voids_return_dues(before: State, after: State) -> Bool {
  every id: Text {
    if before.sales.row(id) is some(stored)
        and pickup.inside(some(stored)) is some(sold)
        and sold.voided is none
        and pickup.inside(after.sales.row(id))?.voided is some(void) {
      every sku: Sku {
        quantity_in(void.returned, sku) == due_back(before, stored.owner, sold, sku)
      }
    }
  }
}

// Whether each stand that holds something for a fan is still where they were sent.
pub spec fn stands_stay_put(before: State, after: State) -> Bool {
  every stand_id: Text {
    every id: Text {
      if pickup.is_open_at(after.pickups.row(id), stand_id)
          and before.stands.row(stand_id) is some(stand) {
        after.ring == before.ring and after.stands.row(stand_id)?.section == stand.section
      }
    }
  }
}

// ## Counting

// This looks inside other fans' pickups, and gives away only the total.
pub fn count(db: State, stand_id: Str, sku: Sku) -> Size {
  claim result == promised(db, stand_id, sku)

  ids = db.pickups.all_with_key(it => it.held, shelf_key(stand_id, sku)).keys()
  var total: Size = 0
  for done, id in ids {
    invariant total == ids[..done].sum(it => held_by(db.pickups.row(it), stand_id, sku))

    total += count_in(db.pickups.get(id) else panic("the index lists saved rows"), stand_id, sku)
  }

  proof others_add_nothing(db.pickups.contents(), ids, stand_id, sku)
  total
}

fn count_in(stored: Private<Pickup>, stand_id: Str, sku: Sku) -> Size {
  claim result == held_by(stored, stand_id, sku)

  saved = stored.read(private_rows.read_as(stored.owner)) else panic("an owner can read their row")
  if saved.stand_id != stand_id or not saved.status.is_open() { return 0 }
  saved.lines.sum(line => if line.sku == sku { Int(line.quantity) } else { 0 })
}

// A sum over some of the rows is the sum over all of them, if the rest hold none of the item.
pub proof fn others_add_nothing(
  rows: SpecMap<Text, Private<Pickup>>,
  ids: [Text],
  stand_id: Str,
  sku: Sku,
) {
  require every i in 0..ids.size {
    every j in 0..i { ids[i] != ids[j] }
  }

  require every id: Text { ids.has(id) or held_by(rows.get(id), stand_id, sku) == 0 }
  claim ids.sum(id => held_by(rows.get(id), stand_id, sku))
    == rows.entry_list().sum(entry => held_by(entry.value, stand_id, sku))

  if ids.first() is some(first) {
    others_add_nothing(rows.without(first), ids[1..], stand_id, sku)
    sum_same(
      ids[1..],
      id => held_by(rows.get(id), stand_id, sku),
      id => held_by(rows.without(first).get(id), stand_id, sku),
    )
  }
}
