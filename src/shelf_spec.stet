// What may happen to a shelf's count, in terms of the saved rows. The claims use these, and the
// code doesn't, so that one slip can't change both.
import server/private_rows { Private }
import ../share/goods { Sku }
import ../share/plan { Line }
import ./move { Move }
import ./pickup { Pickup }
import ./private_row { inside }
import ./sale { Sale }
import ./shelf { ShelfKey, Shelves, shelf_key }
import ./shelf_rules
import ./state { State }

pub spec fn on_hand(db: State, stand_id: Str, sku: Sku) -> Int {
  db.shelves.row(shelf_key(stand_id, sku))?.on_hand else 0
}

pub spec fn quantity_in(lines: [Line], sku: Sku) -> Int {
  claim result >= 0
  claim (result > 0) == any line in lines { line.sku == sku }

  lines.sum(line => if line.sku == sku { line.quantity } else { 0 })
}

// ## Counts follow the goods

spec fn handed_over_in(row: Private<Pickup>?, stand_id: Str, sku: Sku) -> Int {
  saved = inside(row) else return 0
  if saved.stand_id == stand_id and saved.status is :collected(_) {
    quantity_in(saved.lines, sku)
  } else {
    0
  }
}

// What a walk-up sale took, less what its void gave back.
spec fn sold_in(row: Private<Sale>?, stand_id: Str, sku: Sku) -> Int {
  saved = inside(row) else return 0
  if row?.owner != stand_id { return 0 }
  void = saved.voided else return quantity_in(saved.lines, sku)
  quantity_in(saved.lines, sku) - quantity_in(void.returned, sku)
}

// What a move took from a stand, which is negative at the stand that it went to.
spec fn moved_from(moved: Move, stand_id: Str, sku: Sku) -> Int {
  if moved.sku != sku { return 0 }
  spec left: Int = if moved.from_id == stand_id { moved.quantity } else { 0 }
  spec arrived: Int = if moved.to_id == stand_id { moved.quantity } else { 0 }
  left - arrived
}

// Whether every count has fallen by just what was handed over, sold or moved away, or else was
// recounted.
pub spec fn counts_follow_goods(before: State, after: State, may_recount: Bool) -> Bool {
  every stand_id: Text {
    every sku: Sku {
      spec gone = after.pickups.sum(row => handed_over_in(row, stand_id, sku))
        - before.pickups.sum(row => handed_over_in(row, stand_id, sku))
        + after.sales.sum(row => sold_in(row, stand_id, sku))
        - before.sales.sum(row => sold_in(row, stand_id, sku))
        + after.moves.sum(row => moved_from(row, stand_id, sku))
        - before.moves.sum(row => moved_from(row, stand_id, sku))
      on_hand(before, stand_id, sku) - on_hand(after, stand_id, sku) == gone
        or (may_recount
          and gone == 0
          and shelf_rules.is_counted_afresh(before, after, shelf_key(stand_id, sku)))
    }
  }
}

// ## Taking goods off the shelves, and putting them back

// Whether just these lines have come off one stand's counts.
pub spec fn are_taken(before: Shelves, after: Shelves, stand_id: Str, lines: [Line]) -> Bool {
  after.has_same_origin(before) and every id: Text {
    every sku: Sku {
      (before.row(shelf_key(id, sku))?.on_hand else 0)
          - (after.row(shelf_key(id, sku))?.on_hand else 0)
        == if id == stand_id { quantity_in(lines, sku) } else { 0 }
    }
  }
}

pub spec fn keep_recounts_and_reports(before: Shelves, after: Shelves) -> Bool {
  after.has_same_origin(before) and every key: ShelfKey {
    (after.row(key)?.recounts else 0) == (before.row(key)?.recounts else 0)
      and (after.row(key)?.needs_recount == true) == (before.row(key)?.needs_recount == true)
  }
}

// ## Voids

// How many of an item a void owes its stand's count. That's never more than the sale took, and is
// nothing once the shelf has been recounted.
pub spec fn due_back(db: State, stand_id: Str, sold: Sale, sku: Sku) -> Int {
  opaque

  spec is_listed = db.products.row(sku.product_id) is some(product) and product.sizes.has(sku.size)
  spec recounts = db.shelves.row(shelf_key(stand_id, sku))?.recounts else 0
  if is_listed and sold.recounts.has((sku, recounts)) { quantity_in(sold.lines, sku) } else { 0 }
}

// Whether each new void gives back just what's due.
pub spec fn voids_return_dues(before: State, after: State) -> Bool {
  every id: Text {
    if before.sales.row(id) is some(stored)
        and inside(some(stored)) is some(sold)
        and sold.voided is none
        and inside(after.sales.row(id))?.voided is some(void) {
      every sku: Sku {
        quantity_in(void.returned, sku) == due_back(before, stored.owner, sold, sku)
      }
    }
  }
}
