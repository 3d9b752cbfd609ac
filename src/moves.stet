// How a manager moves stock from one stand to another.
import calls
import server/backend { Staff, Tx }
import ../share/entry_id { EntryId }
import ../share/goods { Count, ItemSize, Sku }
import ../share/plan { item_name }
import ./holds
import ./move { Move, MoveQuantity }
import ./products
import ./shelf { Shelf, shelf_key }
import ./shelf_spec
import ./stands
import ./state { State }

// This has no counts, so a sale that's made while the form is open needn't stop the move.
pub data MoveDetails {
  product_id: Text,
  size: ItemSize,
  from_id: Text,
  to_id: Text,
  quantity: MoveQuantity,
  entry_id: EntryId = "",
}

// Returns a sentence that says what was moved.
export mutation add(_: Staff, edit db: State, edit tx: Tx, details: MoveDetails) -> Text {
  // Just what the manager entered is moved, and every other count, report and row stays as it was.
  claim if succeeds {
    moves_just(old db, db, details)
      and identical(db, State { ..old db, shelves: db.shelves, moves: db.moves })
  }

  // The two stands have as many between them as they had, so the stadium does too.
  claim if succeeds {
    every sku: Sku {
      between_both(db, details, sku) == between_both(old db, details, sku)
    }
  }

  MoveDetails { product_id, size, from_id, to_id, quantity, entry_id: _ } = details
  sku = Sku { product_id, size }
  product = products.find(db, product_id)
  if not product.sizes.has(size) {
    fail calls.invalid("{product.name} doesn't come in {size.label}.", field: "size")
  }

  if from_id == to_id {
    fail calls.invalid("Choose two different stands.", field: "to_id")
  }

  item = item_name(product.name, size)
  (from_name, to_name) = (stands.find(db, from_id).name, stands.find(db, to_id).name)
  lowered = shelf_without(db, from_id, sku, quantity, item)
  raised = shelf_with(db, to_id, sku, quantity, item)
  db.shelves.put(shelf_key(from_id, sku), lowered)
  db.shelves.put(shelf_key(to_id, sku), raised)
  db.moves.insert(tx.new_id(), Move { sku, from_id, to_id, quantity })
  "Moved {quantity} × {item} from {from_name} to {to_name}."
}

spec fn moves_just(before: State, after: State, entered: MoveDetails) -> Bool {
  every id: Text {
    every sku: Sku {
      spec is_item = sku == Sku { product_id: entered.product_id, size: entered.size }
      spec rise = shelf_spec.on_hand(after, id, sku) - shelf_spec.on_hand(before, id, sku)
      spec is_rise_right = if is_item and id == entered.from_id {
        rise == -Int(entered.quantity)
      } else if is_item and id == entered.to_id {
        rise == entered.quantity
      } else {
        rise == 0
      }

      is_rise_right
        and Shelf { ..after.shelf(id, sku), on_hand: 0 }
          == Shelf { ..before.shelf(id, sku), on_hand: 0 }
    }
  }
}

spec fn between_both(db: State, entered: MoveDetails, sku: Sku) -> Int {
  shelf_spec.on_hand(db, entered.from_id, sku) + shelf_spec.on_hand(db, entered.to_id, sku)
}

// Returns the shelf as it would be with that many fewer, unless it can't spare them.
fn shelf_without(db: State, stand_id: Str, sku: Sku, quantity: MoveQuantity, item: Str) -> Shelf {
  (name, shelf) = (stands.find(db, stand_id).name, db.shelf(stand_id, sku))
  spare = holds.unheld(db, stand_id, sku, shelf)
  if quantity <= spare { return Shelf { ..shelf, on_hand: shelf.on_hand - quantity } }
  held = Int(shelf.on_hand) - spare
  reason = if held == 0 {
    "{name} has {shelf.on_hand} of {item}, which is too few."
  } else {
    "{name} has {shelf.on_hand} of {item} and is holding {held} for fans, which leaves {spare} to move."
  }

  fail calls.invalid(reason, field: "quantity")
}

// Returns the shelf as it would be with that many more, unless it has no room for them. A void
// can't be refused for lack of room, so its goods need theirs too.
fn shelf_with(db: State, stand_id: Str, sku: Sku, quantity: MoveQuantity, item: Str) -> Shelf {
  (name, shelf) = (stands.find(db, stand_id).name, db.shelf(stand_id, sku))
  (raised, voidable) = (Int(shelf.on_hand) + quantity, db.voidable(stand_id, sku))
  if Count.of(raised + voidable) is not none { return Shelf { ..shelf, on_hand: raised } }
  has = "{name} has {Int(shelf.on_hand).with_commas()} of {item}"
  reason = if voidable == 0 {
    "{has}, and no count may pass 99,999."
  } else {
    "{has}, and voids of its sales could give back {voidable.with_commas()} more. No count may pass 99,999."
  }

  fail calls.invalid(reason, field: "quantity")
}
