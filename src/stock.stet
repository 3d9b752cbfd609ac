// How a manager keeps count of what each stand has.
import calls { Edit }
import fields
import server/backend { Staff }
import ../share/goods { Count, ItemSize, Sku }
import ../share/plan { item_name }
import ./holds
import ./products { ListedProduct, ProductDetails }
import ./shelf { Shelf, ShelfKey, shelf_key }
import ./stands { ListedStand }
import ./state { State }

// `is_confirmed` is the manager's word that a reported size's count is right. It's never saved.
// `recounts` is how a form learns that a count with no reply was saved.
pub data SizeCount {
  key size: ItemSize,
  on_hand: Count,
  needs_recount: Bool = false,
  is_confirmed: Bool = false,
  recounts: Int = 0,
}

// This has all that a save overwrites. So a form's save is stopped if any of it has changed unseen.
// `events` adds up `State.events` for the product at this stand. It only rises, so no event is
// hidden by a later one, and a count that's typed again isn't taken for a repeat.
pub data ProductCounts { sizes: List<SizeCount>, events: Int = 0 }

pub data SizeNote { size: ItemSize, held: Int }

// One product at one stand. The notes are apart from the counts, so that a new order doesn't
// disturb a manager who is typing.
pub data ProductStock { product: ListedProduct, counts: ProductCounts, notes: List<SizeNote> }

// One item at every stand. `free` is in the order of the sheet's stands.
pub data StockRow {
  key id: Text,
  product: Text,
  size: Text,
  on_hand: Int,
  held: Int,
  free: List<Int>,
}

pub StockRow is fields.Fields

pub data StockSheet { stands: List<ListedStand>, rows: List<StockRow> }

fn counts_of(db: State, stand_id: Str, product_id: Str) -> ProductCounts {
  // A size that has been dropped can still have a void.
  events = ItemSize.all.sum(size => db.events(stand_id, Sku { product_id, size }))
  sizes = products.find(db, product_id).sizes.map(size => {
    Shelf { on_hand, needs_recount, recounts } = db.shelf(stand_id, Sku { product_id, size })
    SizeCount { size, on_hand, needs_recount, recounts }
  })

  ProductCounts { sizes, events }
}

export query at_stand(_: Staff, db: State, stand_id: Text) -> List<ProductStock> {
  _ = stands.find(db, stand_id)
  db.products.all().to_list().map(((id, product)) => ProductStock {
    product: ListedProduct { id, details: ProductDetails(product) },
    counts: counts_of(db, stand_id, id),
    notes: product.sizes.map(size => note_on(db, stand_id, Sku { product_id: id, size })),
  })
}

fn note_on(db: State, stand_id: Str, sku: Sku) -> SizeNote {
  SizeNote { size: sku.size, held: db.held(stand_id, sku) }
}

export query everywhere(_: Staff, db: State) -> StockSheet {
  listed = stands.listed(db)
  var rows = List<StockRow>()
  for (product_id, product) in db.products.all().to_list() {
    for size in product.sizes {
      sku = Sku { product_id, size }
      rows.push(StockRow {
        id: "{product_id}-{size.name}",
        product: product.name,
        size: size.label,
        on_hand: listed.sum(stand => Int(db.shelf(stand.id, sku).on_hand)),
        held: listed.sum(stand => Int(db.held(stand.id, sku))),
        free: listed.map(stand => Int(db.free(stand.id, sku))),
      })
    }
  }

  StockSheet { stands: listed, rows }
}

// Saves the sizes of one product that were changed or confirmed, and offers those again. Since this
// takes an Edit, it can't undo anything that has happened to them since the form was opened.
export mutation recount(
  _: Staff,
  edit db: State,
  stand_id: Text,
  product_id: Text,
  change: Edit<ProductCounts>,
) -> ProductCounts {
  spec entered = change.over(counts_of(old db, stand_id, product_id)).sizes catch _ {
    List<SizeCount>()
  }

  claim if succeeds {
    changes_only_entered(old db, db, stand_id, product_id, entered)
  }

  _ = stands.find(db, stand_id)
  saved = counts_of(db, stand_id, product_id)
  counts = change.over(saved).sizes
  if counts.map(it => it.size) != saved.sizes.map(it => it.size) {
    fail calls.invalid("Give a count for each of this product's sizes.")
  }

  for i, count in counts {
    invariant holds.stays_covered(old db, db)
    invariant changes_only_entered(old db, db, stand_id, product_id, counts)
    invariant every key: ShelfKey {
      db.shelves.row(key) == (old db).shelves.row(key)
        or (db.shelves.row(key) is some(shelf)
          and shelf.recounts > ((old db).shelves.row(key)?.recounts else 0))
    }

    if count.on_hand == saved.sizes[i].on_hand and not count.is_confirmed { continue }
    sku = Sku { product_id, size: count.size }
    check_covers_holds(db, stand_id, sku, count.on_hand)
    counted = Shelf { on_hand: count.on_hand, recounts: db.shelf(stand_id, sku).recounts + 1 }
    db.shelves.put(shelf_key(stand_id, sku), counted)
  }

  counts_of(db, stand_id, product_id)
}

// Whether every shelf in the stadium keeps its count and its report, unless the manager changed or
// confirmed that very one.
spec fn changes_only_entered(
  before: State,
  after: State,
  stand_id: Str,
  product_id: Str,
  entered: [SizeCount],
) -> Bool {
  every id: Text {
    every sku: Sku {
      after.shelf(id, sku) == before.shelf(id, sku) or any count in entered {
        id == stand_id
          and sku == Sku { product_id, size: count.size }
          and (count.is_confirmed or count.on_hand != before.shelf(id, sku).on_hand)
          and after.shelf(id, sku).on_hand == count.on_hand
      }
    }
  }
}

fn check_covers_holds(db: State, stand_id: Str, sku: Sku, count: Count) {
  claim succeeds == (count >= holds.promised(db, stand_id, sku))

  held = holds.count(db, stand_id, sku)
  if count >= held { return }
  name = item_name(products.find(db, sku.product_id).name, sku.size)
  fail calls.invalid(
    "Fans are waiting for {held} of {name}. To count fewer, cancel their pickups first."
  )
}
