// How a manager keeps count of what each stand has.
import calls { Edit }
import server/backend { Staff }
import ../share/goods { Count, ItemSize, Sku }
import ../share/plan { item_name }
import ./pickup { shelf_key }
import ./products { ListedProduct, ProductDetails }
import ./stands
import ./state { Shelf, State }

pub data SizeCount { key size: ItemSize, on_hand: Count }

// One product at one stand.
pub data ProductStock { product: ListedProduct, counts: List<SizeCount> }

fn counts_of(db: State, stand_id: Str, product_id: Str) -> List<SizeCount> {
  products.find(db, product_id).sizes.map(size => {
    SizeCount { size, on_hand: db.shelf(stand_id, Sku { product_id, size }).on_hand }
  })
}

export query at_stand(_: Staff, db: State, stand_id: Text) -> List<ProductStock> {
  _ = stands.find(db, stand_id)
  db.products.all().to_list().map(((id, product)) => ProductStock {
    product: ListedProduct { id, details: ProductDetails(product) },
    counts: counts_of(db, stand_id, id),
  })
}

// Saves what was counted of one product. Since this takes an Edit, it can't undo a sale that was
// made while the form was open.
export mutation recount(
  _: Staff,
  edit db: State,
  stand_id: Text,
  product_id: Text,
  change: Edit<List<SizeCount>>,
) -> List<SizeCount> {
  _ = stands.find(db, stand_id)
  saved = counts_of(db, stand_id, product_id)
  counts = change.over(saved)
  if counts.map(it => it.size) != saved.map(it => it.size) {
    fail calls.invalid("Give a count for each of this product's sizes.")
  }

  for count in counts {
    sku = Sku { product_id, size: count.size }
    check_covers_holds(db, stand_id, sku, count.on_hand)
    db.shelves.put(shelf_key(stand_id, sku), Shelf { on_hand: count.on_hand })
  }

  counts
}

fn check_covers_holds(db: State, stand_id: Str, sku: Sku, count: Count) {
  held = db.held(stand_id, sku)
  if count >= held { return }
  name = item_name(products.find(db, sku.product_id).name, sku.size)
  fail calls.invalid(
    "Fans are waiting for {held} of {name}. To count fewer, cancel their pickups first."
  )
}
