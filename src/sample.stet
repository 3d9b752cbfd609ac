// A made-up stadium, so that a manager can try the app before listing their own.
import calls
import server/backend { Staff, Tx }
import ../share/goods { Count, ItemSize, Sku }
import ../share/ring { Ring }
import ./shelf { Shelf, shelf_key }
import ./state { Product, Stand, State }

const sample_stands: List<Stand> = [
  Stand { name: "North Team Store", section: 101 },
  Stand { name: "Gate B Kiosk", section: 106 },
  Stand { name: "East End Kits", section: 111 },
  Stand { name: "South Superstore", section: 117 },
  Stand { name: "Family Corner", section: 122 },
  Stand { name: "Gate F Cart", section: 128 },
]

const adult: List<ItemSize> = [:s, :m, :l, :xl, :xxl]
const youth: List<ItemSize> = [:youth_s, :youth_m, :youth_l]
const one_size: List<ItemSize> = [:one_size]

// Each product, with how many of a size each stand has. No stand has them all, so that some orders
// are split.
const sample_products: List<(Product, List<Count>)> = [
  (
    Product { name: "Home Jersey", price: 89.99, kind: :jersey, color: :navy, sizes: adult },
    [12, 0, 8, 15, 0, 0],
  ),
  (
    Product { name: "Away Jersey", price: 89.99, kind: :jersey, color: :white, sizes: adult },
    [0, 0, 3, 6, 0, 0],
  ),
  (
    Product { name: "Crest Hoodie", price: 64, kind: :hoodie, color: :blue, sizes: adult },
    [7, 0, 0, 9, 4, 0],
  ),
  (
    Product { name: "Junior Star Tee", price: 22, kind: :tee, color: :gold, sizes: youth },
    [5, 0, 0, 0, 14, 0],
  ),
  (
    Product { name: "Classic Cap", price: 28, kind: :cap, color: :navy, sizes: one_size },
    [30, 18, 12, 25, 0, 9],
  ),
  (
    Product { name: "Bobble Beanie", price: 24, kind: :beanie, color: :red, sizes: one_size },
    [0, 10, 0, 0, 6, 8],
  ),
  (
    Product { name: "Matchday Scarf", price: 19.5, kind: :scarf, color: :gold, sizes: one_size },
    [40, 25, 20, 35, 15, 20],
  ),
  (
    Product { name: "Champions Mug", price: 14, kind: :mug, color: :blue, sizes: one_size },
    [0, 3, 0, 0, 0, 0],
  ),
]

export mutation load(_: Staff, edit db: State, edit tx: Tx) {
  if db.stands.size() > 0 or db.products.size() > 0 or db.pickups.size() > 0 {
    fail calls.invalid("The sample can only be loaded while there are no stands or products.")
  }

  db.ring = Ring {}
  var stand_ids = List<Text>()
  for stand in sample_stands {
    invariant every key: Text {
      if db.stands.row(key) is some(added) { 101 <= added.section <= 132 }
    }

    id = tx.new_id()
    db.stands.insert(id, stand)
    stand_ids.push(id)
  }

  for (product, counts) in sample_products {
    product_id = tx.new_id()
    db.products.insert(product_id, product)
    for i, stand_id in stand_ids {
      for size in product.sizes {
        // The largest size is scarce, as it is in real shops.
        on_hand = if size is :xxl { counts[i] / 8 } else { counts[i] }
        db.shelves.put(shelf_key(stand_id, Sku { product_id, size }), Shelf { on_hand })
      }
    }
  }
}
