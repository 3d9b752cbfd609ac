// A shelf is what one stand has of one size of a product, including what it holds for fans.
import server/store
import ../share/goods { Count, Sku }

// It needs a recount once a worker has failed to find one. Only `stock.recount` adds to `recounts`,
// which is how the rules tell a recount from any other change that a manager makes.
pub data Shelf { on_hand: Count = 0, needs_recount: Bool = false, recounts: Int = 0 }

// Earlier releases counted some voids here. The sales have a record of them all.
pub Shelf is store.Row { removed = ["voids"] }

// The stand's id, the product's id and the size's name.
pub type ShelfKey = (Text, Text, Text)

pub fn shelf_key(stand_id: Str, sku: Sku) -> ShelfKey { (stand_id, sku.product_id, sku.size.name) }

pub type Shelves = store.Table<ShelfKey, Shelf>
