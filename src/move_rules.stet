// What `State.rules` asks of a move. As with pickups, the mutation makes its own checks, and
// doesn't call these.
import ./move { Move }
import ./pickup { ShelfKey, shelf_key }
import ./state { State }

// Otherwise goods could leave for a shelf that no screen shows.
pub fn is_between_listed_shelves(db: State, moved: Move) -> Bool {
  moved.from_id != moved.to_id
    and db.stands.has(moved.from_id)
    and db.stands.has(moved.to_id)
    and db.products.get(moved.sku.product_id) is some(product)
    and product.sizes.has(moved.sku.size)
}

pub fn shelves_of(moved: Move) -> List<ShelfKey> {
  [shelf_key(moved.from_id, moved.sku), shelf_key(moved.to_id, moved.sku)]
}

// How many this change moves off a shelf, less those that it moves there.
pub fn moved_away(before: State, after: State, key: ShelfKey) -> i128 {
  after.moves.total_change(before.moves, moved => {
    quantity_if_at(key, moved.from_id, moved) - quantity_if_at(key, moved.to_id, moved)
  })
}

fn quantity_if_at(key: ShelfKey, stand_id: Str, moved: Move) -> Int {
  if shelf_key(stand_id, moved.sku) == key { moved.quantity } else { 0 }
}
