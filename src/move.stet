// A move is some of one item, which a runner took from one stand to another. Its row is how the
// rules tell those two changes of count from any others.
import server/store
import ../share/goods { Sku }
import ./shelf { ShelfKey, shelf_key }

pub type MoveQuantity = Int where 1 <= it <= 99_999, "Enter a whole number from 1 to 99999."

pub data Move { sku: Sku, from_id: Text, to_id: Text, quantity: MoveQuantity }

// A move is an event at both of its shelves.
pub data MoveIndexes { shelf_events: store.Index<ShelfKey> }

pub MoveIndexes is store.Indexes<Text, Move> {
  fn add_keys(edit self, _id: Text, moved: Move) {
    @shelf_events.add(shelf_key(moved.from_id, moved.sku))
    @shelf_events.add(shelf_key(moved.to_id, moved.sku))
  }
}
