// What the rules on every subject share.
import server/private_rows { Private }
import ../share/plan { Line }
import ./shelf { shelf_key }
import ./state { State }

// Who is making a change. `stand_id` is where they work.
pub data Actor { id: Text, is_manager: Bool, stand_id: Text? }

// The rules may look inside anyone's row. main.stet stops other code from calling this.
pub fn contents<T: Copy>(stored: Private<T>) -> T {
  stored.read(private_rows.read_as(stored.owner)) else panic("an owner can read their own row")
}

// Whether a stand may promise or sell this line's item, at the name and price that the line has.
pub fn is_on_offer(db: State, stand_id: Str, line: Line) -> Bool {
  product = db.products.get(line.sku.product_id) else return false
  product.is_on_sale
    and product.sizes.has(line.sku.size)
    and line.name == product.name
    and line.price == product.price
    and db.shelves.get(shelf_key(stand_id, line.sku))?.needs_recount != true
}
