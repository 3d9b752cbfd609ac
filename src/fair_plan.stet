// What the brief asks of a plan, in terms of the saved rows. The claims use these, and the code
// doesn't, so that one slip can't change both.
import ../share/bag { BagLine }
import ../share/goods { Sku }
import ../share/plan { Line, Stop }
import ./holds { quantity_in }
import ./pickup { shelf_key }
import ./state { State }

// ## What a stand may promise

pub spec fn can_spare(db: State, stand_id: Str, sku: Sku) -> Int {
  if db.shelves.row(shelf_key(stand_id, sku))?.needs_recount == true { return 0 }
  holds.on_hand(db, stand_id, sku) - holds.promised(db, stand_id, sku)
}

pub spec fn is_as_listed(db: State, line: Line) -> Bool {
  db.products.row(line.sku.product_id) is some(product)
    and product.is_on_sale
    and product.sizes.has(line.sku.size)
    and line.name == product.name
    and line.price == product.price
}

// The stand is open, and is where the fan is told. It can spare the goods, at today's prices.
pub spec fn can_be_served(db: State, stop: Stop) -> Bool {
  db.stands.row(stop.stand_id) is some(stand)
    and stand.is_open
    and stand.name == stop.stand_name
    and stand.section == stop.section
    and stop.lines.size > 0
    and every line in stop.lines {
      is_as_listed(db, line)
        and quantity_in(stop.lines, line.sku) <= can_spare(db, stop.stand_id, line.sku)
    }
}

pub spec fn asked_for(wanted: [BagLine], sku: Sku) -> Int {
  wanted.sum(line => if line.sku == sku { line.quantity } else { 0 })
}
