// The fan's bag, which stays on their device until they reserve it. Nothing in it is held yet.
import json { Json }
import storage
import ../../share/bag { BagLine, Quantity }
import ../../share/goods { Sku, Usd }
import ../../src/shop { Catalog, ShopProduct }

// `seat` is the section as it was typed, which is kept for the next order too.
data Saved { lines: List<BagLine> = [], seat: Text = "" }

Saved is Json

live saved = storage.slot("bag", Saved {})

pub live lines = @saved.value.lines
pub live seat = @saved.value.seat
pub live item_count = @lines.sum(line => Int(line.quantity))

pub fn quantity_of(sku: Sku) -> Int { @lines.first_where(line => line.sku == sku)?.quantity else 0 }

pub fn set_seat(typed: Str) {
  @saved.change(it => { it.seat = typed })
}

// The fan may have added to the bag while their order was on its way, and that stays.
pub fn take_out(ordered: [BagLine]) {
  for line in ordered {
    set_quantity(line.sku, quantity_of(line.sku) - line.quantity)
  }
}

// A quantity of 0 or less takes the item out.
pub fn set_quantity(sku: Sku, count: Int) {
  @saved.change(it => {
    match (it.lines.find_where(line => line.sku == sku), Quantity.of(count)) {
      (some(at), some(quantity)) => it.lines[at].quantity = quantity
      (none, some(quantity)) => it.lines.push(BagLine { sku, quantity })
      (_, none) => it.lines.retain(line => line.sku != sku)
    }
  })
}

// Returns none if it's no longer on sale.
pub fn product_of(catalog: Catalog, sku: Sku) -> ShopProduct? {
  catalog.products.first_where(product => product.id == sku.product_id)
}

pub fn total(catalog: Catalog) -> Usd {
  @lines.sum(line => Usd(product_of(catalog, line.sku)?.price else 0) * line.quantity)
}
