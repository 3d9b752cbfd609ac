// The fan's bag, which stays on their device until they reserve it. Nothing in it is held yet.
import json { Json }
import page
import storage
import ../../share/bag { BagLine, Quantity }
import ../../share/goods { Sku, Usd }
import ../../src/shop { Catalog, ShopProduct }

// `seat` is the section as it was typed, which is kept for the next order too.
data Saved { lines: List<BagLine> = [], seat: Text = "" }

Saved is Json

live saved = storage.slot("bag", Saved {})

pub live lines = @saved.value.lines
pub live seat = @saved.value.seat
pub live item_count = @lines.sum(line => Int(line.quantity))

pub fn quantity_of(sku: Sku) -> Int { @lines.first_where(line => line.sku == sku)?.quantity else 0 }

pub fn set_seat(typed: Str) {
  @saved.change(it => { it.seat = typed })
}

// A quantity of 0 or less takes the item out.
pub fn set_quantity(sku: Sku, count: Int) {
  @saved.change(it => {
    match (it.lines.find_where(line => line.sku == sku), Quantity.of(count)) {
      (some(at), some(quantity)) => it.lines[at].quantity = quantity
      (none, some(quantity)) => it.lines.push(BagLine { sku, quantity })
      (_, none) => it.lines.retain(line => line.sku != sku)
    }
  })
}

// Returns none if it's no longer on sale.
pub fn product_of(catalog: Catalog, sku: Sku) -> ShopProduct? {
  catalog.products.first_where(product => product.id == sku.product_id)
}

pub fn total(catalog: Catalog) -> Usd {
  @lines.sum(line => Usd(product_of(catalog, line.sku)?.price else 0) * line.quantity)
}

// ## Ordering it

// A bag that has been sent to be reserved, until the fan has seen its order. `order_id` is none
// until that's known to have been saved.
pub data SentBag { id: Text, order_id: Text? = none }

pub SentBag is Json

// This area outlasts a browser that's killed.
live sent_slot = storage.slot<SentBag?>("sent bag", none, area: :unsent)

pub live sent = @sent_slot.value

// Every try has the same id until one is known to have been saved, so only one can be.
pub fn id_to_send() -> Text {
  if @sent is some(earlier) and earlier.order_id is none { return earlier.id }
  id = page.uuid()
  @sent_slot.set(SentBag { id })
  id
}

// Takes an order's goods out, once. Whatever the fan has added since stays.
pub fn note_ordered(id: Str, order_id: Str, ordered: [BagLine]) {
  if @sent != (SentBag { id }) { return }
  @sent_slot.set(SentBag { id, order_id })
  for line in ordered {
    set_quantity(line.sku, quantity_of(line.sku) - line.quantity)
  }
}

pub fn note_seen(order_id: Str) {
  if @sent?.order_id == order_id { @sent_slot.set(none) }
}
