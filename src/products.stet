// How a manager lists what the stands sell.
import calls { Edit }
import unicode
import server/backend { Staff, Tx }
import ../share/bag { Quantity }
import ../share/entry_id { EntryId }
import ../share/goods { Color, ItemSize, Kind, Price, Sku }
import ../share/plan { Line }
import ./state { Name, Product, State }

pub data ProductDetails {
  name: Name,
  price: Price,
  kind: Kind = :jersey,
  color: Color = :navy,
  sizes: List<ItemSize> = [],
  is_on_sale: Bool = true,
}

pub data ListedProduct { key id: Text, details: ProductDetails }

pub fn ProductDetails.new(product: Product) -> ProductDetails {
  Product { name, price, kind, color, sizes, is_on_sale } = product
  ProductDetails { name, price, kind, color, sizes, is_on_sale }
}

pub fn find(db: State, id: Str) -> Product {
  db.products.get(id) else fail calls.not_found("There's no such product.")
}

// Returns the item's product if that's on sale, and still comes in this size.
pub fn find_on_sale(db: State, sku: Sku) -> Product? {
  product = try db.products.get(sku.product_id)
  if product.is_on_sale and product.sizes.has(sku.size) { product } else { none }
}

// Some of one of a product's sizes, with the name and price that it has today.
pub fn line_of(product: Product, sku: Sku, quantity: Quantity) -> Line {
  Product { name, kind, color, price, .. } = product
  Line { sku, name, kind, color, price, quantity }
}

export query list(_: Staff, db: State) -> List<ListedProduct> {
  db.products.all()
    .map(row => ListedProduct { id: row.key(), details: ProductDetails(row.value()) })
}

export mutation add(
  _: Staff,
  edit db: State,
  edit tx: Tx,
  details: ProductDetails,
  _entry_id: EntryId = "",
) -> Text {
  id = tx.new_id()
  db.products.insert(id, checked_product(db, id, details))
  id
}

export mutation update(
  _: Staff,
  edit db: State,
  id: Text,
  change: Edit<ProductDetails>,
  _entry_id: EntryId = "",
) -> ProductDetails {
  saved = find(db, id)
  product = checked_product(db, id, change.over(ProductDetails(saved)))
  for size in saved.sizes {
    if not product.sizes.has(size) { check_none_left(db, Sku { product_id: id, size }) }
  }

  db.products.put(id, product)
  ProductDetails(product)
}

// Returns what to save as the product `id`, with its sizes in order from small to large.
fn checked_product(db: State, id: Str, details: ProductDetails) -> Product {
  ProductDetails { name, price, kind, color, is_on_sale, .. } = details
  for row in db.products.all() {
    if row.key() != id and unicode.name_key(row.value().name) == unicode.name_key(name) {
      fail calls.invalid("Another product has that name.", field: "name")
    }
  }

  sizes = ItemSize.all.filter(size => details.sizes.has(size))
  if sizes.is_empty() { fail calls.invalid("Choose at least one size.") }
  Product { name, price, kind, color, sizes, is_on_sale }
}

fn check_none_left(db: State, sku: Sku) {
  for (stand_id, stand) in db.stands.all().to_list() {
    if db.shelf(stand_id, sku).on_hand > 0 {
      fail calls.invalid(
        "{stand.name} still has some in {sku.size.label}. Set that count to 0 first."
      )
    }
  }
}
