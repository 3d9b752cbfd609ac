// How a stand's workers sell to people who walk up.
import calls { Seen }
import server/backend { Tx, User }
import server/private_rows { Private }
import ../share/bag { max_lines }
import ../share/entry_id { EntryId }
import ../share/goods { Color, ItemSize, Kind, Price, Sku }
import ../share/plan { Line }
import ../share/selling { terms_changed }
import ../share/status { Payment }
import ./access
import ./fair_plan
import ./holds
import ./private_row { inside }
import ./products
import ./sale { Sale }
import ./shelf_spec
import ./shelves
import ./stands
import ./state { Product, State }

pub data TillSize { key size: ItemSize, free: Int, needs_recount: Bool }

pub data TillProduct {
  key id: Text,
  name: Text,
  price: Price,
  kind: Kind,
  color: Color,
  sizes: List<TillSize>,
}

pub data Till { stand_id: Text, stand_name: Text, is_open: Bool, products: List<TillProduct> }

// What a worker has picked, as their till showed it.
pub data Basket { stand_id: Text, lines: List<Line> }

export query goods_on_sale(user: User, db: State) -> Till {
  stand_id = access.stand_of(db, user)
  stand = stands.find(db, stand_id)
  on_sale = db.products.all().to_list().filter(((_, product)) => product.is_on_sale)
  Till {
    stand_id,
    stand_name: stand.name,
    is_open: stand.is_open,
    products: on_sale.map(((id, product)) => till_product(db, stand_id, id, product)),
  }
}

fn till_product(db: State, stand_id: Str, id: Str, product: Product) -> TillProduct {
  Product { name, price, kind, color, .. } = product
  sizes = product.sizes.map(size => {
    sku = Sku { product_id: id, size }
    TillSize {
      size,
      free: db.free(stand_id, sku),
      needs_recount: db.shelf(stand_id, sku).needs_recount,
    }
  })

  TillProduct { id, name, price, kind, color, sizes }
}

// Records a sale, and returns its id. The basket's stand and prices are only compared with the
// saved ones, so it can't be used to choose either.
export mutation sell(
  user: User,
  edit db: State,
  edit tx: Tx,
  seen: Seen<Basket>,
  payment: Payment,
  _entry_id: EntryId = "",
) -> Text {
  spec basket = seen.value

  // Just what the worker agreed to is recorded, at the stand that they were shown.
  claim if succeeds {
    (old db).sales.row(result) is none
      and db.sales.row(result)?.owner == basket.stand_id
      and inside(db.sales.row(result)) is some(saved)
      and saved.lines == basket.lines
      and saved.payment == payment
  }

  // It takes nothing that a fan is waiting for.
  claim if succeeds {
    every line in basket.lines {
      shelf_spec.quantity_in(basket.lines, line.sku)
        <= fair_plan.can_spare(old db, basket.stand_id, line.sku)
    }
  }

  stand_id = access.stand_of(db, user)
  if seen.value.stand_id != stand_id { fail calls.invalid(terms_changed) }

  if not stands.find(db, stand_id).is_open {
    fail calls.invalid("This stand is closed, so it can't sell anything.")
  }

  lines = seen.value.lines
  check_can_sell(db, stand_id, lines)
  seen.check_unchanged(
    Basket { stand_id, lines: lines.map(line => as_listed(db, line)) },
    message: terms_changed,
  )

  id = tx.new_id()
  recounts = lines.map(line => (line.sku, db.shelf(stand_id, line.sku).recounts))
  sold = Sale { worker_id: user.id, lines, payment, sold_at: tx.now, recounts }
  shelves.take_goods(edit db.shelves, stand_id, lines)
  db.sales.insert(id, Private(stand_id, sold))
  prove shelf_spec.counts_follow_goods(old db, db, false)
  id
}

fn check_can_sell(db: State, stand_id: Str, lines: [Line]) {
  if lines.is_empty() { fail calls.invalid("Pick something to sell first.") }
  if lines.size > max_lines {
    fail calls.invalid("A sale can have up to {max_lines} different items.")
  }

  // Each line is checked by itself, so two for one item could both count on the same goods.
  if Set.of(lines.map(line => line.sku)).size < lines.size {
    fail calls.invalid("The same item is in this sale twice.")
  }

  problems = lines.filter_map(line => problem_with(db, stand_id, line))
  if not problems.is_empty() { fail calls.invalid(problems.join(" ")) }
}

fn problem_with(db: State, stand_id: Str, line: Line) -> Text? {
  if products.find_on_sale(db, line.sku) is none { return "{line.label()} is no longer on sale." }
  shelf = db.shelf(stand_id, line.sku)
  if shelf.needs_recount { return "{line.label()} is waiting for a recount." }
  free = holds.unheld(db, stand_id, line.sku, shelf)
  if line.quantity <= free { return none }
  "{line.label()} is short, with {free} free here."
}

fn as_listed(db: State, line: Line) -> Line {
  products.line_of(products.find(db, line.sku.product_id), line.sku, line.quantity)
}
