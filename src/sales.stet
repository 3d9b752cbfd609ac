// The record of walk-up sales, and how one that was a mistake is voided.
import calls
import fields
import server/backend { Now, Staff, Tx, User }
import server/private_rows { Private }
import ../share/goods { Count, Sku, Usd }
import ../share/plan { Line }
import ../share/status { Payment }
import ./access { StandsSale }
import ./account
import ./sale { Sale, Void }
import ./shelf_spec
import ./shelves
import ./stands
import ./state { State }

// `voided_by` is a name.
pub data SaleRow {
  key id: Text,
  sold_at: Moment,
  stand_name: Text,
  worker_name: Text,
  items: Text,
  total: Usd,
  payment: Payment,
  voided_by: Text?,
}

pub SaleRow is fields.Fields

// `older` and `newer` are what to pass `latest` for the next sales each way, if there are any.
pub data SalesPage { rows: List<SaleRow>, older: Text?, newer: Text? }

const latest_shown = 500

// The sales at a worker's stand that are still new enough for them to void, newest first.
export query recent(user: User, db: State, now: Now) -> List<SaleRow> {
  stand_id = access.stand_of(db, user)
  ids = db.sales
    .all_by(it => it.sold_at_stand)
    .under(stand_id)
    .after((stand_id, now - access.time_to_void))
    .reversed()
    .keys()
  ids.map(id => row(db, id, access.stand_sale(db, user, id)))
}

// The latest at every stand, newest first, that were made before the sale with this id. With "",
// they're the latest of all. Going by an id keeps new sales from shifting an older page.
export query latest(staff: Staff, db: State, before: Text = "") -> SalesPage {
  bound: Text? = if before.is_empty() { none } else { before }
  earlier = db.sales.all().before(bound).reversed().limit(latest_shown + 1).keys()
  ids = earlier[..min(earlier.size, latest_shown)]
  SalesPage {
    rows: ids.map(id => row(db, id, access.any_sale(db, staff, id))),
    older: if earlier.size > latest_shown { ids.last() } else { none },
    newer: bound.map(id => next_bound(db, id)),
  }
}

// Returns the `before` of the page whose oldest sale is this one.
fn next_bound(db: State, id: Text) -> Text {
  db.sales.all().from(id).limit(latest_shown + 1).keys().get(latest_shown) else ""
}

fn row(db: State, id: Str, found: StandsSale) -> SaleRow {
  Sale { worker_id, lines, payment, sold_at, voided, .. } = found.saved
  SaleRow {
    id,
    sold_at,
    stand_name: stands.find(db, found.stand_id).name,
    worker_name: account.name_of(db, worker_id),
    items: plan.summary(lines),
    total: plan.total(lines),
    payment,
    voided_by: voided.map(it => account.name_of(db, it.user_id)),
  }
}

// Returns the names of the items whose counts stay as they are.
export mutation void(user: User, edit db: State, edit tx: Tx, id: Text) -> List<Text> {
  StandsSale { stand_id, saved } = access.sale_to_void(db, user, id, tx.now)
  if saved.voided is not none { fail calls.invalid("This sale has already been voided.") }
  returned = goods_to_return(db, stand_id, saved)
  shelves.return_goods(edit db.shelves, stand_id, returned)
  voided = Void { user_id: user.id, at: tx.now, returned }
  db.sales.put(id, Private(stand_id, Sale { ..saved, voided }))
  prove shelf_spec.counts_follow_goods(old db, db, false)
  names_left_out(saved.lines, returned)
}

fn names_left_out(sold: [Line], returned: [Line]) -> List<Text> {
  claim result.size == sold.count(line => not returned.has(line))

  sold.filter(line => not returned.has(line)).map(line => line.label())
}

fn goods_to_return(db: State, stand_id: Str, sold: Sale) -> List<Line> {
  claim every sku: Sku {
    shelf_spec.quantity_in(result, sku) == shelf_spec.due_back(db, stand_id, sold, sku)
  }

  sold.lines.filter(line => can_return(db, stand_id, sold, line))
}

fn can_return(db: State, stand_id: Str, sold: Sale, line: Line) -> Bool {
  is_listed =
    db.products.get(line.sku.product_id) is some(product) and product.sizes.has(line.sku.size)
  is_listed and sold.recounts.has((line.sku, db.shelf(stand_id, line.sku).recounts))
}
