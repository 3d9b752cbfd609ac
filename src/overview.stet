// How the day is going at each stand, for a manager.
import fields
import server/backend { Now, Staff }
import server/members { Members }
import ../share/goods { Sku, Usd }
import ../share/plan { item_name }
import ../share/ring { Ring, Section }
import ../share/status { Payment }
import ./access
import ./pickup { Pickup }
import ./sale { Sale }
import ./stands
import ./state { database, Stand, State }

// `workers` counts those who can sign in. `collected` and the takings cover the last 24 hours.
// `walk_up` is the part of `cash` and `card` that came from sales which aren't voided.
pub data StandReport {
  key id: Text,
  name: Text,
  section: Section,
  is_open: Bool,
  workers: Int,
  waiting: Int,
  ready: Int,
  collected: Int,
  cash: Usd,
  card: Usd,
  walk_up: Usd,
  to_recount: List<Text>,
}

pub StandReport is fields.Fields

pub data Overview { ring: Ring, reports: List<StandReport> }

export query today(staff: Staff, now: Now) -> Overview {
  summarize(staff, database.state(), database.members(), now)
}

pub fn summarize(staff: Staff, db: State, accounts: Members, now: Moment) -> Overview {
  reports =
    stands.in_ring_order(db).map(((id, stand)) => report(staff, db, accounts, id, stand, now - 24h))
  Overview { ring: db.ring, reports }
}

fn report(
  staff: Staff,
  db: State,
  accounts: Members,
  id: Str,
  stand: Stand,
  since: Moment,
) -> StandReport {
  open_ids = db.pickups.all_with_key(it => it.open_at_stand, id).keys()
  paid_ids = db.pickups.all_by(it => it.collected_at_stand).under(id).from((id, since)).keys()
  pickups = (open_ids + paid_ids).map(pickup_id => access.any_pickup(db, staff, pickup_id).saved)
  sale_ids = db.sales.all_by(it => it.sold_at_stand).under(id).from((id, since)).keys()
  sales = sale_ids.map(sale_id => access.any_sale(db, staff, sale_id).saved)
  (cash_sales, card_sales) = (sales_takings(sales, :cash), sales_takings(sales, :card))
  StandReport {
    id,
    name: stand.name,
    section: stand.section,
    is_open: stand.is_open,
    workers: stands.workers_at(db, id).count(worker_id => can_sign_in(accounts, worker_id)),
    waiting: pickups.count(it => it.status is :waiting),
    ready: pickups.count(it => it.status is :ready),
    collected: pickups.count(it => it.status is :collected(_)),
    cash: takings(pickups, :cash) + cash_sales,
    card: takings(pickups, :card) + card_sales,
    walk_up: cash_sales + card_sales,
    to_recount: items_to_recount(db, id),
  }
}

fn can_sign_in(accounts: Members, id: Str) -> Bool {
  accounts.get(id) is some(member) and not member.invited and not member.disabled
}

fn takings(pickups: [Pickup], payment: Payment) -> Usd {
  pickups.filter(it => it.status == :collected(payment)).sum(it => plan.total(it.lines))
}

fn sales_takings(sales: [Sale], payment: Payment) -> Usd {
  sales.sum(it => if it.payment == payment and it.voided is none {
    plan.total(it.lines)
  } else {
    0
  })
}

fn items_to_recount(db: State, stand_id: Str) -> List<Text> {
  db.products.all().to_list().flat_map(((product_id, product)) => {
    product.sizes
      .filter(size => db.shelf(stand_id, Sku { product_id, size }).needs_recount)
      .map(size => item_name(product.name, size))
  })
}
