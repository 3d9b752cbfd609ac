// What `State.rules` asks of a change to a sale. As with pickups, the mutations make their own
// checks, and don't call these.
import server/private_rows { Private }
import ../share/plan { Line }
import ./pickup { ShelfKey, shelf_key }
import ./pickup_rules { Actor, contents }
import ./sale { Sale }
import ./state { State }

// These are from NOTES.md, and are kept apart from the limits that the mutations use.
const items_allowed = 12
const time_to_void = 15m

pub fn is_own_if_new(
  actor: Actor,
  now: Moment,
  before: Private<Sale>?,
  after: Private<Sale>?,
) -> Bool {
  (none, some(added)) = (before, after) else return true
  Sale { worker_id, sold_at, voided, .. } = contents(added)
  actor.stand_id == added.owner and worker_id == actor.id and sold_at == now and voided is none
}

pub fn is_on_offer_if_new(db: State, before: Private<Sale>?, after: Private<Sale>?) -> Bool {
  (none, some(added)) = (before, after) else return true
  lines = contents(added).lines
  db.stands.get(added.owner)?.is_open == true
    and 1 <= lines.size <= items_allowed
    and lines.all(line => pickup_rules.is_on_offer(db, added.owner, line))
}

pub fn notes_recounts_if_new(db: State, before: Private<Sale>?, after: Private<Sale>?) -> Bool {
  (none, some(added)) = (before, after) else return true
  Sale { lines, recounts, .. } = contents(added)
  lines.all(line => recounts.any(((sku, _)) => sku == line.sku))
    and recounts.all(((sku, count)) => count == db.shelf(added.owner, sku).recounts)
}

pub fn keeps_terms(before: Private<Sale>?, after: Private<Sale>?) -> Bool {
  earlier = before else return true
  later = after else return false
  (was, now) = (contents(earlier), contents(later))
  later.owner == earlier.owner and now == Sale { ..was, voided: now.voided }
}

pub fn is_voided_once(before: Private<Sale>?, after: Private<Sale>?) -> Bool {
  (some(earlier), some(later)) = (before, after) else return true
  contents(earlier).voided is none or contents(later).voided == contents(earlier).voided
}

pub fn is_voided_by_right_person(
  actor: Actor,
  now: Moment,
  before: Private<Sale>?,
  after: Private<Sale>?,
) -> Bool {
  (some(earlier), some(later)) = (before, after) else return true
  (none, some(void)) = (contents(earlier).voided, contents(later).voided) else return true
  is_in_time = now < contents(earlier).sold_at + time_to_void
  void.user_id == actor.id
    and void.at == now
    and (actor.is_manager or (actor.stand_id == earlier.owner and is_in_time))
}

pub fn returns_right_goods(db: State, before: Private<Sale>?, after: Private<Sale>?) -> Bool {
  (some(earlier), some(later)) = (before, after) else return true
  (none, some(void)) = (contents(earlier).voided, contents(later).voided) else return true
  was = contents(earlier)
  void.returned == was.lines.filter(line => goes_back(db, earlier.owner, was, line))
}

fn goes_back(db: State, stand_id: Str, sold: Sale, line: Line) -> Bool {
  product = db.products.get(line.sku.product_id) else return false
  product.sizes.has(line.sku.size)
    and sold.recounts.has((line.sku, db.shelf(stand_id, line.sku).recounts))
}

// The shelves that a sale is about.
pub fn shelves_of(stored: Private<Sale>) -> List<ShelfKey> {
  contents(stored).lines.map(line => shelf_key(stored.owner, line.sku))
}

// How many this change sells from a shelf, less those that its voids give back.
pub fn sold(before: State, after: State, key: ShelfKey) -> i128 {
  after.sales.total_change(before.sales, stored => {
    Sale { lines, voided, .. } = contents(stored)
    returned = voided.map(it => pickup_rules.quantity_from(key, stored.owner, it.returned))
    pickup_rules.quantity_from(key, stored.owner, lines) - (returned else 0)
  })
}
